// The labels of gates, blocks and houses, as the browser lays them out.
import test_tabs { BoundingBox, BrowserTab, css }
import ../rules/fixtures { rectangle, straight }
import ../rules/geometry { Point, map_width }
import ../rules/orchard { Gate, House, Orchard }
import ../rules/plan { Plan }
import ../steps { open_plan }

with test_tabs

const screens = ["Map", "Driver's sheet", "Pickup sheet"]

// Where each match is, in meters from the top left corner of the map that's showing.
fn boxes(tab: BrowserTab, selector: Literal) -> List<BoundingBox> {
  frame = tab.bounding_box(css("#map, figure:has(.keyed) > svg"))
  scale = F64(map_width) / frame.width
  tab.bounding_boxes(css(selector)).map(box => BoundingBox {
    x: (box.x - frame.x) * scale,
    y: (box.y - frame.y) * scale,
    width: box.width * scale,
    height: box.height * scale,
  })
}

fn is_inside(box: BoundingBox) -> Bool {
  box.x >= 0.0 and box.y >= 0.0 and box.x + box.width <= 900.0 and box.y + box.height <= 600.0
}

test "names at the map's edges are whole, on the map and on both plates" {
  orchard = Orchard {
    blocks: [rectangle("Granny Smith", Point(0, 360), Point(60, 520), 4)],
    tracks: [straight("Long Road", :gravel, Point(0, 300), Point(900, 300))],
    gates: [
      Gate { name: "North Canal Road gate", at: Point(0, 300) },
      Gate { name: "Old Packing Shed gate", at: Point(900, 300) },
    ],
    houses: [House { name: "Farmhouse", at: Point(450, 590), buffer: 40 }],
  }

  var plan = Plan(orchard, 10)
  plan.set_down(Point(200, 284), 3)
  tab = open_plan(plan)
  for screen in screens {
    tab.click(screen)
    expect tab.texts(css(".house text, .gate text, .plaque text")) == [
      "Farmhouse",
      "40 m",
      "North Canal Road gate",
      "Old Packing Shed gate",
      "Granny Smith",
      "0 of 4 hives",
    ]
    expect boxes(tab, ".house text, .gate text, .plaque").filter(box => not is_inside(box)) == []
  }
}
