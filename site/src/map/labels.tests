// The labels of gates, blocks and houses, as the browser lays them out.
import random
import test_tabs { BoundingBox, css }
import ../rules/fixtures { rectangle, straight }
import ../rules/geometry { Point }
import ../rules/orchard { Gate, House, Orchard }
import ../rules/plan { Plan }
import ../steps { boxes_inside_map, open_plan, screens }

with test_tabs

test "names at the map's edges are whole, on the map and on both plates" {
  orchard = Orchard {
    blocks: [rectangle("Granny Smith", Point(0, 360), Point(60, 520), 4)],
    tracks: [straight("Long Road", :gravel, Point(0, 300), Point(900, 300))],
    gates: [
      Gate { name: "North Canal Road gate", at: Point(0, 300) },
      Gate { name: "Old Packing Shed gate", at: Point(900, 300) },
    ],
    houses: [House { name: "Farmhouse", at: Point(450, 590), buffer: 40 }],
  }

  var plan = Plan(orchard, 10)
  plan.set_down(Point(200, 284), 3)
  tab = open_plan(plan)
  for screen in screens {
    tab.click(screen)
    expect tab.texts(css(".house text, .gate text, .plaque text")) == [
      "Farmhouse",
      "40 m",
      "North Canal Road gate",
      "Old Packing Shed gate",
      "Granny Smith",
      "0 of 4 hives",
    ]
    expect boxes_inside_map(tab, ".house text, .gate text, .plaque").size == 5
  }
}

// The Name field takes 24 of the browser's units, which can be very wide or have no width at all.
const names: List<Text> = [
  "Al", "North Canal Road gate", "W".repeat(24), "i".repeat(24), "門".repeat(24), "🐝".repeat(12),
  "שער מערב של דרך הפרדס", "‱".repeat(24), "﷽".repeat(24), "a" + "\u{200b}".repeat(23),
]

// Each corner, each edge, and some places that are a little way in from them.
fn edge_places(seed: u32) -> List<Point> {
  var dice = random.new(seed)
  (xs, ys) = (
    [0, dice.below(200), 450, 900 - dice.below(200), 900],
    [0, dice.below(30), 558 + dice.below(4), 562 + dice.below(12), 574, 575 + dice.below(25), 600],
  )
  xs.flat_map(x => ys.map(y => Point(x, y)))
}

fn gap(box: BoundingBox, at: Point) -> F64 {
  (x, y) = (F64(at.x), F64(at.y))
  (x - x.clamp(box.x, box.x + box.width)).hypot(y - y.clamp(box.y, box.y + box.height))
}

test "whatever its name, and wherever it is, a label is inside the map and by what it names" {
  set_time_limit(120s)
  index = each(0..names.size)
  (name, places) = (names[index], edge_places(u32(index)))
  orchard = Orchard {
    blocks: places.map(at => rectangle(name, at.shifted(-8.0, -8.0), at.shifted(8.0, 8.0), 999)),
    gates: [false, true].flat_map(is_locked => places.map(at => Gate { name, at, is_locked })),
    houses: places.map(at => House { name, at, buffer: 300 }),
  }

  // A lock's label may step further off, to keep clear of other marks.
  reaches: [(Literal, F64)] = [
    (".gate text", 35.0), (".locked", 60.0), (".house text:not(.buffer-size)", 30.0),
    (".buffer-size", 30.0), (".plaque", 7.0),
  ]
  tab = open_plan(Plan(orchard, 10))
  for screen in screens {
    tab.click(screen)
    for (selector, reach) in reaches {
      found = boxes_inside_map(tab, selector)
      expect found.size == places.size
      for i, box in found { expect gap(box, places[i]) <= reach }
    }
  }
}
