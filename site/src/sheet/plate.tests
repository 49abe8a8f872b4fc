import test_tabs { BrowserTab, css }
import ../rules/fixtures { straight }
import ../rules/geometry { Point }
import ../rules/orchard { Gate, Orchard }
import ../steps { column, open_small, rows, title_block }

with test_tabs

const drops = [Point(700, 284), Point(150, 284), Point(150, 284), Point(450, 316)]

test "the sheet lists the stops in order, with the pallets left after each" {
  tab = open_small(drops)
  if each(false, true) { tab.click("Rain at pickup") }
  tab.click("Driver's sheet")
  expect rows(tab) == [
    "1 In at West gate → Front 150 m east Apples, on the left 2 4",
    "2 Front 150 m east → Middle 150 m east Pears, on the right 1 3",
    "3 Middle 150 m east → Back 100 m east No block, on the left 1 2",
  ]
  expect tab.texts(css("#way-out")) == [
    "Way out. Back 100 m west → Middle 300 m west → Front 300 m west → Out at West gate, with 2 pallets aboard.",
  ]
  expect title_block(tab) == ["6 pallets, 24 hives", "3", "1.4 km of track"]
  expect tab.texts(css(".balloon.wet")) == ["2", "3"]
}

test "each callout points at its own drop, and the truck is loaded in reverse" {
  tab = open_small(drops)
  tab.click("Driver's sheet")
  for i, start in ["M150 284L", "M450 316L", "M700 284L"] {
    expect tab.texts(css(".callout:has(.leader[d^='{start}'])")) == ["{i + 1}"]
  }

  expect tab.texts(css(".callout:has(.wet-ring)")) == ["2", "3"]
  expect tab.count(css(".way[d='M150 300L300 300L450 300']")) == 1
  expect tab.texts(css(".berth-number")) == ["3", "2", "1", "1"]
    and tab.count(css(".plate .hives")) == 2
}

test "the sample's balloons and its tracks' names have their own places" {
  tab = test_tabs.open_tab("/")
  tab.click("Driver's sheet")
  balloons = [
    (143, 276), (242, 97), (343, 67), (263, 523), (463, 346), (533, 252), (696, 107), (645, 357),
    (546, 447),
  ]
  for i, (x, y) in balloons {
    expect tab.texts(css(".callout:has(circle[cx='{x}'][cy='{y}'])")) == ["{i + 1}"]
  }

  names = [
    ("Packhouse Road", 222, 293), ("Mill Lane", 610, 508), ("Ridge Track", 312, 228),
    ("Sump Track", 327, 363), ("Creek Crossing", 719, 288), ("Pump Spur", 726, 206),
  ]
  for (name, x, y) in names {
    expect tab.texts(css(".track-name[transform^='translate({x} {y})']")) == [name]
  }
}

test "both plates of an untitled plan have the same heading and stops, with no drive across a road" {
  orchard = Orchard {
    tracks: [straight("Long Road", :gravel, Point(0, 300), Point(800, 300))],
    gates: [Gate { name: "West gate", at: Point(0, 300) }],
  }

  var plan = Plan(orchard, 10)
  plan.set_down(Point(200, 284), 2)
  plan.set_down(Point(200, 316), 3)
  tab = steps.open_plan(plan)
  if each(false, true) { tab.click("Rain at pickup") }
  for (sheet, aboard) in [("Driver's sheet", "8 then 5"), ("Pickup sheet", "2 then 5")] {
    tab.click(sheet)
    expect tab.texts(css(".plate h2")) == ["Hive drops"]
    expect column(tab, 2) == ["In at West gate → Long Road 200 m east", "Stay where you are"]
    expect column(tab, 3) == ["No block, on the left", "No block, on the right"]
    expect column(tab, 5).join(" then ") == aboard and not tab.has_text(css(".plate"), "Caution")
  }
}

test "the key names six marks, and draws each as the figure does" {
  tab = test_tabs.open_tab("/")
  tab.set_printing(true)
  expect tab.texts(css(".plate .key li")) == ["Gravel", "Dirt", "Route", "Drop", "Gate", "Buffer"]
  marks = [".track-edge.gravel", ".track-edge.dirt", ".arrow", ".pallet", ".posts", ".buffer"]
  for i, mark in marks {
    expect tab.count(css(".key li:nth-child({i + 1}) {mark}")) == 1
    expect tab.count(css(".plate figure > svg {mark}")) > 0
  }
}

test "a sheet with no stops says so" {
  tab = open_small()
  tab.click("Driver's sheet")
  expect tab.has_text(css(".plate"), "There are no stops yet.") and tab.count(css("#way-out")) == 0
}

test "printing gives the sheet alone, even from the map" {
  tab = open_small(drops)
  expect tab.is_visible("Undo")
  tab.set_printing(true)
  expect tab.texts(css(".aboard")) == ["4", "3", "2"]
  expect not tab.is_visible("Undo") and not tab.is_visible("Print")
}

test "the largest load has every one of its stops on the sheet" {
  set_time_limit(120s)
  var plan = Plan(steps.small_plan([]).orchard, 200)
  for i in 0..200 { plan.set_down(Point(200 + i * 3, 284)) }

  tab = steps.open_plan(plan)
  tab.click("Driver's sheet")
  expect tab.texts(css(".aboard")) == List.filled_by(200, i => "{199 - i}")
}

test "a buffer that has just been typed is on the sheet that's printed" {
  tab = open_small(drops)
  steps.click_at(tab, Point(80, 360))
  tab.type("Buffer in meters", "150")
  tab.set_printing(true)
  expect tab.texts(css(".buffer-size")) == ["150 m"]
  expect tab.texts(css(".aboard")) == ["5", "4"]
}

test "a gate whose name was cleared is still named in the directions" {
  tab = test_tabs.open_tab("/")
  steps.click_at(tab, Point(24, 330))
  tab.type("Name", "")
  tab.click("Driver's sheet")
  expect rows(tab)[0] == "1 In at West gate → Packhouse Road 87 m east Gala, on the left 2 22"
  expect tab.is_disabled("Undo")
}

// How tall a line of words is, given the upright box around it and how far it's turned.
fn line_height(tab: BrowserTab, target: Str) -> F64 {
  box = tab.bounding_box(target)
  turn = (tab.attribute(target, "transform") else "").cut_text("rotate(").1 else "0"
  angle = (turn.replace(")", "").to_float() else panic("that isn't an angle")).to_radians()
  (cos, sin) = (angle.cos().abs(), angle.sin().abs())
  (box.height * cos - box.width * sin) / (cos * cos - sin * sin)
}

test "the tracks' names are printed as large as a gate's, over every line and clear of other marks" {
  tab = test_tabs.open_tab("/")
  tab.set_printing(true)
  names = tab.texts(css(".track-name"))
  expect names
    == ["Packhouse Road", "Mill Lane", "Ridge Track", "Sump Track", "Creek Crossing", "Pump Spur"]
  gate_height = line_height(tab, css(".caption", text: "West gate"))
  marks = tab.bounding_boxes(css(".callout > *, .plaque, .caption, .track-name"))
  for name in names {
    target = css(".track-name", text: name)
    expect line_height(tab, target) >= gate_height
    box = tab.bounding_box(target)
    expect marks.filter(mark => mark.overlaps(box)) == [box]
  }

  expect tab.count(css(".track-name ~ :not(.track-name)")) == 0
}

test "the sample's plate fits on one page, of Letter or A4" {
  // These are in pixels, inside the margins.
  (width, height) = each((740, 980), (718, 1046))
  tab = test_tabs.open_tab("/")
  tab.resize(width, height)
  tab.set_printing(true)
  expect tab.bounding_box(css(".plate")).height <= F64(height)
}

test "the numbers on the truck are large enough to read in print, whatever the load" {
  load = each(24, 48, 49, 112, 200)
  var plan = Plan(steps.small_plan([]).orchard, load)
  plan.set_down(Point(150, 284), load)
  tab = steps.open_plan(plan)
  tab.resize(718, 1046)
  tab.set_printing(true)
  numbers = tab.bounding_boxes(css(".berth-number"))
  expect numbers.size == load and numbers.all(number => number.height >= 9.5)
}
