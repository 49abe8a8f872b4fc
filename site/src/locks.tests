// Locking a gate, and what the sheets then tell the driver.
import test_tabs { BrowserTab, css, open_tab }
import ./rules/fixtures { straight }
import ./rules/geometry { Point }
import ./rules/orchard { Gate, Orchard }
import ./rules/plan { Plan }
import ./rules/sample
import ./steps {
  balance, boxes_inside_map, boxes_on_map, choose, click_at, column, has_drop, open_plan, open_text,
  screens, set_limit, title_block, ways_out,
}

with test_tabs

const lock = "Locked at night"
const west_gate = Point(24, 330)
const mill_gate = Point(585, 572)

fn tick(tab: BrowserTab, gate: Point) {
  tab.click("Map")
  click_at(tab, gate)
  tab.click(lock)
}

fn is_ticked(tab: BrowserTab, gate: Point) -> Bool {
  tab.click("Map")
  click_at(tab, gate)
  tab.is_checked(lock)
}

fn first_stop(tab: BrowserTab) -> List<Text> { [column(tab, 2)[0], column(tab, 3)[0]] }

fn delivery_distance(tab: BrowserTab) -> Text {
  tab.click("Driver's sheet")
  title_block(tab)[2]
}

fn gate_labels(tab: BrowserTab) -> List<Text> { tab.texts(css(".gate .caption, .locked")) }

fn has_sample_drops(tab: BrowserTab) -> Bool {
  tab.count(css(".drop")) == 9 and sample.sample_plan().drops.all((at, _) => has_drop(tab, at))
}

test "with West gate locked, the sample's sheets use Mill gate, and it's one step to undo" {
  tab = open_tab("/")
  tick(tab, west_gate)
  expect has_sample_drops(tab) and tab.has_text(css("#coverage"), "1,764 of 2,942 trees")
  expect delivery_distance(tab) == "2.8 km of track" and title_block(tab)[1] == "9"
  expect first_stop(tab) == ["In at Mill gate → Mill Lane 91 m north", "Bartlett, on the left"]
  expect column(tab, 5) == ["22", "21", "19", "17", "15", "13", "11", "9", "7"]
  way_out = "Way out. Pump Spur 118 m south → Creek Crossing 162 m west → Mill Lane 263 m south → Out at Mill gate"
  expect ways_out(tab) == ["{way_out}, with 7 pallets aboard."]
  drives = column(tab, 2)
  tab.click("Pickup sheet")
  expect column(tab, 2) == drives and ways_out(tab) == ["{way_out}, with 17 pallets aboard."]

  tab.click("Undo")
  expect tab.is_disabled("Undo") and not is_ticked(tab, west_gate)
  expect delivery_distance(tab) == "2.2 km of track"
  expect first_stop(tab)[0].starts_with("In at West gate")
  tab.click("Redo")
  expect is_ticked(tab, west_gate) and delivery_distance(tab) == "2.8 km of track"
}

test "with West gate locked, a wet pickup comes and goes by Mill gate" {
  tab = open_tab("/")
  tick(tab, west_gate)
  tab.click("Rain at pickup")
  tab.click("Pickup sheet")
  expect tab.texts(css("#pickup-balance")) == ["9 collected + 8 left behind = 17 placed"]
  expect title_block(tab) == ["5", "1", "1.5 km of track"]
  expect column(tab, 5) == ["2", "3", "5", "7", "9"]
  expect (column(tab, 2)[4], column(tab, 3)[4])
    == ("Packhouse Road 321 m west", "Gala, on the right")
  expect ways_out(tab) == [
    "Way out. Packhouse Road 481 m east → Mill Lane 263 m south → Out at Mill gate, with 9 pallets aboard.",
  ]
}

test "with Mill gate locked, each wet trip comes and goes by West gate" {
  tab = open_tab("/")
  tick(tab, mill_gate)
  tab.click("Rain at pickup")
  tab.click("Pickup sheet")
  set_limit(tab, "5")
  expect title_block(tab) == ["5", "2", "2.4 km of track"]
  expect (column(tab, 1)[3], column(tab, 2)[3])
    == ("3", "In at West gate → Packhouse Road 476 m east")
  expect ways_out(tab) == [
    "Way out. Packhouse Road 476 m west → Out at West gate, with 5 pallets aboard.",
    "Way out. Mill Lane 173 m north → Packhouse Road 569 m west → Out at West gate, with 4 pallets aboard.",
  ]
}

fn long_road() -> Plan {
  orchard = Orchard {
    tracks: [straight("Long Road", :gravel, Point(0, 300), Point(800, 300))],
    gates: [
      Gate { name: "West gate", at: Point(0, 300) },
      Gate { name: "East gate", at: Point(800, 300) },
    ],
  }

  var plan = Plan(orchard, 10)
  plan.set_down(Point(100, 284), 3)
  plan
}

test "the truck goes the long way round a lock, and drives past a locked gate on its track" {
  tab = open_plan(long_road())
  tab.click("Driver's sheet")
  expect first_stop(tab) == ["In at West gate → Long Road 100 m east", "No block, on the left"]
  tick(tab, Point(0, 300))
  if each(false, true) {
    tab.click("Gate")
    click_at(tab, Point(400, 300))
    tab.type("Name", "Side gate")
    tab.click(lock)
  }

  expect delivery_distance(tab) == "1.4 km of track"
  expect first_stop(tab) == ["In at East gate → Long Road 700 m west", "No block, on the right"]
  tab.click("Pickup sheet")
  set_limit(tab, "2")
  expect title_block(tab) == ["1", "2", "2.8 km of track"]
  expect column(tab, 2) == List.filled(2, "In at East gate → Long Road 700 m west")
  expect ways_out(tab) == [
    "Way out. Long Road 700 m east → Out at East gate, with 2 pallets aboard.",
    "Way out. Long Road 700 m east → Out at East gate, with 1 pallet aboard.",
  ]
}

// North Road has two gates, and South Road has one.
fn unjoined_roads() -> Plan {
  orchard = Orchard {
    tracks: [
      straight("North Road", :gravel, Point(0, 100), Point(400, 100)),
      straight("South Road", :gravel, Point(0, 400), Point(400, 400)),
    ],
    gates: [
      Gate { name: "North gate", at: Point(0, 100) },
      Gate { name: "Top gate", at: Point(400, 100) },
      Gate { name: "South gate", at: Point(0, 400) },
    ],
  }

  var plan = Plan(orchard, 10)
  plan.set_down(Point(390, 118), 3)
  plan.set_down(Point(200, 416), 4)
  plan
}

test "the way round by the public road keeps to the unlocked gates" {
  tab = open_plan(unjoined_roads())
  expect delivery_distance(tab) == "0.4 km of track"
  expect first_stop(tab)[0].starts_with("In at Top gate")
  tick(tab, Point(400, 100))
  expect delivery_distance(tab) == "1.2 km of track"
  expect column(tab, 2) == [
    "In at South gate → South Road 200 m east",
    "South Road 200 m west → Out at South gate → In at North gate → North Road 390 m east",
  ]
  expect ways_out(tab)
    == ["Way out. North Road 390 m west → Out at North gate, with 3 pallets aboard."]
}

test "a lock stays through renaming, moving, the rain, a reload and a file" {
  (tab, moved) = (open_tab("/"), Point(150, 322))
  tick(tab, west_gate)
  tab.type("Name", "Farm gate")
  steps.drag(tab, west_gate, moved)
  match each(0..3) {
    0 => for _ in 0..2 { tab.click("Rain at pickup") }
    1 => tab.reload()
    else => {
      choose(tab, "Save to a file")
      choose(tab, "Open the sample orchard")
      expect not is_ticked(tab, west_gate)
      open_text(tab, tab.downloads()[0].text())
    }
  }

  expect is_ticked(tab, moved) and tab.value("Name") == "Farm gate"
  expect gate_labels(tab) == ["Mill gate", "Farm gate · locked"]
  expect not is_ticked(tab, mill_gate) and has_sample_drops(tab)
  tab.click("Gate")
  click_at(tab, Point(380, 298))
  expect tab.value("Name") == "Gate 3" and not tab.is_checked(lock)
}

test "a plan that was saved before there were locks opens with all its drops, and none locked" {
  tab = steps.open_stored(steps.nameless_plan)
  expect balance(tab) == "5 placed + 3 aboard = 8" and not is_ticked(tab, Point(0, 300))
}

test "the keys alone tick and clear the box, and each is a step to undo" {
  tab = open_plan(long_road())
  for _ in 0..3 { tab.press("n") }

  expect tab.value("Name") == "West gate"
  tab.press_in("Name", "tab")
  for is_locked in [true, false] {
    tab.press("space")
    expect tab.is_focused(lock) and tab.is_checked(lock) == is_locked
  }

  for distance in ["1.4 km of track", "0.2 km of track"] {
    tab.press("ctrl+z")
    expect delivery_distance(tab) == distance
  }

  expect tab.is_disabled("Undo")
}

test "after ticking the box, one tap selects another gate" {
  tab = test_tabs.open_blank_tab()
  tab.add_touch_screen()
  tab.visit("/")
  tick(tab, west_gate)
  tab.finger_down(css("#map"), F64(mill_gate.x), F64(mill_gate.y))
  tab.finger_up()
  expect tab.value("Name") == "Mill gate"
}

test "a lock that would leave pallets with no way in is refused, and changes nothing" {
  tab = open_plan(unjoined_roads())
  tick(tab, Point(0, 400))
  expect tab.has_text(css(".toast"), "That would leave 4 pallets with no way in.")
  expect not tab.is_checked(lock) and tab.is_disabled("Undo")
  expect balance(tab) == "7 placed + 3 aboard = 10"
}

test "deleting the last unlocked gate sends its pallets back to the truck" {
  tab = open_plan(unjoined_roads())
  tick(tab, Point(400, 100))
  click_at(tab, Point(0, 100))
  tab.click("Delete")
  expect tab.has_text(css(".toast"), "That sent 3 pallets back to the truck.")
  expect delivery_distance(tab) == "0.4 km of track"
  expect column(tab, 2) == ["In at South gate → South Road 200 m east"]
}

test "a track that has only a locked gate says so, and takes no drop" {
  var plan = unjoined_roads()
  plan.pick_up(Point(200, 416))
  tab = open_plan(plan)
  tick(tab, Point(0, 400))
  expect tab.texts(css(".track-name")) == ["North Road", "South Road · no unlocked gate"]
  tab.click("Pallet")
  click_at(tab, Point(200, 416))
  expect tab.has_text(css(".toast"), "That track doesn't connect to an unlocked gate.")
  expect balance(tab) == "3 placed + 7 aboard = 10"
}

test "a stranded drop isn't offered gravel that's behind a locked gate" {
  var plan = steps.small_plan([Point(450, 284)])
  plan.change_orchard(it => it.gates.push(Gate { name: "Side gate", at: Point(500, 300) }))
  plan.set_lock(0, true)
  tab = open_plan(plan)
  tab.click("Rain at pickup")
  expect tab.texts(css("#cost")) == [
    "There's no room beside gravel that leads to an unlocked gate, so there's nowhere to move them.",
  ]
}

test "gravel that has only a locked gate is cut off by rain, on the map and the pickup alike" {
  var plan = unjoined_roads()
  plan.change_orchard(
    it => it.tracks.push(straight("Link", :dirt, Point(300, 100), Point(300, 400)))
  )
  tab = open_plan(plan)
  tick(tab, Point(0, 400))
  tab.click("Rain at pickup")
  expect tab.texts(css("#stranded")) == ["4 pallets at 1 drop would be stranded."]
  tab.click("Pickup sheet")
  expect tab.texts(css("#pickup-balance, #left-behind li"))
    == ["3 collected + 4 left behind = 7 placed", "A No block, 4 pallets"]
  expect column(tab, 2) == ["In at Top gate → North Road 10 m west"]
}

// Each locked gate's label is inside the drawing, and clear of the other words and marks.
fn expect_readable(tab: BrowserTab, screen: Str) {
  tab.click(screen)
  marks = boxes_on_map(
    tab,
    ".caption, .solid, .drop, .plaque, #board button, .callout > :not(.leader), .plate .track-name",
  )
  for box in boxes_inside_map(tab, ".locked") {
    expect marks.filter(mark => mark.overlaps(box)) == [box]
  }
}

test "the map and both plates say which gate is locked" {
  tab = open_tab("/")
  tick(tab, west_gate)
  for screen in screens {
    expect_readable(tab, screen)
    expect gate_labels(tab) == ["Mill gate", "West gate · locked"]
  }
}

test "a locked gate's whole label shows at any edge or corner, and beside a drop" {
  set_time_limit(120s)
  name = each("West gate", "W".repeat(24), "門".repeat(24))
  var plan = long_road()
  plan.set_lock(0, true)
  plan.set_down(Point(30, 316))
  plan.set_down(Point(30, 284))
  plan.change_orchard(orchard => {
    orchard.gates[0].name = name
    for at in [
      Point(0, 0), Point(450, 0), Point(900, 0), Point(900, 450), Point(0, 600), Point(450, 574),
      Point(900, 600),
    ] {
      orchard.gates.push(Gate { name, at, is_locked: true })
    }
  })

  tab = open_plan(plan)
  for screen in screens {
    expect_readable(tab, screen)
    expect tab.texts(css(".locked")) == List.filled(8, "{name} · locked")
  }
}
