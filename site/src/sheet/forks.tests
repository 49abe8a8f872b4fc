// What both sheets say where two ways along a track set off on the same bearing.
import test_tabs { css, open_tab }
import ../rules/fixtures { straight }
import ../rules/geometry { Point }
import ../rules/orchard { Gate, Orchard, Track }
import ../rules/plan { Plan }
import ../steps { column, open_plan, ways_out }

with test_tabs

const gate = Point(20, 300)
const open_loop: List<Point> = [Point(600, 150), gate, Point(600, 450)]
const closed_loop: List<Point> = [gate, Point(600, 150), Point(600, 450), gate]
const north_drop = Point(396, 185)
const south_drop = Point(404, 384)

fn loop_plan(points: List<Point>, drops: [Point]) -> Plan {
  orchard = Orchard {
    tracks: [Track { name: "Loop", surface: :gravel, points }],
    gates: [Gate { name: "Gate", at: gate }],
  }

  var plan = Plan(orchard, 10)
  for at in drops { plan.set_down(at, 2) }
  plan
}

test "a drop on either arm of a loop has its own fork, and the way out has none" {
  (drop, fork) = each((north_drop, "left"), (south_drop, "right"))
  tab = open_plan(loop_plan(each(open_loop, closed_loop), [drop]))
  tab.click("Driver's sheet")
  expect column(tab, 2) == ["In at Gate → Loop 392 m east ({fork} fork)"]
  expect ways_out(tab) == ["Way out. Loop 392 m west → Out at Gate, with 8 pallets aboard."]
}

test "each trip of a pickup has its own fork, and a drive round the bend has none" {
  var plan = loop_plan(open_loop, [north_drop, south_drop])
  plan.pallets_per_trip = 2
  tab = open_plan(plan)
  tab.click("Driver's sheet")
  expect column(tab, 2)[1] == "Loop 785 m west"
  tab.click("Pickup sheet")
  if each(false, true) { tab.click("Rain at pickup") }
  expect column(tab, 2).sorted()
    == ["In at Gate → Loop 392 m east (left fork)", "In at Gate → Loop 392 m east (right fork)"]
}

test "a wet pickup has its forks when the short cut is dirt and the other gate is locked" {
  var plan = loop_plan(open_loop, [north_drop, south_drop])
  plan.change_orchard(orchard => {
    orchard.tracks.push(straight("Cut", :dirt, Point(600, 150), Point(600, 450)))
    orchard.gates.push(Gate { name: "Back gate", at: Point(600, 450), is_locked: true })
  })

  plan.set_down(Point(616, 300))
  plan.pallets_per_trip = 2
  tab = open_plan(plan)
  for control in ["Pickup sheet", "Rain at pickup"] { tab.click(control) }

  expect tab.texts(css("#pickup-balance")) == ["4 collected + 1 left behind = 5 placed"]
  expect column(tab, 2)
    == ["In at Gate → Loop 392 m east (left fork)", "In at Gate → Loop 392 m east (right fork)"]
  expect ways_out(tab)
    == List.filled(2, "Way out. Loop 392 m west → Out at Gate, with 2 pallets aboard.")
}

test "the sample's sheets name no fork, dry or wet" {
  tab = open_tab("/")
  for control in ["Driver's sheet", "Pickup sheet", "Rain at pickup"] {
    tab.click(control)
    expect not column(tab, 2).is_empty() and not tab.has_text(css(".plate"), "fork")
  }
}
