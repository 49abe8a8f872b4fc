// Switching the rain on and off never moves anything, whatever the contractor is in the middle of.
import json
import test_tabs { BrowserTab, css, open_tab }
import ../rules/drawn { drawn_plan }
import ../rules/geometry { Point }
import ../rules/saved { SavedPlan }
import ../steps { balance, carry, click_at, has_drop, open_plan, open_small, point_at, stored_plan }

with test_tabs

const by_apples = Point(150, 284)
const by_pears = Point(450, 284)

// Presses the key for the rain, and checks that this changed the weather and nothing that's saved.
fn switch_rain(tab: BrowserTab) {
  (was_raining, before) = (tab.is_checked("Rain at pickup"), stored_plan(tab))
  tab.press("r")
  expect tab.is_checked("Rain at pickup") != was_raining
  expect stored_plan(tab) == before
}

test "on any drawn orchard, neither the key nor the switch moves a pallet" (seed: u32) {
  set_time_limit(120s)
  drawn = drawn_plan(seed)
  tab = open_plan(drawn)
  (saved, counts) = (stored_plan(tab), tab.texts(css(".drop, #balance")))
  for is_by_key in [true, false, false, true] {
    if is_by_key { switch_rain(tab) } else { tab.click("Rain at pickup") }
    expect drawn.drops.all((at, _) => has_drop(tab, at))
    expect tab.texts(css(".drop, #balance")) == counts
    expect stored_plan(tab) == saved and tab.is_disabled("Undo")
  }
}

test "on any drawn orchard, nothing that's done on the pickup sheet moves a pallet" (seed: u32) {
  set_time_limit(120s)
  var drawn = drawn_plan(seed)
  tab = open_plan(drawn)
  tab.click("Pickup sheet")
  tab.click("Rain at pickup")
  tab.type("Pallets per trip", "5")
  tab.click("Rain at pickup")
  drawn.pallets_per_trip = 5
  expect stored_plan(tab) == json.encode(SavedPlan(drawn))
}

test "the coverage, the tallies and the driver's sheet are the same in the rain" {
  tab = open_tab("/")
  var seen = List<List<Text>>()
  for _ in 0..3 {
    figures = tab.texts(css("#balance, #coverage, .order, .plaque-detail"))
    tab.click("Driver's sheet")
    seen.push(figures + tab.texts(css(".plate")))
    tab.click("Map")
    switch_rain(tab)
  }

  expect seen[0].size == 15 and seen[1] == seen[0] and seen[2] == seen[0]
}

test "a drop that's being dragged stays in hand, and lands where it would have" {
  tab = open_small([by_apples])
  carry(tab, by_apples, by_pears)
  for switched in 1..=each(1, 2) {
    switch_rain(tab)
    expect has_drop(tab, by_pears) and tab.count(css(".stranded")) == switched % 2
  }

  point_at(tab, Point(500, 280))
  tab.pointer_up()
  tab.reload()
  expect has_drop(tab, Point(500, 284)) and balance(tab) == "1 placed + 5 aboard = 6"
}

test "a pallet that's on its way from the truck can still be set down, or called off" {
  tab = open_small()
  tab.hover(css("#truck"))
  tab.pointer_down()
  point_at(tab, by_pears)
  switch_rain(tab)
  is_called_off = each(false, true)
  if is_called_off { tab.press("escape") }
  tab.pointer_up()
  expect has_drop(tab, by_pears) == not is_called_off and tab.is_disabled("Undo") == is_called_off
}

test "a track's end that's being dragged lands where it would have" {
  tab = open_small([by_pears])
  click_at(tab, Point(700, 300))
  carry(tab, Point(800, 300), Point(800, 400))
  switch_rain(tab)
  tab.pointer_up()
  expect tab.count(css(".track[d='M600 300L800 400']")) == 1 and has_drop(tab, by_pears)
}

test "a shape that's half drawn keeps its points and its kind" {
  (key, shape) = each(
    ("d", ".track.dirt[d='M400 400L500 400L500 500']"),
    ("b", ".block[d='M400 400L500 400L500 500Z']"),
  )
  tab = open_small([by_pears])
  tab.press(key)
  click_at(tab, Point(400, 400))
  switch_rain(tab)
  click_at(tab, Point(500, 400))
  tab.click("Rain at pickup")
  click_at(tab, Point(500, 500))
  expect tab.is_disabled("Undo")
  tab.click("Finish")
  expect tab.count(css(shape)) == 1 and has_drop(tab, by_pears)
}

test "the selection and the steps to redo outlast the rain" {
  tab = open_small([by_pears])
  for key in ["n", "r", "alt+right", "ctrl+z", "r"] { tab.press(key) }

  expect has_drop(tab, by_pears)
  tab.click("Redo")
  expect has_drop(tab, Point(460, 284))
}

// If it did, a drag would end somewhere else.
test "the rain report doesn't push the map or the truck from under the pointer" {
  tab = open_tab("/")
  (width, height) = each((1280, 720), (800, 1280), (390, 800))
  tab.resize(width, height)
  before = tab.bounding_boxes(css("#map, #truck"))
  switch_rain(tab)
  expect tab.bounding_boxes(css("#map, #truck")) == before
}
