import test_tabs { BrowserTab, css, role }
import ./rules/geometry { Point }
import ./rules/pieces
import ./rules/reshape
import ./steps { balance, carry, click_at, has_drop, open_small, stored_plan }

with test_tabs

test "a drop is selected, nudged, removed and brought back by the keys" {
  tab = open_small([Point(150, 284)])
  for key in ["n", "alt+right", "alt+right", "delete"] { tab.press(key) }

  expect balance(tab) == "0 placed + 6 aboard = 6"
  tab.press("ctrl+z")
  expect has_drop(tab, Point(170, 284))
}

test "a nudge stops at a buffer" {
  tab = open_small([Point(140, 316)])
  click_at(tab, Point(140, 316))
  for _ in 0..3 { tab.press("alt+left") }

  expect has_drop(tab, Point(130, 316))
}

test "letters that are typed in a name aren't shortcuts" {
  tab = open_small()
  tab.press("n")
  tab.type("Name", "broad path")
  tab.press("backspace")
  expect tab.texts(css(".track-name")) == ["broad pat", "Middle", "Back"]
  expect not tab.is_checked("Rain at pickup")
}

test "Undo takes back a point of a shape that's being drawn" {
  tab = open_small()
  tab.press("d")
  for at in [Point(400, 400), Point(500, 400), Point(500, 500)] { click_at(tab, at) }

  tab.press(each("ctrl+z", "backspace"))
  tab.click("Finish")
  expect tab.count(css(".track[d='M400 400L500 400']")) == 1
}

test "deleting a track while its end is held doesn't drag the next one" {
  tab = open_small()
  click_at(tab, Point(450, 300))
  carry(tab, Point(600, 300), Point(600, 500))
  tab.press("delete")
  tab.pointer_up()
  expect tab.count(css(".track")) == 2 and tab.count(css(".track[d='M600 300L800 300']")) == 1
}

test "the map's keys do nothing behind the sheet, where the list of them still opens" {
  tab = open_small([Point(150, 284)])
  tab.press("n")
  tab.click("Driver's sheet")
  for key in ["delete", "?"] { tab.press(key) }

  expect tab.has_text(role(:dialog), "Switch the rain")
  tab.click("Close")
  expect tab.texts(css(".aboard")) == ["5"]
}

test "a drop can be nudged while the map is zoomed in" {
  tab = open_small([Point(450, 284)])
  tab.click("Zoom in")
  test_tabs.wait(1s)
  click_at(tab, Point(450, 284))
  tab.press("alt+right")
  expect has_drop(tab, Point(460, 284))
}

test "a pallet is set down by the keys alone" {
  tab = open_small()
  tab.press_in("Take a pallet from the truck", "enter")
  for key in ["alt+up", "alt+enter"] { tab.press(key) }

  expect has_drop(tab, Point(450, 284))
}

fn press_all(tab: BrowserTab, keys: Str) {
  for key in keys.split(' ') { tab.press(key) }
}

// What's saved after some steps, which have to change something.
fn outcome(work: fn(BrowserTab)) -> Text? {
  tab = open_small([Point(150, 284)])
  work(tab)
  expect tab.is_enabled("Undo")
  stored = stored_plan(tab)
  tab.close()
  stored
}

test "each tool does by the keys what it does by the mouse" {
  set_time_limit(120s)
  tool = Tool.all[each(1..Tool.all.size)]
  by_mouse = outcome(tab => {
    tab.click(tool.label)
    for at in [Point(450, 320), Point(450, 340), Point(470, 340), Point(470, 340)] {
      click_at(tab, at)
    }
  })

  by_keys = outcome(tab => {
    tab.press_in(tool.label, "enter")
    press_all(tab, "alt+down alt+down alt+enter alt+down alt+down alt+enter")
    expect tab.count(css(".crosshair[transform='translate(450 340)']")) == 1
    press_all(tab, "alt+right alt+right alt+enter alt+enter")
  })

  expect by_keys == by_mouse
}

test "each piece is dragged by the keys to where the mouse would drag it" {
  set_time_limit(120s)
  plan = steps.small_plan([Point(150, 284)])
  all = pieces.all(plan)
  position = each(0..all.size)
  grips: List<Point> = match all[position] {
    :drop(at) => [at]
    :feature(feature) => reshape.handles(plan.orchard, feature)
  }

  by_mouse = outcome(tab => {
    for _ in 0..=position { tab.press("n") }
    steps.drag(tab, grips[grips.size - 1], grips[grips.size - 1].shifted(10.0, 30.0))
  })

  by_keys = outcome(tab => {
    for _ in 0..=position { tab.press("n") }
    for _ in grips { tab.press("m") }
    press_all(tab, "alt+right alt+down alt+down alt+down alt+enter")
  })

  expect by_keys == by_mouse
}

test "what the keys hold stays in hand through the rain, and is put back by anything else" {
  tab = open_small([Point(150, 284)])
  press_all(tab, "n m alt+down alt+down r")
  expect has_drop(tab, Point(150, 316))
  match each(0..4) {
    0 => tab.press("escape")
    1 => tab.click("Gate")
    2 => click_at(tab, Point(150, 284))
    else => for screen in ["Driver's sheet", "Map"] { tab.click(screen) }
  }

  expect has_drop(tab, Point(150, 284)) and tab.is_disabled("Undo")
}

test "a tap sets a pallet down under the finger, wherever the pointer was left" {
  tab = open_small()
  tab.press("p")
  if each(true, false) { tab.press("alt+up") } else { steps.point_at(tab, Point(450, 284)) }
  tab.finger_down(css("#map"), 150.0, 284.0)
  tab.finger_up()
  expect tab.texts(css(".order .hives")) == ["4 of 8 hives", "0 of 4 hives"]
}
