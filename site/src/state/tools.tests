import test_tabs { BrowserTab, css, open_tab, role }
import ../steps { balance, click_at, drag, has_drop, open_small }

with test_tabs

test "an orchard is sketched from nothing, and takes a pallet once it has a gate" {
  tab = open_small()
  tab.click("Plan")
  tab.click("Start an empty map")
  tab.click("Block")
  drag(tab, Point(100, 100), Point(300, 200))
  expect tab.texts(css("#coverage")) == ["0 of 200 trees · 0%"]
    and tab.value("Hives ordered") == "6"

  tab.click("Dirt track")
  drag(tab, Point(50, 230), Point(400, 230))
  expect tab.texts(css(".track-name")) == ["Track 1 · no gate"]
  tab.click("Gate")
  click_at(tab, Point(45, 240))
  expect tab.texts(css(".track-name")) == ["Track 1"]

  tab.click("Pallet")
  click_at(tab, Point(200, 210))
  expect has_drop(tab, Point(200, 214)) and tab.texts(css(".order .hives")) == ["4 of 6 hives"]
}

test "a gravel bypass, drawn a bend at a time, joins both ends and beats the rain" {
  tab = open_small([Point(700, 284)])
  tab.click("Rain at pickup")
  tab.click("Gravel track")
  for at in [Point(250, 310), Point(450, 400), Point(650, 310), Point(650, 310)] {
    click_at(tab, at)
  }

  expect tab.count(css(".track.gravel[d='M250 300L450 400L650 300']")) == 1
  expect tab.texts(css("#stranded")) == ["Nothing would be stranded."]
}

test "a block needs three corners, and is closed at its first" {
  tab = open_small()
  tab.click("Block")
  for at in [Point(400, 400), Point(500, 400), Point(500, 400)] { click_at(tab, at) }

  expect tab.is_disabled("Finish")
  for at in [Point(500, 450), Point(400, 450), Point(402, 402)] { click_at(tab, at) }

  expect tab.texts(css("#coverage")) == ["0 of 250 trees · 0%"]
}

test "a track that's too short can be drawn on, and a new one is numbered after the rest" {
  tab = open_small()
  steps.choose(tab, "Start an empty map")
  tab.click("Gravel track")
  for at in [Point(600, 100), Point(615, 100)] { click_at(tab, at) }

  tab.click("Finish")
  expect tab.is_visible("That's too small to add. Keep drawing, or cancel it.")
  expect tab.count(css(".track")) == 0
  click_at(tab, Point(700, 100))
  tab.click("Finish")
  expect tab.attribute(css(".track"), "d") == "M600 100L615 100L700 100"
  expect tab.value("Name") == "Track 1"

  for y in [200, 300] { draw_gravel(tab, Point(100, y), Point(300, y)) }

  click_at(tab, Point(660, 100))
  tab.click("Delete")
  draw_gravel(tab, Point(500, 200), Point(700, 200))
  expect tab.texts(css(".track-name")) == [2, 3, 4].map(number => "Track {number} · no gate")
}

fn draw_gravel(tab: BrowserTab, from: Point, to: Point) {
  tab.click("Gravel track")
  drag(tab, from, to)
}

test "a shape that's abandoned leaves nothing behind" {
  tab = open_small()
  tab.click("Dirt track")
  for at in [Point(400, 400), Point(500, 400)] { click_at(tab, at) }

  expect tab.is_enabled("Finish")
  tab.click(each("Cancel", "Block"))
  expect not tab.is_visible("Finish") and tab.is_disabled("Undo")
}

test "a half-drawn shape isn't carried into another plan" {
  tab = open_small()
  tab.click("Dirt track")
  click_at(tab, Point(400, 400))
  expect tab.is_visible("Finish")
  for button in ["Plan", "Start an empty map"] { tab.click(button) }

  expect not tab.is_visible("Finish")
}

test "a house that's built by a drop sends it back, and a second click doesn't build another" {
  tab = open_small([Point(700, 284)])
  tab.click("House")
  for _ in 0..2 { click_at(tab, Point(700, 240)) }

  expect balance(tab) == "0 placed + 6 aboard = 6" and tab.count(css(".house")) == 2
}

test "Redo, with nothing to redo, leaves a half-drawn track alone" {
  tab = open_small()
  tab.click("Dirt track")
  for at in [Point(400, 400), Point(500, 400)] { click_at(tab, at) }

  tab.press("ctrl+shift+z")
  expect tab.is_visible("Finish")
}

type Errand = undo | redo | rename | fill_orders | move_all | see_sheet | other_tab

test "a half-drawn shape outlasts whatever doesn't cancel it or pick something else" {
  errand = Errand.all[each(0..Errand.all.size)]
  tab = open_small([Point(450, 284)])
  tab.type("Foraging range", "100")
  tab.click("Dirt track")
  for at in [Point(400, 400), Point(500, 400)] { click_at(tab, at) }

  match errand {
    :undo => tab.click("Undo")
    :redo => for button in ["Undo", "Redo"] { tab.click(button) }
    :rename => tab.type("Orchard's name", "Hill")
    :fill_orders => tab.click("Fill the orders for me")
    :move_all => for button in ["Rain at pickup", "Move all to gravel"] { tab.click(button) }
    :see_sheet => for button in ["Driver's sheet", "Map"] { tab.click(button) }
    :other_tab => open_tab("/").type("Foraging range", "120")
  }

  expect tab.is_visible("Finish")
  tab.click("Finish")
  expect tab.count(css(".track.dirt[d='M400 400L500 400']")) == 1
}
