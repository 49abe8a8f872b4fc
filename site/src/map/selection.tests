import test_tabs { css }
import ../steps { balance, carry, click_at, drag, has_drop, open_small, point_at }

with test_tabs

test "dragging a block's corners replants it" {
  tab = open_small()
  click_at(tab, Point(150, 200))
  drag(tab, Point(100, 180), Point(100, 80))
  drag(tab, Point(200, 180), Point(200, 80))
  expect tab.texts(css("#coverage")) == ["0 of 300 trees · 0%"]
}

test "a track's end takes its junction along, and its gate" {
  tab = open_small()
  click_at(tab, Point(150, 300))
  drag(tab, Point(300, 300), Point(300, 400))
  drag(tab, Point(3, 300), Point(20, 100))
  expect tab.attribute(css(".track.dirt"), "d") == "M300 400L600 300"
  expect tab.attribute(css(".gate"), "transform") == "translate(20 100)"
}

test "a buffer that's dragged over a drop and back leaves it in place" {
  tab = open_small([Point(200, 316)])
  click_at(tab, Point(80, 360))
  carry(tab, Point(140, 360), Point(280, 360))
  expect balance(tab) == "0 placed + 6 aboard = 6"
  point_at(tab, Point(170, 360))
  tab.pointer_up()
  expect has_drop(tab, Point(200, 316)) and tab.value("Buffer in meters") == "90"
}

test "dragging the only gate off its track sends every pallet back" {
  tab = open_small([Point(200, 316)])
  drag(tab, Point(3, 300), Point(50, 100))
  expect balance(tab) == "0 placed + 6 aboard = 6"
  expect tab.has_text(css(".toast"), "That sent 1 pallet back to the truck.")
}
