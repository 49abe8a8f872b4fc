import test_tabs { css }
import ../rules/geometry { Point }
import ../steps { open_small }

with test_tabs

test "each block's hives are set against its order" {
  tab = open_small([Point(150, 286), Point(450, 286), Point(700, 286)])
  expect tab.texts(css(".order .hives")) == ["4 of 8 hives", "4 of 4 hives"]
  expect tab.texts(css(".order .verdict")) == ["4 short", "Filled"]
  expect tab.texts(css("#ordered")) == ["12 hives ordered, 24 loaded"]
  tab.type("Hives per pallet", "6")
  tab.press("enter")
  expect tab.texts(css(".order .verdict")) == ["2 short", "2 over"]
  expect tab.texts(css(".plaque-detail")) == ["6 of 8 hives", "6 of 4 hives"]
  expect tab.texts(css("#elsewhere")) == ["Not counted: 6 hives over 50 m from any block."]
}
