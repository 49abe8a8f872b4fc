import test_tabs { css, open_tab }

with test_tabs

test "the load can grow, but can't be cut below what's on the map" {
  tab = open_tab("/")
  tab.type("Pallets in the load", "30")
  tab.press("enter")
  expect tab.texts(css("#balance")) == ["17 placed + 13 aboard = 30"]
  expect tab.count(css("#truck .hives")) == 13 and tab.count(css("#truck .vacant")) == 17
  tab.type("Pallets in the load", "16")
  tab.press("enter")
  expect tab.is_visible("The load can't be less than the 17 pallets on the map.")
  expect tab.value("Pallets in the load") == "30"
}

test "a load that isn't a whole number of pallets changes nothing" {
  tab = open_tab("/")
  tab.type("Pallets in the load", each("20.5", "-1", "201", ""))
  tab.press("enter")
  expect tab.texts(css("#balance")) == ["17 placed + 7 aboard = 24"] and tab.is_disabled("Undo")
}
