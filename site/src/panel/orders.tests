import test_tabs { css }
import ../rules/geometry { Point }
import ../steps { open_small }

with test_tabs

test "each block's hives are set against its order" {
  tab = open_small([Point(150, 286), Point(450, 286), Point(700, 286)])
  expect tab.texts(css(".order .hives")) == ["4 of 8 hives", "4 of 4 hives"]
  expect tab.texts(css(".order .verdict")) == ["4 short", "Filled"]
  expect tab.texts(css("#ordered")) == ["12 hives ordered, 24 loaded"]
  tab.type("Hives per pallet", "6")
  tab.press("enter")
  expect tab.texts(css(".order .verdict")) == ["2 short", "2 over"]
  expect tab.texts(css(".plaque-detail")) == ["6 of 8 hives", "6 of 4 hives"]
  expect tab.texts(css("#elsewhere")) == ["Not counted: 6 hives over 50 m from any block."]
}

test "filling the orders stops when they're filled, and is one step to undo" {
  tab = open_small()
  tab.click("Fill the orders for me")
  expect tab.texts(css(".order .hives")) == ["8 of 8 hives", "4 of 4 hives"]
  expect tab.has_text(css(".toast"), "Set down 3 pallets.")

  // One pallet reaches rows of 6, 4 and 2 trees. Stacking a second on it makes that 7, 7, 6 and 4,
  // which is two more than setting it down apart.
  expect tab.texts(css(".order small")) == ["24% covered", "12% covered"]
  tab.click("Undo")
  expect tab.count(css(".drop")) == 0
}

test "in the rain, filling the orders strands nothing" {
  tab = open_small()
  tab.click("Rain at pickup")
  for _ in 0..2 { tab.click("Fill the orders, on gravel only") }

  expect tab.texts(css(".order .hives")) == ["8 of 8 hives", "0 of 4 hives"]
  expect tab.has_text(css(".toast"), "The truck can't get to any block that's short.")
}

test "a short load goes to the block that needs it most" {
  tab = open_small()
  tab.type("Pallets in the load", "1")
  tab.click("Fill the orders for me")
  expect tab.texts(css(".order .hives")) == ["4 of 8 hives", "0 of 4 hives"]
}
