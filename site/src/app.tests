import test_tabs { css, open_tab }
import ./steps { balance, rows, title_block }

with test_tabs

test "the page opens on the sample orchard" {
  tab = open_tab("/")
  expect tab.count(css(".drop")) == 9
  expect tab.texts(css(".plaque-name"))
    == ["Gala", "Fuji", "Bing", "Honeycrisp", "Bartlett", "Pink Lady"]
  expect tab.texts(css(".plaque-detail")) == [
    "16 of 16 hives", "16 of 20 hives", "8 of 16 hives", "8 of 12 hives", "16 of 20 hives",
    "4 of 12 hives",
  ]
}

test "README.md's example runs as it's shown" {
  tab = open_tab("/")
  expect balance(tab) == "17 placed + 7 aboard = 24"
  expect tab.texts(css("#coverage")) == ["1,764 of 2,942 trees · 59%"]

  tab.click("Fill the orders for me")
  expect tab.is_visible("Set down 7 pallets.")
  expect tab.texts(css(".order .verdict")) == List.filled(6, "Filled")
  expect tab.texts(css("#coverage")) == ["2,286 of 2,942 trees · 77%"]

  tab.click("Rain at pickup")
  expect tab.texts(css("#stranded")) == ["13 pallets at 5 drops would be stranded."]
  expect tab.has_text(css("#cost"), "With every pallet on gravel, coverage goes from 77% to 48%.")

  tab.click("Driver's sheet")
  expect title_block(tab)[1..] == ["10", "2.2 km of track"] and rows(tab).size == 10
}

test "every drop shows its number of pallets, even if that's 1" {
  expect open_tab("/").texts(css(".drop .count")) == ["2", "2", "2", "2", "2", "2", "2", "2", "1"]
}

test "every screen fits a phone, and the map has room" {
  tab = open_tab("/")
  tab.resize(390, 800)
  expect tab.bounding_box(css("#map")).width > 340.0
  expect not tab.overflows_horizontally(css("html"))
  for sheet in ["Driver's sheet", "Pickup sheet"] {
    tab.click(sheet)
    expect not tab.overflows_horizontally(css("html, .schedule"))
  }
}

test "the tabs keep clear of the buttons, and leave room for the orchard's name" {
  tab = open_tab("/")
  tab.resize(each(320, 390, 700, 780), 800)
  expect not tab.bounding_box("Pickup sheet").overlaps(tab.bounding_box("Undo"))
  expect tab.bounding_box("Orchard's name").width > 100.0
}

test "clicking and typing at random breaks nothing" {
  set_time_limit(120s)
  open_tab("/").run_random_steps(80)
}
