import test_tabs { css, open_tab }

with test_tabs

test "the page opens on the sample orchard" {
  tab = open_tab("/")
  expect tab.count(css(".drop")) == 9
  expect tab.texts(css(".plaque-name"))
    == ["Gala", "Fuji", "Bing", "Honeycrisp", "Bartlett", "Pink Lady"]
  expect tab.texts(css(".plaque-detail")) == [
    "16 of 16 hives", "16 of 20 hives", "8 of 16 hives", "8 of 12 hives", "16 of 20 hives",
    "4 of 12 hives",
  ]
}

test "every drop shows its number of pallets, even if that's 1" {
  expect open_tab("/").texts(css(".drop .count")) == ["2", "2", "2", "2", "2", "2", "2", "2", "1"]
}

test "every screen fits a phone, and the map has room" {
  tab = open_tab("/")
  tab.resize(390, 800)
  expect tab.bounding_box(css("#map")).width > 340.0
  expect not tab.overflows_horizontally(css("html"))
  for sheet in ["Driver's sheet", "Pickup sheet"] {
    tab.click(sheet)
    expect not tab.overflows_horizontally(css("html, .schedule"))
  }
}

test "the tabs keep clear of the buttons, and leave room for the orchard's name" {
  tab = open_tab("/")
  tab.resize(each(320, 390, 700, 780), 800)
  expect not tab.bounding_box("Pickup sheet").overlaps(tab.bounding_box("Undo"))
  expect tab.bounding_box("Orchard's name").width > 100.0
}

test "clicking and typing at random breaks nothing" {
  set_time_limit(120s)
  open_tab("/").run_random_steps(80)
}
