// Two fingers on the map zoom it, and do nothing else.
import test_tabs { BrowserTab, css, open_blank_tab }
import ../rules/geometry { Point, map_width }
import ../steps { has_drop }
import ./tools { Tool }

with test_tabs

const by_fuji = Point(500, 285)

// Pixels from the board's top left corner, which stay put while the map zooms.
data Pixel { x: F64, y: F64 }

fn Pixel.right(self, pixels: F64) -> Pixel { Pixel { x: @x + pixels, y: @y } }

fn pixel(tab: BrowserTab, at: Point) -> Pixel {
  (board, map) = (tab.bounding_box(css("#board")), tab.bounding_box(css("#map")))
  scale = map.width / F64(map_width)
  Pixel { x: map.x - board.x + F64(at.x) * scale, y: map.y - board.y + F64(at.y) * scale }
}

fn land(tab: BrowserTab, finger: Int, at: Pixel) {
  tab.finger_down(css("#board"), at.x, at.y, finger: finger)
}

fn slide(tab: BrowserTab, finger: Int, to: Pixel) {
  tab.finger_move(css("#board"), to.x, to.y, finger: finger)
}

fn open_phone() -> BrowserTab {
  tab = open_blank_tab()
  tab.add_touch_screen()
  tab.resize(390, 800)
  tab.visit("/")
  tab
}

fn zoom(tab: BrowserTab) -> F64 {
  tab.bounding_box(css("#map")).width / tab.bounding_box(css("#board")).width
}

// The fingers start 50 pixels apart, and end 134 apart.
fn pinch(tab: BrowserTab, at: Point) {
  first = pixel(tab, at)
  land(tab, 1, first)
  land(tab, 2, first.right(-50.0))
  slide(tab, 1, first.right(24.0))
  slide(tab, 2, first.right(-110.0))
  for finger in 1..=2 { tab.finger_up(finger: finger) }
}

test "a pinch with a finger on a drop zooms, and one finger alone still drags the drop" {
  tab = open_phone()
  pinch(tab, by_fuji)
  expect 2.6 < zoom(tab) < 2.7
  expect has_drop(tab, by_fuji) and tab.is_disabled("Undo")

  first = pixel(tab, by_fuji)
  land(tab, 1, first)
  slide(tab, 1, pixel(tab, Point(560, 285)))
  tab.finger_up()
  expect has_drop(tab, Point(560, 291)) and 2.6 < zoom(tab) < 2.7
}

test "a pinch zooms with any tool, and adds nothing" {
  set_time_limit(120s)
  tab = open_phone()
  for tool in Tool.all {
    tab.click(tool.label)
    pinch(tab, Point(450, 200))
    expect 2.6 < zoom(tab) < 2.7
    expect tab.is_disabled("Undo") and not tab.is_visible("Finish")
    tab.click("Show all")
    test_tabs.wait(1s)
  }
}
