// Two fingers on the map zoom it, and do nothing else.
import random
import test_tabs { BrowserTab, css, open_blank_tab }
import ../rules/geometry { Point, map_width }
import ../steps { has_drop, stored_plan }
import ./tools { Tool }

with test_tabs

const by_fuji = Point(500, 285)

// Pixels from the board's top left corner, which stay put while the map zooms.
data Pixel { x: F64, y: F64 }

fn Pixel.right(self, pixels: F64) -> Pixel { Pixel { x: @x + pixels, y: @y } }

fn pixel(tab: BrowserTab, at: Point) -> Pixel {
  (board, map) = (tab.bounding_box(css("#board")), tab.bounding_box(css("#map")))
  scale = map.width / F64(map_width)
  Pixel { x: map.x - board.x + F64(at.x) * scale, y: map.y - board.y + F64(at.y) * scale }
}

fn land(tab: BrowserTab, finger: Int, at: Pixel) {
  tab.finger_down(css("#board"), at.x, at.y, finger: finger)
}

fn slide(tab: BrowserTab, finger: Int, to: Pixel) {
  tab.finger_move(css("#board"), to.x, to.y, finger: finger)
}

fn open_phone() -> BrowserTab {
  tab = open_blank_tab()
  tab.add_touch_screen()
  tab.resize(390, 800)
  tab.visit("/")
  tab
}

fn zoom(tab: BrowserTab) -> F64 {
  tab.bounding_box(css("#map")).width / tab.bounding_box(css("#board")).width
}

// The fingers start 50 pixels apart, and end 134 apart.
fn pinch(tab: BrowserTab, at: Point) {
  first = pixel(tab, at)
  land(tab, 1, first)
  land(tab, 2, first.right(-50.0))
  slide(tab, 1, first.right(24.0))
  slide(tab, 2, first.right(-110.0))
  for finger in 1..=2 { tab.finger_up(finger: finger) }
}

test "a pinch with a finger on a drop zooms, and one finger alone still drags the drop" {
  tab = open_phone()
  pinch(tab, by_fuji)
  expect 2.6 < zoom(tab) < 2.7
  expect has_drop(tab, by_fuji) and tab.is_disabled("Undo")

  first = pixel(tab, by_fuji)
  land(tab, 1, first)
  slide(tab, 1, pixel(tab, Point(561, 285)))
  tab.finger_up()
  expect has_drop(tab, Point(560, 291)) and 2.6 < zoom(tab) < 2.7
}

test "a pinch zooms with any tool, and adds nothing" {
  set_time_limit(120s)
  tab = open_phone()
  for tool in Tool.all {
    tab.click(tool.label)
    pinch(tab, Point(450, 200))
    expect 2.6 < zoom(tab) < 2.7
    expect tab.is_disabled("Undo") and not tab.is_visible("Finish")
    tab.click("Show all")
    test_tabs.wait(1s)
  }
}

const corners = [Point(380, 100), Point(520, 120), Point(480, 210)]
const end_of_track = Point(738, 90)

// This is off the map, so a finger that slides here by itself scrolls the page.
const margin = Pixel { x: 60.0, y: 20.0 }

fn tap(tab: BrowserTab, at: Point) {
  land(tab, 1, pixel(tab, at))
  tab.finger_up()
}

// Leaves a step to undo and one to redo, and then a shape half drawn or a track selected.
fn open_partway(tool: Tool) -> BrowserTab {
  tab = open_phone()
  for range in ["90", "100"] { tab.type("Foraging range", range) }

  tab.click("Undo")
  tab.click(tool.label)
  if tool == :select { tap(tab, Point(745, 200)) }
  if tool.shape is not none {
    for corner in corners { tap(tab, corner) }
  }

  tab
}

// The plan, its history, the tool, the selection, the drops and the half-drawn shape.
fn work(tab: BrowserTab) -> List<Text> {
  marks = [".handle", ".halo", "#map > circle", ".landing"].map(it => "{tab.count(css(it))}")
  marks
    + tab.texts(css(".tools [aria-pressed=true], #inspector, #coverage, .toast"))
    + [stored_plan(tab) else "", "{tab.is_enabled("Undo")} {tab.is_enabled("Redo")}"]
}

// All that a finger can take hold of, then open ground, the board's margin and a zoom button.
fn landing_places(tab: BrowserTab) -> List<Pixel> {
  (board, button) = (tab.bounding_box(css("#board")), tab.bounding_box("Zoom in"))
  [by_fuji, end_of_track, corners[0], corners[2], Point(150, 180)].map(at => pixel(tab, at))
    + [margin, Pixel { x: button.x - board.x + 9.0, y: button.y - board.y + 9.0 }]
}

fn Pixel.away_from(self, other: Pixel) -> Pixel {
  Pixel { x: @x + (@x - other.x) * 0.15, y: @y + (@y - other.y) * 0.15 }
}

test "with any tool, wherever two fingers land, they zoom and leave her work as it was" {
  set_time_limit(120s)
  tool = Tool.all[each(0..Tool.all.size)]
  var dice = random.new(u32(Int(tool)))
  tab = open_partway(tool)
  (before, places) = (work(tab), landing_places(tab))
  for i, start in places {
    second = places[(i + 1 + dice.below(places.size - 1)) % places.size]
    first = if start == margin { start } else { start.right([0.0, -25.0][dice.below(2)]) }
    land(tab, 1, start)
    if first != start { slide(tab, 1, first) }
    land(tab, 2, second)
    slide(tab, 1, first.away_from(second))
    slide(tab, 2, second.away_from(first))
    expect 1.28 < zoom(tab) < 1.31

    // The finger that's left behind has nothing in hand either.
    last = 1 + dice.below(2)
    tab.finger_up(finger: 3 - last)
    slide(tab, last, places[0].right(30.0))
    tab.finger_up(finger: last)
    expect work(tab) == before
    tab.click("Show all")
    test_tabs.wait(1s)
  }
}

test "one finger beside the map still scrolls the page, and a second then moves nothing" {
  tab = open_phone()
  (before, board, second) = (work(tab), tab.bounding_box(css("#board")), pixel(tab, by_fuji))
  land(tab, 1, margin)
  slide(tab, 1, Pixel { ..margin, y: -40.0 })
  expect tab.bounding_box(css("#board")).y < board.y
  land(tab, 2, second)
  slide(tab, 2, second.right(24.0))
  for finger in 1..=2 { tab.finger_up(finger: finger) }

  expect work(tab) == before
}

test "two fingers that only touch the map set nothing down" {
  tool = each(Tool.pallet, Tool.gate, Tool.gravel)
  tab = open_partway(tool)
  (before, first) = (work(tab), pixel(tab, corners[2]))
  land(tab, 1, first)
  land(tab, 2, pixel(tab, by_fuji))
  for finger in [2, 1] { tab.finger_up(finger: finger) }

  expect work(tab) == before
}

test "a second finger calls off a pallet that the first has brought from the truck" {
  tab = open_phone()
  (before, first) = (work(tab), pixel(tab, by_fuji))
  tab.finger_down(css("#truck"), 100.0, 30.0)
  slide(tab, 1, first)
  expect tab.count(css(".landing")) == 1
  land(tab, 2, first.right(-50.0))
  slide(tab, 1, first.right(20.0))
  slide(tab, 2, first.right(-80.0))
  for finger in 1..=2 { tab.finger_up(finger: finger) }

  expect 1.9 < zoom(tab) < 2.1 and work(tab) == before
}

test "after a pinch, one finger goes on with the shape, and finishes it at its last point" {
  tab = open_partway(:dirt)
  pinch(tab, corners[2])
  for _ in 0..2 { tap(tab, Point(440, 240)) }

  expect tab.count(css(".track.dirt[d='M380 100L520 120L480 210L440 240']")) == 1
}
