// Steps and readings that the page tests share.
import json
import test_tabs { BoundingBox, BrowserTab, css, open_blank_tab }
import ./rules/fixtures { small_orchard }
import ./rules/geometry { Point, map_height, map_width }
import ./rules/plan { Plan }
import ./rules/saved { SavedPlan }

pub const screens = ["Map", "Driver's sheet", "Pickup sheet"]

// The small orchard, with a load of six, a range of 30 m, and a pallet at each of these points.
pub fn small_plan(drops: [Point]) -> Plan {
  var plan = Plan(small_orchard(), 6)
  plan.range = 30
  for at in drops {
    plan.set_down(at) catch _ { panic("a test's drops are allowed") }
  }

  plan
}

// A saved plan in which the block, the gate and the first of two tracks have blank names.
pub const nameless_plan = `{"orchard":{"name":"","blocks":[{"name":"   ","corners":[`
  + `{"x":50,"y":50},{"x":380,"y":50},{"x":380,"y":280},{"x":50,"y":280}],"order":12}],"tracks":[`
  + `{"name":"","surface":"gravel","points":[{"x":0,"y":300},{"x":600,"y":300}]},`
  + `{"name":"Track 1","surface":"dirt","points":[{"x":400,"y":300},{"x":400,"y":50}]}],`
  + `"gates":[{"name":"","at":{"x":0,"y":300}}],"houses":[]},`
  + `"load":8,"hives_per_pallet":4,"range":80,`
  + `"drops":[{"at":{"x":200,"y":284},"pallets":2},{"at":{"x":384,"y":100},"pallets":3}]}`

pub fn open_stored(text: Str) -> BrowserTab {
  tab = open_blank_tab()
  tab.store(:local, "plan", text)
  tab.visit("/")
  tab
}

pub fn open_plan(plan: Plan) -> BrowserTab { open_stored(json.encode(SavedPlan(plan))) }

pub fn open_small(drops: [Point] = []) -> BrowserTab { open_plan(small_plan(drops)) }

// What the browser has saved of the plan that's open. It's none until the first change.
pub fn stored_plan(tab: BrowserTab) -> Text? { tab.stored(:local, "plan") }

pub fn stored_text(tab: BrowserTab) -> Text {
  stored_plan(tab) else panic("no plan has been saved")
}

pub fn choose(tab: BrowserTab, item: Str) {
  tab.click("Plan")
  tab.click(item)
}

pub fn open_text(tab: BrowserTab, text: Str) {
  tab.add_file("old.json", "application/json", text.bytes)
  choose(tab, "Open a file…")
  tab.drop_files(css(".drop-zone"), ["old.json"])
}

pub fn balance(tab: BrowserTab) -> Text { tab.texts(css("#balance")).join("") }

pub fn point_at(tab: BrowserTab, at: Point) { tab.point_at(css("#map"), F64(at.x), F64(at.y)) }

pub fn click_at(tab: BrowserTab, at: Point) { drag(tab, at, at) }

// Drags something, and doesn't let go.
pub fn carry(tab: BrowserTab, from: Point, to: Point) {
  point_at(tab, from)
  tab.pointer_down()
  point_at(tab, to)
}

pub fn drag(tab: BrowserTab, from: Point, to: Point) {
  carry(tab, from, to)
  tab.pointer_up()
}

pub fn has_drop(tab: BrowserTab, at: Point) -> Bool {
  tab.count(css(".drop[transform='translate({at.x} {at.y})']")) == 1
}

// Where each match is, in meters from the top left corner of the map or the plate's map.
pub fn boxes_on_map(tab: BrowserTab, selector: Str) -> List<BoundingBox> {
  frame = tab.bounding_box(css("#map, figure:has(.keyed) > svg"))
  (across, down) = (F64(map_width) / frame.width, F64(map_height) / frame.height)
  tab.bounding_boxes(css(selector)).map(box => BoundingBox {
    x: (box.x - frame.x) * across,
    y: (box.y - frame.y) * down,
    width: box.width * across,
    height: box.height * down,
  })
}

// The same, but this fails the test unless there are some, and each is wholly inside the map.
pub fn boxes_inside_map(tab: BrowserTab, selector: Str) -> List<BoundingBox> {
  boxes = boxes_on_map(tab, selector)
  expect not boxes.is_empty()
  for box in boxes {
    expect box.x >= 0.0 and box.x + box.width <= 900.0
    expect box.y >= 0.0 and box.y + box.height <= 600.0
  }

  boxes
}

pub fn set_limit(tab: BrowserTab, text: Str) {
  tab.type("Pallets per trip", text)
  tab.press("enter")
}

// These read either plate. A row is one stop, and its columns are numbered from 1.
pub fn rows(tab: BrowserTab) -> List<Text> { tab.texts(css(".plate tr:has(.balloon)")) }

pub fn column(tab: BrowserTab, number: Int) -> List<Text> {
  tab.texts(css(".plate tr:has(.balloon) > :nth-child({number})"))
}

pub fn ways_out(tab: BrowserTab) -> List<Text> { tab.texts(css(".way-out")) }

// The delivery's load, stops and distance, or the pickup's stops, trips and distance.
pub fn title_block(tab: BrowserTab) -> List<Text> { tab.texts(css(".plate dd"))[..3] }
