// Steps that the page tests share.
import json
import test_tabs { BrowserTab, css, open_blank_tab }
import ./rules/fixtures { small_orchard }
import ./rules/geometry { Point }
import ./rules/plan { Plan }
import ./rules/saved { SavedPlan }

// The small orchard, with a load of six, a range of 30 m, and a pallet at each of these points.
pub fn small_plan(drops: [Point]) -> Plan {
  var plan = Plan(small_orchard(), 6)
  plan.range = 30
  for at in drops {
    plan.set_down(at) catch _ { panic("a test's drops are allowed") }
  }

  plan
}

pub fn open_plan(plan: Plan) -> BrowserTab {
  tab = open_blank_tab()
  tab.store(:local, "plan", json.encode(SavedPlan(plan)))
  tab.visit("/")
  tab
}

pub fn open_small(drops: [Point] = []) -> BrowserTab { open_plan(small_plan(drops)) }

pub fn balance(tab: BrowserTab) -> Text { tab.texts(css("#balance")).join("") }

pub fn point_at(tab: BrowserTab, at: Point) { tab.point_at(css("#map"), F64(at.x), F64(at.y)) }

pub fn click_at(tab: BrowserTab, at: Point) { drag(tab, at, at) }

// Drags something, and doesn't let go.
pub fn carry(tab: BrowserTab, from: Point, to: Point) {
  point_at(tab, from)
  tab.pointer_down()
  point_at(tab, to)
}

pub fn drag(tab: BrowserTab, from: Point, to: Point) {
  carry(tab, from, to)
  tab.pointer_up()
}

pub fn has_drop(tab: BrowserTab, at: Point) -> Bool {
  tab.count(css(".drop[transform='translate({at.x} {at.y})']")) == 1
}
