import test_tabs { BrowserTab, css }
import ../rules/geometry { Point }
import ../steps {
  balance, choose, open_small, open_text, rows, small_plan, stored_plan, stored_text,
}

with test_tabs

test "a plan comes back from its file" {
  tab = open_small([Point(150, 284), Point(150, 284), Point(450, 284)])
  before = stored_plan(tab)
  choose(tab, "Save to a file")
  choose(tab, "Open the sample orchard")
  expect balance(tab) == "17 placed + 7 aboard = 24"
  open_text(tab, tab.downloads()[0].text())
  expect balance(tab) == "3 placed + 3 aboard = 6" and stored_plan(tab) == before
}

test "a file is refused if it isn't a plan, or has a drop inside a buffer" {
  tab = open_small()
  open_text(tab, "hello")
  expect tab.is_visible("That file isn't a saved plan.")
  text = json.encode(SavedPlan(small_plan([Point(150, 284)])))
  open_text(tab, text.replace(`"buffer":60`, `"buffer":200`))
  expect tab.is_visible("That plan has a drop that isn't allowed, so it wasn't opened.")
  expect tab.is_disabled("Undo")
}

test "an empty map has the whole load aboard, and can be undone" {
  tab = open_small([Point(150, 284)])
  choose(tab, "Start an empty map")
  expect balance(tab) == "0 placed + 6 aboard = 6"
  expect tab.texts(css("#coverage")) == ["0 of 0 trees · 0%"]
  tab.click("Undo")
  expect balance(tab) == "1 placed + 5 aboard = 6"
}

test "an older plan with a drop on a track is opened without it, from storage or a file" {
  tab = open_small([Point(150, 284), Point(450, 286)])
  older = stored_text(tab).replace(`"y":286`, `"y":300`)
  if each(true, false) {
    open_text(tab, older)
  } else {
    tab.store(:local, "plan", older)
    tab.reload()
  }

  expect balance(tab) == "1 placed + 5 aboard = 6"
  expect tab.is_visible("1 pallet would have blocked a track, and went back on the truck.")
}

test "an empty map keeps the hives per pallet and the range" {
  tab = open_small()
  tab.type("Hives per pallet", "6")
  choose(tab, "Start an empty map")
  expect (tab.value("Hives per pallet"), tab.value("Foraging range")) == ("6", "30")
}

test "an empty map and the sample have no limit on a trip, and Undo brings it back" {
  var limited = small_plan([])
  limited.pallets_per_trip = 5
  tab = steps.open_plan(limited)
  choose(tab, each("Start an empty map", "Open the sample orchard"))
  expect not stored_text(tab).contains("pallets_per_trip")
  tab.click("Undo")
  expect stored_text(tab).contains(`"pallets_per_trip":5`)
}

test "the untouched sample isn't opened again, or set aside" {
  tab = test_tabs.open_tab("/")
  choose(tab, "Open the sample orchard")
  expect tab.is_visible("That plan is already open.") and tab.is_disabled("Undo")
  choose(tab, "Start an empty map")
  expect tab.is_visible("Started an empty map. Undo brings back your last plan.")
  tab.click("Plan")
  expect tab.is_visible("Save to a file") and not tab.is_visible("Reopen the last plan")
}

test "however a plan is replaced, and its steps to undo are lost, it can be reopened" {
  tab = open_small([Point(150, 284)])
  before = stored_plan(tab)
  (empty, sample_orchard) = ("Start an empty map", "Open the sample orchard")
  match each(0..3) {
    0 => for item in [empty, sample_orchard][..each(1, 2)] { choose(tab, item) }
    1 => for item in [sample_orchard, empty][..each(1, 2)] { choose(tab, item) }
    else => open_text(tab, json.encode(SavedPlan(small_plan([]))))
  }

  if each(true, false) {
    tab.reload()
  } else {
    test_tabs.open_tab("/").type("Foraging range", "100")
  }

  choose(tab, "Reopen the last plan")
  expect stored_plan(tab) == before
}

test "a plan that was saved with blank names opens with names, wherever it was kept" {
  tab = open_small()
  match each(0..4) {
    0 => open_text(tab, steps.nameless_plan)
    1 => tab.store(:local, "plan", steps.nameless_plan)
    2 => {
      tab.store(:local, "plan", steps.nameless_plan, is_heard: false)
      tab.reload()
    }
    else => {
      tab.store(:local, "last-plan", steps.nameless_plan)
      choose(tab, "Reopen the last plan")
    }
  }

  expect balance(tab) == "5 placed + 3 aboard = 8" and tab.value("Orchard's name") == ""
  tab.click("Driver's sheet")
  expect rows(tab) == [
    "1 In at Gate 1 → Track 2 200 m east Block 1, on the left 2 6",
    "2 Track 2 200 m east → Track 1 200 m north Block 1, on the left 3 3",
  ]
}

const reopen = "Reopen the last plan"

// Smith is the sample, and has been set aside. Jones is open, and has one track.
fn open_jones() -> BrowserTab {
  tab = test_tabs.open_tab("/")
  tab.type("Orchard's name", "Smith")
  choose(tab, "Start an empty map")
  tab.type("Orchard's name", "Jones")
  tab.click("Gravel track")
  steps.drag(tab, Point(100, 100), Point(400, 100))
  tab
}

// The orchard's name, and how many tracks and drops it has.
fn on_map(tab: BrowserTab) -> (Text, Int, Int) {
  (tab.value("Orchard's name"), tab.count(css(".track")), tab.count(css(".drop")))
}

const smith: (Text, Int, Int) = ("Smith", 6, 9)
const jones: (Text, Int, Int) = ("Jones", 1, 0)

test "a look at the last plan can be undone and redone, and both plans outlast a reload" {
  tab = open_jones()
  choose(tab, reopen)
  expect on_map(tab) == smith
  tab.click("Undo")
  expect on_map(tab) == jones
  is_redone = each(false, true)
  if is_redone { tab.click("Redo") }
  tab.reload()
  expect on_map(tab) == if is_redone { smith } else { jones }
  choose(tab, reopen)
  expect on_map(tab) == if is_redone { jones } else { smith }
}

test "undoing the sample, an empty map or a file brings back the plan that it let go" {
  tab = open_jones()
  match each(0..3) {
    0 => choose(tab, "Open the sample orchard")
    1 => choose(tab, "Start an empty map")
    else => open_text(tab, json.encode(SavedPlan(small_plan([]))))
  }

  is_undone = each(true, false)
  if is_undone { tab.click("Undo") }
  tab.reload()
  expect (on_map(tab) == jones) == is_undone
  choose(tab, reopen)
  expect on_map(tab) == if is_undone { smith } else { jones }
}
