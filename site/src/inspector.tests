import test_tabs { BrowserTab, css }
import ./steps { balance, click_at, has_drop, open_small, stored_plan, stored_text }

with test_tabs

const drops = [Point(150, 284), Point(450, 284), Point(700, 284)]

test "marking the dirt track as gravel frees what was stranded" {
  tab = open_small(drops)
  tab.click("Rain at pickup")
  expect tab.texts(css(".track-name")) == ["Front", "Middle · closed", "Back · cut off"]
  click_at(tab, Point(380, 300))
  tab.click("Gravel")
  expect tab.texts(css("#stranded")) == ["Nothing would be stranded."]
}

test "deleting a track sends back its pallets and those beyond it, and says so" {
  tab = open_small(drops)
  click_at(tab, Point(380, 300))
  tab.click("Delete")
  expect balance(tab) == "1 placed + 5 aboard = 6" and has_drop(tab, drops[0])
  expect tab.has_text(css(".toast"), "That sent 2 pallets back to the truck.")
  expect tab.texts(css(".track-name")) == ["Front", "Back · no gate"]
  steps.drag(tab, drops[0], drops[2])
  expect tab.has_text(css(".toast"), "That track doesn't connect to a gate.")
  tab.click("Undo")
  expect drops.all(at => has_drop(tab, at))
}

test "a wider buffer sends back the pallet that it takes in" {
  tab = open_small(drops)
  click_at(tab, Point(80, 360))

  // The first drop is 103.3 m from the house.
  for (buffer, is_kept) in [("103", true), ("104", false)] {
    tab.type("Buffer in meters", buffer)
    tab.press("enter")
    expect has_drop(tab, drops[0]) == is_kept
  }
}

test "an order that's left half entered goes to the block that it was typed for" {
  tab = open_small(drops)
  tab.click(css(".order", showing: "Apples"))
  tab.type("Name", "Quinces")
  tab.type("Hives ordered", "30")
  click_at(tab, Point(450, 200))
  expect tab.value("Name") == "Pears" and tab.value("Hives ordered") == "4"
  expect tab.texts(css(".order .name")) == ["Quinces", "Pears"]
  expect tab.texts(css(".order .hives")) == ["4 of 30 hives", "4 of 4 hives"]
}

test "Undo lets go of the selection, which might now be another block" {
  tab = open_small()
  tab.click(css(".order", showing: "Apples"))
  tab.click("Delete")
  tab.click(css(".order", showing: "Pears"))
  tab.click("Undo")
  expect not tab.is_visible("Delete")
}

test "an order that's being typed is kept when a finger taps the map" {
  tab = open_small()
  tab.click(css(".order", showing: "Apples"))
  tab.type("Hives ordered", "30")
  tab.finger_down(css("#map"), 700.0, 500.0)
  tab.finger_up()
  expect tab.texts(css(".order .hives")) == ["0 of 30 hives", "0 of 4 hives"]
}

test "a drop can be dragged straight after typing a number" {
  tab = open_small(drops)
  tab.type("Pallets in the load", "9")
  steps.drag(tab, drops[0], Point(250, 284))
  expect has_drop(tab, Point(250, 284)) and balance(tab) == "3 placed + 6 aboard = 9"
}

type Departure = print | click_map | tap_map | tap_sheet | drag_by_mouse | drag_by_finger

fn leave_field(tab: BrowserTab, departure: Departure) {
  match departure {
    :print => tab.set_printing(true)
    :click_map => click_at(tab, Point(450, 300))
    :tap_map => tab.tap(css("#map"))
    :tap_sheet => tab.tap("Driver's sheet")
    :drag_by_mouse => tab.drag(css("#truck"), css("#map"))
    :drag_by_finger => {
      tab.finger_down(css("#truck"), 100.0, 50.0)
      tab.finger_move(css("#map"), 450.0, 284.0)
      tab.finger_up()
    }
  }
}

test "a number that's typed is kept, however its field is left" {
  (piece, field, saved) = each(
    (Point(80, 360), "Buffer in meters", `"buffer":70`),
    (Point(150, 200), "Hives ordered", `"order":70`),
    (Point(700, 500), "Pallets in the load", `"load":70`),
  )
  tab = open_small()
  click_at(tab, piece)
  tab.type(field, "70")
  departure = Departure.all[each(0..Departure.all.size)]
  leave_field(tab, departure)
  expect stored_text(tab).contains(saved)
  if departure is :drag_by_mouse | :drag_by_finger { expect tab.count(css(".drop")) == 1 }
}

// On the way to being blank, the name is each of its own beginnings.
fn erase_name(tab: BrowserTab) {
  tab.press_in("Name", "end")
  for _ in tab.value("Name").chars { tab.press("backspace") }

  expect tab.value("Name") == ""
}

test "while a piece's Name field is blank, the piece is shown and saved as it was" {
  // The N key selects these in turn.
  (presses, name) = each((1, "Front"), (4, "Apples"), (6, "West gate"), (7, "Cottage"))
  blank = each("", "  ", "\u{a0}\u{3000}")
  tab = open_small()
  for _ in 0..presses { tab.press("n") }

  (shown, saved) = (tab.texts(css("#map text, .order")), stored_plan(tab))
  tab.type("Name", "Envy")
  tab.type("Name", blank)
  expect tab.value("Name") == blank
  expect tab.texts(css("#map text, .order")) == shown and stored_plan(tab) == saved
  tab.press(each("tab", "enter"))
  expect tab.value("Name") == name and tab.is_disabled("Undo")
}

test "a name that's left blank is as it was, however its field is left" {
  tab = open_small()
  click_at(tab, Point(150, 200))
  erase_name(tab)
  departure = Departure.all[each(0..Departure.all.size)]
  leave_field(tab, departure)
  tab.set_printing(false)
  expect tab.texts(css(".plaque-name")) == ["Apples", "Pears"]
  if departure is :drag_by_mouse | :drag_by_finger { tab.click("Undo") }
  expect tab.is_disabled("Undo")
}

test "a name that's blank when its field is taken away is as it was" {
  tab = open_small()
  tab.click(css(".order", showing: "Apples"))
  erase_name(tab)
  match each(0..3) {
    0 => tab.press("escape")
    1 => tab.reload()
    else => test_tabs.open_tab("/").type("Foraging range", "100")
  }

  expect not tab.is_visible("Name") and tab.is_disabled("Undo")
  tab.click(css(".order", showing: "Apples"))
  expect tab.value("Name") == "Apples"
}

test "a name that's left blank doesn't take back an earlier renaming, or the step to redo it" {
  tab = open_small()
  tab.press("n")
  tab.type("Name", "Lane")
  tab.press(each("enter", "tab", "escape"))
  if not tab.is_visible("Name") { tab.press("n") }
  erase_name(tab)
  tab.press("tab")
  expect tab.value("Name") == "Lane"
  tab.click("Undo")
  tab.press("n")
  erase_name(tab)
  tab.press("tab")
  expect tab.value("Name") == "Front" and tab.is_disabled("Undo")
  tab.click("Redo")
  expect tab.texts(css(".track-name")) == ["Lane", "Middle", "Back"]
}

test "a name that's deleted a letter at a time comes back whole, and a new one is one step to undo" {
  tab = test_tabs.open_tab("/")
  (gala, fuji) = (Point(100, 120), Point(450, 100))
  click_at(tab, gala)
  erase_name(tab)
  for _ in 0..2 { tab.press("space") }

  click_at(tab, fuji)
  expect tab.texts(css(".plaque-name"))[..2] == ["Gala", "Fuji"] and tab.is_disabled("Undo")
  tab.reload()
  click_at(tab, gala)
  expect tab.value("Name") == "Gala"
  erase_name(tab)
  tab.type("Name", "Envy")
  click_at(tab, fuji)
  expect tab.texts(css(".plaque-name"))[..2] == ["Envy", "Fuji"]
  tab.click("Undo")
  expect tab.texts(css(".plaque-name"))[..2] == ["Gala", "Fuji"] and tab.is_disabled("Undo")
}
