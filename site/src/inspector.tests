import test_tabs { css }
import ./steps { balance, click_at, has_drop, open_small }

with test_tabs

const drops = [Point(150, 284), Point(450, 284), Point(700, 284)]

test "marking the dirt track as gravel frees what was stranded" {
  tab = open_small(drops)
  tab.click("Rain at pickup")
  expect tab.texts(css(".track-name")) == ["Front", "Middle · closed", "Back · cut off"]
  click_at(tab, Point(380, 300))
  tab.click("Gravel")
  expect tab.texts(css("#stranded")) == ["Nothing would be stranded."]
}

test "deleting a track sends back its pallets and those beyond it, and says so" {
  tab = open_small(drops)
  click_at(tab, Point(380, 300))
  tab.click("Delete")
  expect balance(tab) == "1 placed + 5 aboard = 6" and has_drop(tab, drops[0])
  expect tab.has_text(css(".toast"), "That sent 2 pallets back to the truck.")
  expect tab.texts(css(".track-name")) == ["Front", "Back · no gate"]
  steps.drag(tab, drops[0], drops[2])
  expect tab.has_text(css(".toast"), "That track doesn't connect to a gate.")
  tab.click("Undo")
  expect drops.all(at => has_drop(tab, at))
}

test "a wider buffer sends back the pallet that it takes in" {
  tab = open_small(drops)
  click_at(tab, Point(80, 360))

  // The first drop is 103.3 m from the house.
  for (buffer, is_kept) in [("103", true), ("104", false)] {
    tab.type("Buffer in meters", buffer)
    tab.press("enter")
    expect has_drop(tab, drops[0]) == is_kept
  }
}

test "an order that's left half entered goes to the block that it was typed for" {
  tab = open_small(drops)
  tab.click(css(".order", showing: "Apples"))
  tab.type("Name", "Quinces")
  tab.type("Hives ordered", "30")
  click_at(tab, Point(450, 200))
  expect tab.value("Name") == "Pears" and tab.value("Hives ordered") == "4"
  expect tab.texts(css(".order .name")) == ["Quinces", "Pears"]
  expect tab.texts(css(".order .hives")) == ["4 of 30 hives", "4 of 4 hives"]
}

test "Undo lets go of the selection, which might now be another block" {
  tab = open_small()
  tab.click(css(".order", showing: "Apples"))
  tab.click("Delete")
  tab.click(css(".order", showing: "Pears"))
  tab.click("Undo")
  expect not tab.is_visible("Delete")
}

test "an order that's being typed is kept when a finger taps the map" {
  tab = open_small()
  tab.click(css(".order", showing: "Apples"))
  tab.type("Hives ordered", "30")
  tab.finger_down(css("#map"), 700.0, 500.0)
  tab.finger_up()
  expect tab.texts(css(".order .hives")) == ["0 of 30 hives", "0 of 4 hives"]
}

test "a drop can be dragged straight after typing a number" {
  tab = open_small(drops)
  tab.type("Pallets in the load", "9")
  steps.drag(tab, drops[0], Point(250, 284))
  expect has_drop(tab, Point(250, 284)) and balance(tab) == "3 placed + 6 aboard = 9"
}

type Departure = print | click_map | tap_map | tap_sheet | drag_by_mouse | drag_by_finger

test "a number that's typed is kept, however its field is left" {
  (piece, field, saved) = each(
    (Point(80, 360), "Buffer in meters", `"buffer":70`),
    (Point(150, 200), "Hives ordered", `"order":70`),
    (Point(700, 500), "Pallets in the load", `"load":70`),
  )
  tab = open_small()
  click_at(tab, piece)
  tab.type(field, "70")
  departure = Departure.all[each(0..Departure.all.size)]
  match departure {
    :print => tab.set_printing(true)
    :click_map => click_at(tab, Point(450, 300))
    :tap_map => tab.tap(css("#map"))
    :tap_sheet => tab.tap("Driver's sheet")
    :drag_by_mouse => tab.drag(css("#truck"), css("#map"))
    :drag_by_finger => {
      tab.finger_down(css("#truck"), 100.0, 50.0)
      tab.finger_move(css("#map"), 450.0, 284.0)
      tab.finger_up()
    }
  }

  expect (tab.stored(:local, "plan") else "").contains(saved)
  if departure is :drag_by_mouse | :drag_by_finger { expect tab.count(css(".drop")) == 1 }
}
