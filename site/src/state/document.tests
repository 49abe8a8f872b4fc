import test_tabs { css, open_tab }
import ../steps { balance, open_small, stored_text }
import ../rules/geometry { Point }

with test_tabs

const unreadable = "Your saved plan couldn't be read, so this is the sample orchard."

test "typing a name is one step to undo" {
  tab = open_tab("/")
  tab.type("Orchard's name", "Quince Hill")
  tab.click("Undo")
  expect tab.value("Orchard's name") == "Larkspur Bench" and tab.is_disabled("Undo")
  tab.click("Redo")
  expect tab.value("Orchard's name") == "Quince Hill" and tab.is_disabled("Redo")
}

test "a change outlasts a reload, and so does undoing one" {
  tab = open_small([Point(150, 284)])
  tab.type("Foraging range", "100")
  tab.type("Pallets in the load", "9")
  tab.press("enter")
  tab.click("Undo")
  tab.reload()
  expect balance(tab) == "1 placed + 5 aboard = 6" and tab.value("Foraging range") == "100"
}

test "a change in another tab shows here, and Undo can't erase it" {
  (first, second) = (open_tab("/"), open_tab("/"))
  first.type("Foraging range", "100")
  second.type("Orchard's name", "Quince Hill")
  expect first.value("Orchard's name") == "Quince Hill" and first.is_disabled("Undo")
  expect first.value("Foraging range") == "100"
}

test "a stored plan that breaks a rule gives way to the sample, but isn't destroyed" {
  tab = open_small([Point(150, 284)])
  overloaded = stored_text(tab).replace(`"pallets":1`, `"pallets":7`)
  tab.store(:local, "plan", overloaded)
  tab.reload()
  expect tab.value("Orchard's name") == "Larkspur Bench"
  expect tab.is_visible(unreadable)
  tab.type("Foraging range", "100")
  expect tab.stored(:local, "plan.unread") == overloaded
}

test "planning goes on when the browser can't save" {
  tab = open_tab("/")
  tab.set_storage_full(true)
  tab.type("Pallets in the load", "30")
  tab.press("enter")
  expect balance(tab) == "17 placed + 13 aboard = 30"
}

test "a change that's redone outlasts a reload" {
  tab = open_small()
  tab.type("Hives per pallet", "6")
  tab.press("enter")
  for button in ["Undo", "Redo"] { tab.click(button) }

  tab.reload()
  expect tab.value("Hives per pallet") == "6"
}

test "whatever is cut from a stored plan, the page says so just when it shows the sample instead" {
  tab = open_small([Point(150, 284)])
  whole = stored_text(tab)
  cut = each(0..16)
  from = whole.size * cut / 16
  to = from + cut % 4
  tab.store(:local, "plan", concat([whole.bytes[..from], whole.bytes[to..]]).utf8_lossy())
  if each(true, false) { tab.reload() }
  expect tab.is_visible(unreadable) == (tab.value("Orchard's name") == "Larkspur Bench")
}
