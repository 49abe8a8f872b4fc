import test_tabs { css, open_tab }

with test_tabs

test "typing a name is one step to undo" {
  tab = open_tab("/")
  tab.type("Orchard's name", "Quince Hill")
  tab.click("Undo")
  expect tab.value("Orchard's name") == "Larkspur Bench" and tab.is_disabled("Undo")
  tab.click("Redo")
  expect tab.value("Orchard's name") == "Quince Hill" and tab.is_disabled("Redo")
}
