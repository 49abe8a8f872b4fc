// Whatever she does, Undo and Redo only ever take the browser back to what it once held.
import json
import random
import test_tabs { BrowserTab, open_tab }
import ../rules/saved { SavedPlan }
import ../steps { choose, open_small, small_plan, stored_plan }

with test_tabs

type Deed = rename | reopen | sample | empty | file | undo | redo | reload

// A plan is most easily lost by going back and forth, so those come up more often.
const deeds: List<Deed> = Deed.all + [:rename, :reopen, :undo, :undo, :redo]

data Kept { open: Text?, last: Text? }

fn kept(tab: BrowserTab) -> Kept {
  Kept { open: stored_plan(tab), last: tab.stored(:local, "last-plan") }
}

fn carry_out(tab: BrowserTab, deed: Deed, name: Str) {
  match deed {
    :rename => {
      tab.type("Orchard's name", name)
      tab.press("enter")
    }
    :reopen => if kept(tab).last is not none { choose(tab, "Reopen the last plan") }
    :sample => choose(tab, "Open the sample orchard")
    :empty => choose(tab, "Start an empty map")
    :file => {
      text = json.encode(SavedPlan(small_plan([]))).replace("Small Farm", name)
      tab.add_file("{name}.json", "application/json", text.bytes)
      choose(tab, "Open a file…")
      tab.type(test_tabs.css("input[type=file]"), "{name}.json")
    }
    :undo => if tab.is_enabled("Undo") { tab.click("Undo") }
    :redo => if tab.is_enabled("Redo") { tab.click("Redo") }
    :reload => tab.reload()
  }
}

test "Undo puts both plans back as they were before any step, and Redo as they were after" {
  set_time_limit(120s)
  var dice = random.new(u32(each(0..12))), past = List<Kept>(), future = List<Kept>()
  tab = open_small()
  for i in 0..24 {
    (deed, before) = (deeds[dice.below(deeds.size)], kept(tab))
    carry_out(tab, deed, "Farm {i}")
    match deed {
      :undo => if past.pop() is some(earlier) {
        expect kept(tab) == earlier
        future.push(before)
      }
      :redo => if future.pop() is some(later) {
        expect kept(tab) == later
        past.push(before)
      }
      :reload => {
        expect kept(tab) == before
        (past, future) = ([], [])
      }
      else => if kept(tab) != before {
        past.push(before)
        future.clear()
      }
    }

    expect tab.is_enabled("Undo") == not past.is_empty()
    expect tab.is_enabled("Redo") == not future.is_empty()
  }
}

test "Undo can't erase a plan that another tab has set aside" {
  tab = open_small()
  choose(tab, "Start an empty map")
  theirs = json.encode(SavedPlan(small_plan([]))).replace("Small Farm", "Their Farm")
  tab.store(:local, "last-plan", theirs)
  tab.press("ctrl+z")
  expect kept(tab).last == theirs
}
