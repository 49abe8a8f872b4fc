// Starting another plan, and moving plans in and out of files.
import browser
import json
import widgets/toasts
import ../rules/orchard { Orchard }
import ../rules/plan { Plan }
import ../rules/sample
import ../rules/saved { SavedPlan }
import ./document
import ./tools

pub live can_reopen = document.set_aside is not none

pub fn reopen_last() {
  last = (document.set_aside else return).restore() catch _ {
    panic("the slot only holds a plan that can be restored")
  }

  replace_plan(last, "Reopened it.")
}

pub fn start_empty() {
  var emptied = copy document.current
  emptied.redraw(Orchard {})
  emptied.pallets_per_trip = none
  replace_plan(emptied, "Started an empty map.")
}

pub fn start_sample() {
  replace_plan(sample.sample_plan(), "Opened the sample orchard.")
}

pub fn download() {
  Files.download(File([json.encode(SavedPlan(document.current))], "hive-drops.json"))
}

pub action open(file: File) {
  queue if running

  text = await Files.read_text(file) else ""
  saved = json.try_decode<SavedPlan>(text) else return toasts.show("That file isn't a saved plan.")
  opened = saved.restore() catch _ {
    return toasts.show("That plan has a drop that isn't allowed, so it wasn't opened.")
  }

  replace_plan(opened, "Opened {Files.name(file)}.")
  document.report_pallets_on_tracks(saved)
}

fn replace_plan(next: Plan, news: Str) {
  if next == document.current { return toasts.show("That plan is already open.") }
  if has_work(document.current) {
    document.set_aside_for(next)
  } else {
    document.replace_with(next)
  }

  tools.choose(tools.tool)
  toasts.show("{news} Undo brings back your last plan.")
}

fn has_work(open_plan: Plan) -> Bool {
  open_plan.orchard != Orchard {} and open_plan != sample.sample_plan()
}
