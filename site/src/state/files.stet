// Starting another plan, and moving plans in and out of files.
import browser
import json
import widgets/toasts
import ../rules/orchard { Orchard }
import ../rules/plan { Plan }
import ../rules/sample
import ../rules/saved { SavedPlan }
import ./document
import ./tools

pub fn reopen_last() { switch_to(document.last_plan() else return, "Reopened it.") }

pub fn start_empty() {
  var emptied = copy document.current
  emptied.redraw(Orchard {})
  emptied.pallets_per_trip = none
  switch_to(emptied, "Started an empty map.")
}

pub fn start_sample() {
  switch_to(sample.sample_plan(), "Opened the sample orchard.")
}

pub fn download() {
  Files.download(File([json.encode(SavedPlan(document.current))], "hive-drops.json"))
}

pub action open(file: File) {
  queue if running

  text = await Files.read_text(file) else ""
  saved = json.try_decode<SavedPlan>(text) else return toasts.show("That file isn't a saved plan.")
  opened = saved.restore() catch _ {
    return toasts.show("That plan has a drop that isn't allowed, so it wasn't opened.")
  }

  switch_to(opened, "Opened {Files.name(file)}.")
  document.report_pallets_on_tracks(saved)
}

fn switch_to(next: Plan, news: Str) {
  if not document.open(next) { return toasts.show("That plan is already open.") }
  tools.choose(tools.tool)
  toasts.show("{news} Undo brings back your last plan.")
}
