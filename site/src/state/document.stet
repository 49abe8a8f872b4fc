// The browser's two plans, and their history. Every change to either goes through here.
//
// - `change` edits the open plan, and `adjust` does so a little at a time.
// - `open` puts another plan in its place.
// - `step_back` and `step_forward` are Undo and Redo.
import page
import storage
import extra/undo
import widgets/toasts
import ../rules/orchard { Orchard }
import ../rules/plan { Plan, Refusal }
import ../rules/sample
import ../rules/saved { SavedPlan }
import ../rules/words

live slot = storage.slot(
  "plan",
  SavedPlan(sample.sample_plan()),
  from_text: saved.parse,
  on.outside_change: read_again(),
)

const last_key = "last-plan"

live last_slot = storage.slot(
  last_key,
  SavedPlan(sample.sample_plan()),
  from_text: saved.parse,
  on.outside_change: read_last_again(),
)

pub var current = restored(@slot.value)

// The plan that was last replaced.
var set_aside = @last_slot.found
pub live has_last_plan = @set_aside is not none

// A step to undo has both plans, since a change of plan lets go of the one that was set aside.
data Plans { current: Plan, set_aside: SavedPlan? }

var history = undo.History<Plans>.new(max_steps: 200)

// The plan from before a slider or a text field began its change, all of which is one step to undo.
// The step isn't recorded until it's over, since it may end where it began.
var before_adjusting: Plan? = none
live is_adjusted = @before_adjusting is some(before) and before != @current

// How many times the plan has been swapped for another, as by Undo.
pub var jumps = 0

pub live can_undo = @is_adjusted or @history.can_undo()
pub live can_redo = not @is_adjusted and @history.can_redo()

task explain_at_start { explain_stored_plan() }

fn explain_stored_plan() {
  report_pallets_on_tracks(@slot.value)
  if @slot.is_unreadable {
    toasts.show("Your saved plan couldn't be read, so this is the sample orchard.", duration: 0s)
  }
}

pub fn report_pallets_on_tracks(opened: SavedPlan) {
  pallets = opened.pallets_on_tracks()
  if pallets > 0 {
    news = "{words.pallets(pallets)} would have blocked a track, and went back on the truck."
    toasts.show(news, duration: 0s)
  }
}

// Makes a change as one step. If the plan refuses it, this says why and returns false.
pub fn change(make_change: fn(edit Plan) fails Refusal) -> ignorable Bool {
  var next = @current
  make_change(edit next) catch refusal {
    toasts.show(words.reason(refusal))
    return false
  }

  if next.orchard != @current.orchard and next.aboard > @current.aboard {
    toasts.show(
      "That sent {words.pallets(next.aboard - @current.aboard)} back to the truck. You can undo it."
    )
  }

  finish_adjusting()
  if next != @current {
    record_step(@current)
    write_current(next)
  }

  true
}

pub fn change_orchard(make_change: fn(edit Orchard)) {
  change(it => it.change_orchard(make_change))
}

// Makes one of a run of small changes, which lasts until `finish_adjusting`.
pub fn adjust(make_change: fn(edit Plan)) {
  if @before_adjusting is none { @before_adjusting = @current }
  make_change(edit @current)
  save()
}

pub fn finish_adjusting() {
  if @before_adjusting.take() is some(before) and before != @current { record_step(before) }
}

fn record_step(before: Plan) {
  @history.record(Plans { current: before, set_aside: @set_aside })
}

// Opens another plan as one step, and sets this one aside if she has worked on it. Returns false,
// and does nothing, if that plan is already open.
pub fn open(next: Plan) -> Bool {
  if next == @current { return false }
  finish_adjusting()
  record_step(@current)
  if has_work(@current) { write_set_aside(SavedPlan(@current)) }
  write_current(next)
  note_jump()
  true
}

fn has_work(open_plan: Plan) -> Bool {
  open_plan.orchard != Orchard {} and open_plan != sample.sample_plan()
}

pub fn last_plan() -> Plan? { restored(try @set_aside) }

pub fn step_back() { retrace(plans => @history.undo(edit plans)) }
pub fn step_forward() { retrace(plans => @history.redo(edit plans)) }

// `take_step` returns false if the history has no step that way.
fn retrace(take_step: fn(edit Plans) -> Bool) {
  finish_adjusting()
  var plans = Plans { current: @current, set_aside: @set_aside }
  if take_step(edit plans) {
    write_set_aside(plans.set_aside)
    write_current(plans.current)
  }

  note_jump()
}

// These two each write a var and its slot, and leave the history to their callers.
fn write_current(take next: Plan) {
  @current = next
  save()
}

fn write_set_aside(last: SavedPlan?) {
  if last == @set_aside { return }
  @set_aside = last
  match last {
    some(kept) => @last_slot.set(kept)
    none => _ = page.Storage.set(:local, last_key, none)
  }
}

fn note_jump() { @jumps += 1 }

fn save() { @slot.set(SavedPlan(@current)) }

fn restored(stored: SavedPlan) -> Plan {
  stored.restore() catch _ { panic("a slot only holds a plan that can be restored") }
}

// Another tab has saved. The history goes, or Undo would erase that tab's work.
fn read_again() {
  note_jump()
  @before_adjusting = none
  @history.clear()
  @current = restored(@slot.value)
  explain_stored_plan()
}

// The slot also reports it when `write_set_aside` has emptied it, which is no other tab's work.
fn read_last_again() {
  if @last_slot.found == @set_aside { return }
  @set_aside = @last_slot.found
  @history.clear()
}
