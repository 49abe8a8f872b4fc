// The keyboard shortcuts, and the dialog that lists them.
import widgets/dialog
import widgets/shortcuts { Command }
import ./state/document
import ./state/hand
import ./state/screens
import ./state/tools { Tool }
import ./state/weather

type Action =
  | choose(Tool)
  | select_next
  | nudge(east: F64, south: F64)
  | hold
  | click
  | remove
  | take_back
  | cancel
  | toggle_rain
  | undo
  | redo
  | help

const step = 10.0

// A nudge takes Alt, since a zoomed map keeps the arrows for panning, even with Shift.
const map_commands: List<Command<Action>> = [
  Command { id: :choose(:select), label: "Select", keys: "v" },
  Command { id: :choose(:pallet), label: "Set pallets down", keys: "p" },
  Command { id: :choose(:block), label: "Draw a block", keys: "b" },
  Command { id: :choose(:gravel), label: "Draw a gravel track", keys: "g" },
  Command { id: :choose(:dirt), label: "Draw a dirt track", keys: "d" },
  Command { id: :choose(:gate), label: "Add a gate", keys: "a" },
  Command { id: :choose(:house), label: "Add a house", keys: "h" },
  Command { id: :toggle_rain, label: "Switch the rain", keys: "r" },
  Command { id: :select_next, label: "Select the next thing", keys: "n" },
  Command { id: :nudge(-step, 0.0), label: "Move the pointer or drop west", keys: "alt+left" },
  Command { id: :nudge(step, 0.0), label: "Move the pointer or drop east", keys: "alt+right" },
  Command { id: :nudge(0.0, -step), label: "Move the pointer or drop north", keys: "alt+up" },
  Command { id: :nudge(0.0, step), label: "Move the pointer or drop south", keys: "alt+down" },
  Command { id: :hold, label: "Hold the drop, or the next handle", keys: "m" },
  Command { id: :click, label: "Click at the pointer, or let go", keys: "alt+enter" },
  Command { id: :remove, label: "Remove the selection", keys: "delete" },
  Command { id: :take_back, label: "Remove it, or the last point", keys: "backspace" },
  Command { id: :cancel, label: "Cancel", keys: "escape" },
]

const page_commands: List<Command<Action>> = [
  Command { id: :undo, label: "Undo", keys: "mod+z" },
  Command { id: :redo, label: "Redo", keys: "mod+shift+z" },
  Command { id: :help, label: "Show this list", keys: "?" },
]

const all_commands = map_commands + page_commands

var listener = shortcuts.Listener()
var shows_help = false

pub fn show_help() { @shows_help = true }

pub fn press(event: KeyEvent) {
  commands = if screens.current == :map { all_commands } else { page_commands }
  if @listener.press(event, commands) is some(chosen) { run(chosen) }
}

fn run(chosen: Action) {
  // The rain can be switched during a drag, but any other command ends it, unless it's part of a
  // drag by the keys.
  is_steering = chosen is :nudge(_, _) | :hold | :click and not hand.drag.is_pressed
  if chosen != :toggle_rain and not is_steering { hand.cancel() }
  match chosen {
    :choose(tool) => tools.choose(tool)
    :select_next => tools.select_next()
    :nudge(east, south) => if hand.grip is none and tools.selection is some(:drop(at)) {
      tools.let_go(:drop(at), at.shifted(east, south))
    } else {
      hand.steer(east, south)
    }
    :hold => hand.hold_next()
    :click => hand.click_or_let_go()
    :remove | :take_back => if tools.draft.is_empty() {
      tools.remove_selection()
    } else {
      tools.take_back_point()
    }
    :cancel => tools.choose(if tools.draft.is_empty() { :select } else { tools.tool })
    :toggle_rain => weather.toggle()
    :undo => if tools.draft.is_empty() { document.step_back() } else { tools.take_back_point() }
    :redo => document.step_forward()
    :help => show_help()
  }
}

pub view Help() {
  if @shows_help {
    <dialog.Dialog class="help" aria-label="Keyboard shortcuts" on.close={@shows_help = false}>
      <h2>"Keyboard shortcuts"</h2>
      <shortcuts.Sheet commands={all_commands}/>
      <footer><button on.click={@shows_help = false}>"Close"</button></footer>
    </dialog.Dialog>
  }
}
