// The tool in hand, and the piece that's selected.
import ../rules/geometry { Point }
import ../rules/grips { Grip }
import ../rules/pieces { Piece }
import ./document

pub table Tool | label: Str | hint: Str {
  select       | "Select"   | "Drag a pallet from the truck to the roadside, or click anything on the map to change it."
  pallet       | "Pallet"   | "Click beside a track to set a pallet down, or on a drop to add to it."
}

pub var tool = Tool.select
pub var selection: Piece? = none

// A selection means nothing in another version of the plan.
task forget_selection {
  restart on document.jumps

  @selection = none
}

pub fn choose(chosen: Tool) {
  @tool = chosen
  @selection = none
}

pub fn select(piece: Piece?) {
  choose(:select)
  @selection = piece
}

pub fn click(at: Point) {
  if @tool == :pallet {
    document.change(it => _ = Grip.from_truck.let_go(edit it, at))
  }
}

pub fn remove_selection() {
  piece = @selection.take() else return
  document.change(it => pieces.remove(edit it, piece))
}
