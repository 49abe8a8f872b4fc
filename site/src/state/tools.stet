// The tool in hand, what it has drawn so far, and the piece that's selected.
import widgets/toasts
import ../rules/geometry { Meters, Point }
import ../rules/grips { Grip }
import ../rules/orchard { Orchard }
import ../rules/pieces { Feature, Piece }
import ../rules/sketch { Shape }
import ./document

pub table Tool | label: Str     | shape: Shape? {
  select       | "Select"       | none
  pallet       | "Pallet"       | none
  block        | "Block"        | some(:block)
  gravel       | "Gravel track" | some(:track(:gravel))
  dirt         | "Dirt track"   | some(:track(:dirt))
  gate         | "Gate"         | none
  house        | "House"        | none
}

pub var tool = Tool.select
pub var selection: Piece? = none
pub var draft: List<Point> = []

// All that a press can change before it's let go.
pub type Setup { tool: Tool, selection: Piece?, draft: List<Point> }
pub live setup = Setup { tool: @tool, selection: @selection, draft: @draft }

pub live can_finish = @tool.shape is some(shape) and @draft.size >= shape.least_points()

// A selection means nothing in another version of the plan.
task forget_selection {
  restart on document.jumps

  deselect()
}

pub fn deselect() { @selection = none }

pub fn choose(chosen: Tool) { (@tool, @selection, @draft) = (chosen, none, []) }

pub fn go_back_to(earlier: Setup) {
  (@tool, @selection, @draft) = (earlier.tool, earlier.selection, earlier.draft)
}

pub fn select(piece: Piece?) {
  choose(:select)
  @selection = piece
}

pub fn click(at: Point) {
  match @tool {
    :pallet => document.change(it => _ = Grip.from_truck.let_go(edit it, at))
    :gate => add(it => sketch.add_gate(edit it, at))
    :house => add(it => sketch.add_house(edit it, at))
    :select | :block | :gravel | :dirt => {}
  }
}

// Pressing the last point again finishes a shape, and so does pressing a block's first.
pub fn ends_draft(pointer: Point, reach: Meters) -> Bool {
  shape = @tool.shape else return false
  point = shape.snap(document.current.orchard, pointer)
  repeats_last = @draft.last() is some(last) and last.is_within(reach, point)
  closes_block = shape == :block and @draft.first() is some(first) and first.is_within(reach, point)
  repeats_last or closes_block
}

pub fn extend_draft(shape: Shape, pointer: Point, reach: Meters) {
  if ends_draft(pointer, reach) { return finish_draft() }
  @draft.push(shape.snap(document.current.orchard, pointer))
}

pub fn finish_draft() {
  if @can_finish and @tool.shape is some(shape) {
    points = copy @draft
    add(it => sketch.add_shape(edit it, shape, points))
  }
}

fn add(add_feature: fn(edit Orchard) -> Feature?) {
  var added: Feature? = none
  document.change_orchard(it => added = add_feature(edit it))
  match added {
    some(feature) => select(:feature(feature))
    none => toasts.show("That's too small to add. Keep drawing, or cancel it.")
  }
}

pub fn remove_selection() { remove(@selection else return) }

pub fn remove(piece: Piece) {
  deselect()
  document.change(it => pieces.remove(edit it, piece))
}

pub fn take_back_point() { _ = @draft.pop() }

pub fn select_next() {
  all = pieces.all(document.current)
  position = all.find_where(piece => piece == @selection) else -1
  select(all.get(position + 1) else all.first())
}

// Ends a drag, and selects what it made or changed.
pub fn let_go(grip: Grip, pointer: Point) {
  var changed: Piece? = none
  document.change(it => changed = grip.let_go(edit it, pointer))
  if changed is not none { select(changed) }
}
