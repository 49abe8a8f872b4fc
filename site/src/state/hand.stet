// The pointer, and what it's dragging. A drag leaves the plan alone until it's let go, so one
// that's interrupted has nothing to undo.
import page
import extra/sortable/dragging
import ../rules/geometry { Meters, Point, map_height, map_width }
import ../rules/grips { Grip }
import ../rules/pieces
import ../rules/plan { Plan }
import ../rules/reshape
import ./document
import ./tools
import ./typing

// A press can miss a piece by this many meters, or by this many pixels if that's more.
const least_reach = 14
const reach_in_pixels = 12.0

// It's none while the pointer is off the map.
pub var pointer: Point? = none
pub var grip: Grip? = none
pub var is_over_truck = false
var began_at_truck = false

// Whether the keys were the last to move the pointer.
pub var is_steered = false

pub live drag = dragging.drag<Grip>(
  on.lift: lift(value),
  on.follow: follow(),
  on.drop: let_go(),
  on.cancel: release(),
)

// The plan as it would be if the drag ended here.
pub live preview = preview_of(document.current, @grip, @pointer)

fn preview_of(plan: Plan, held: Grip?, at: Point?) -> Plan {
  var trial = plan
  _ = (held else return plan).let_go(edit trial, at else return plan) catch _ { return plan }
  trial
}

// What's held may not exist once something else has changed the plan. The truck always does, and
// pressing it can itself change the plan, by entering a number that was being typed.
task end_stale_drag {
  restart on document.current

  if not (@drag.is_pressed and @began_at_truck) { cancel() }
}

// The keys hold a part of what's selected.
task end_stale_hold {
  restart on tools.selection

  end_hold()
}

fn end_hold() {
  if not @drag.is_pressed { cancel() }
}

// Ends a hold by the keys, to make way for a press. Returns false if the press is to be ignored.
pub fn make_way_for(event: PointerEvent) -> Bool {
  if event.button != 0 or @drag.is_pressed { return false }
  end_hold()
  true
}

pub fn press_truck(event: PointerEvent) {
  if document.current.aboard == 0 or not make_way_for(event) { return }
  typing.finish()
  @began_at_truck = true
  @drag.begin(:from_truck, event.handle, on_handle: true)
}

// This comes after `make_way_for`. A press that isn't used here goes on to pan the map.
pub fn press_map(event: PointerEvent) {
  if tools.tool != :select { event.stop_propagation() }
  if press(locate(event.client_x, event.client_y)) is some(held) {
    event.stop_propagation()
    @began_at_truck = false
    @drag.begin(held, event.handle, on_handle: true)
  }
}

pub fn would_finish_shape(event: PointerEvent) -> Bool {
  tools.can_finish and tools.ends_draft(locate(event.client_x, event.client_y), reach())
}

// Does what a press does with the tool in hand, and returns what a drag from there would hold.
fn press(at: Point) -> Grip? {
  if tools.tool.shape is some(shape) {
    tools.extend_draft(shape, at, reach())
    return if tools.draft is [start] { :pen(shape, start) } else { none }
  }

  piece = pieces.piece_at(document.current, at, reach())
  drop: Grip? = if piece is some(:drop(place)) { :drop(place) } else { none }
  if tools.tool == :pallet { return drop }
  if tools.tool != :select { return none }

  // The selected feature's handles come before everything but a drop.
  if drop is not none or handle_at(at) is none { tools.select(piece) }
  drop else handle_at(at)
}

fn handle_at(at: Point) -> Grip? {
  some(:feature(feature)) = tools.selection else return none
  :handle(try reshape.handle_at(document.current.orchard, feature, at, reach()))
}

pub fn hover(event: PointerEvent) {
  if @grip is not none or event.touch { return }
  (@pointer, @is_steered) = (locate(event.client_x, event.client_y), false)
}

// A click's own position is cut to whole pixels, so it can differ from the one that was previewed.
pub fn click(x: F64, y: F64) {
  tools.click(if not @is_steered and @pointer is some(at) { at } else { locate(x, y) })
}

pub fn leave() {
  if @grip is none { @pointer = none }
}

pub fn steer(east: F64, south: F64) {
  from = @pointer else Point(map_width / 2, map_height / 2)
  (@pointer, @is_steered) = (from.shifted(east, south), true)
}

// Takes hold of the selected drop, or of the selected feature's next handle.
pub fn hold_next() {
  match tools.selection else return {
    :drop(at) => (@grip, @pointer) = (:drop(at), at)
    :feature(feature) => {
      places = reshape.handles(document.current.orchard, feature)
      index = if @grip is some(:handle(held)) { (held.index + 1) % places.size } else { 0 }
      @pointer = places.get(index) else return
      @grip = :handle(reshape.Handle { feature, index })
    }
  }

  @is_steered = true
}

pub fn click_or_let_go() {
  if @grip is not none { return let_go() }
  at = @pointer else return
  _ = press(at)
  tools.click(at)
}

pub fn cancel() {
  if not @drag.is_pressed and @grip is none { return }
  @drag.stop()
  release()
}

fn lift(held: Grip) {
  if held is :drop(at) { tools.select(:drop(at)) }
  (@grip, @is_steered) = (held, false)
  follow()
}

fn follow() {
  (x, y) = (@drag.pointer.x, @drag.pointer.y)
  @is_over_truck = is_over("#truck", x, y)
  @pointer = if is_over("#board", x, y) { locate(x, y) } else { none }
}

fn let_go() {
  (held, at, is_on_truck) = (@grip else return, @pointer, @is_over_truck)
  release()
  if at is some(point) {
    tools.let_go(held, point)
  } else if is_on_truck and held is :drop(from) {
    tools.remove(:drop(from))
  }
}

fn release() { (@grip, @pointer, @is_over_truck) = (none, none, false) }

// The point of the map that's closest to a place in the window.
fn locate(x: F64, y: F64) -> Point {
  box = map_box()
  Point.closest_to((x - box.x) * meters_per_pixel(), (y - box.y) * meters_per_pixel())
}

fn reach() -> Meters {
  (reach_in_pixels * meters_per_pixel()).to_int_clamped(least_reach, map_width)
}

fn meters_per_pixel() -> F64 { F64(map_width) / map_box().width }

fn map_box() -> page.Rect {
  page.rect("#map") else panic("the pointer is only followed while the map is drawn")
}

pub fn is_over(selector: Str, x: F64, y: F64) -> Bool {
  box = page.rect(selector) else return false
  box.x <= x <= box.x + box.width and box.y <= y <= box.y + box.height
}
