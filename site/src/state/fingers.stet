// The fingers on the screen. One is for the tool in hand, and two on the map are for zooming it.
import browser
import page
import ./hand
import ./tools

// `is_in_frame` says that the map's frame, which does the zooming, has heard of this finger.
data Finger { x: F64, y: F64, has_reached_map: Bool, is_in_frame: Bool = false }

var down = Map<Int, Finger>()

// How the tools were before the first finger landed.
var setup_before = tools.setup

// The finger that will finish the half-drawn shape when it lifts.
var finishing: Int? = none

// Where a finger differs from a mouse. Returns true for a press that the tool mustn't act on.
pub fn holds_back(event: PointerEvent) -> Bool {
  // A finger's press comes before a field's change, so selecting something now would lose the
  // entry. The first tap just leaves the field.
  if (event.touch or event.pen) and page.exists("#inspector input:focus:not([type=checkbox])") {
    return true
  }

  // A finger may be the start of a pinch, so it changes nothing in the plan until it lifts.
  is_finishing = event.touch and hand.would_finish_shape(event)
  @finishing = if is_finishing { event.id } else { none }
  if is_finishing { event.stop_propagation() }
  is_finishing
}

pub fn lift_from_map(event: PointerEvent) {
  if @finishing.take() == event.id { tools.finish_draft() }
}

// These listeners capture, so that they hear of a finger before the tool does.
pub fn watch(board: HTMLElement) {
  frame = board.query_selector(".zoomable-frame") else panic("the board has the map's frame")
  browser.document.on_pointerdown(event => note_landing(event, board, frame), capture: true)
  browser.document.on_pointermove(event => note_move(event), capture: true)
  browser.document.on_pointerup(event => _ = @down.swap_remove(event.pointer_id), capture: true)
  browser.document.on_pointercancel(event => _ = @down.swap_remove(event.pointer_id), capture: true)
  frame.on_pointerdown(event => {
    if edit @down.get(event.pointer_id) is some(finger) { finger.is_in_frame = true }
  })
}

fn note_landing(event: browser.PointerEvent, board: HTMLElement, frame: Element) {
  if event.pointer_type != "touch" or not event.is_trusted { return }

  // No other finger is down, even if its lifting went unheard.
  if event.is_primary { @down.clear() }
  is_on_map = board.contains(event.target?.as<Node>())
  is_first = not @down.any((_, finger) => finger.has_reached_map)
  @down[event.pointer_id] = Finger {
    x: event.client_x,
    y: event.client_y,
    has_reached_map: is_on_map,
  }

  if is_first {
    @setup_before = tools.setup
  } else if is_on_map {
    event.stop_propagation()
    abandon_press()
    hand_over(frame)
  }
}

// Gives up all that the first finger began, or would have done once it lifted.
fn abandon_press() {
  @finishing = none
  hand.cancel()
  tools.go_back_to(@setup_before)
}

// A finger can come from the truck.
fn note_move(event: browser.PointerEvent) {
  if edit @down.get(event.pointer_id) is some(finger) {
    (finger.x, finger.y) = (event.client_x, event.client_y)
    if hand.is_over("#board", finger.x, finger.y) { finger.has_reached_map = true }
  }
}

// The frame never hears a press that a tool takes, so it's told of each as if it had just landed.
// Stet counts any sent event as navigation, since a click could follow a link. These can't.
action hand_over(frame: Element) {
  queue if running

  for id, finger in copy @down {
    if not finger.has_reached_map or finger.is_in_frame { continue }
    frame.set_pointer_capture(id)
    _ = await frame.dispatch_event(
      browser.PointerEvent(
        "pointerdown",
        pointer_id: id,
        pointer_type: "touch",
        client_x: finger.x,
        client_y: finger.y,
        buttons: 1,
        bubbles: true,
      )
    )
  }
}
