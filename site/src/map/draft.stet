// The shape that's being drawn, and where the next click would land.
import ../rules/sketch
import ../state/document
import ../state/hand
import ../state/tools
import ./paths

pub view Draft() {
  if hand.grip is not none { return }

  orchard = document.current.orchard

  if tools.tool.shape is some(shape) {
    points = if hand.pointer is some(at) {
      tools.draft + [shape.snap(orchard, at)]
    } else {
      tools.draft
    }
    <path
      class.area={shape == :block}
      d={if shape == :block { paths.ring(points) } else { paths.line(points) }}
    />
    for i, point in points key i { <circle cx={point.x} cy={point.y} r="4"/> }
  } else if tools.tool == :gate and hand.pointer is some(at) {
    <circle transform={paths.move_to(sketch.snap_to_tracks(orchard, at))} r="7"/>
  }
}

// Stands in for the mouse's cursor while the keys move the pointer.
pub view Crosshair() {
  if hand.is_steered and hand.pointer is some(at) {
    <g class="crosshair" transform={paths.move_to(at)}><path d="M-13 0H13M0 -13V13"/></g>
  }
}
