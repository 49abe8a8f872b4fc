// What can be dragged, and what letting go of it does. A drag's preview and its outcome both come
// from `let_go`, so they can't disagree.
import ./geometry { Point }
import ./pieces { Piece }
import ./plan { Plan, has_same_settings }
import ./reshape { Handle }
import ./sketch { Shape }
import ./verge

pub type Grip = from_truck | drop(Point) | pen(shape: Shape, start: Point) | handle(Handle)

// Where the thing lands if it's let go at `pointer`.
pub fn Grip.landing(self, plan: Plan, pointer: Point) -> Point {
  match self {
    :from_truck => verge.landing(plan.orchard, plan.drops.keys(), pointer)
    :drop(from) => verge.landing(plan.orchard, plan.drops.keys().filter(at => at != from), pointer)
    :pen(shape, _) => shape.snap(plan.orchard, pointer)
    :handle(handle) => handle.landing(plan.orchard, pointer)
  }
}

// Returns the piece that was made or changed, if any was.
pub fn Grip.let_go(self, edit plan: Plan, pointer: Point) -> Piece? {
  claim has_same_settings(plan, old plan)
  claim if fails { identical(plan, old plan) }

  to = @landing(plan, pointer)
  match self {
    :from_truck => {
      plan.set_down(to)
      :drop(to)
    }
    :drop(from) => {
      plan.move_drop(from, to)
      :drop(to)
    }
    :pen(shape, start) => {
      var orchard = plan.orchard
      feature = try sketch.add_shape(edit orchard, shape, shape.between(start, to))
      plan.redraw(orchard)
      :feature(feature)
    }
    :handle(handle) => {
      plan.change_orchard(orchard => handle.move(edit orchard, to))
      :feature(handle.feature)
    }
  }
}
