// What can be dragged, and what letting go of it does. A drag's preview and its outcome both come
// from `let_go`, so they can't disagree.
import ./geometry { Point }
import ./pieces { Piece }
import ./plan { Plan }
import ./verge

pub type Grip = from_truck | drop(Point)

// Where the thing lands if it's let go at `pointer`.
pub fn Grip.landing(self, plan: Plan, pointer: Point) -> Point {
  match self {
    :from_truck => verge.landing(plan.orchard, plan.drops.keys(), pointer)
    :drop(from) => verge.landing(plan.orchard, plan.drops.keys().filter(at => at != from), pointer)
  }
}

// Returns the piece that was made or changed.
pub fn Grip.let_go(self, edit plan: Plan, pointer: Point) -> Piece {
  to = @landing(plan, pointer)
  match self {
    :from_truck => plan.set_down(to)
    :drop(from) => plan.move_drop(from, to)
  }

  :drop(to)
}
