// The things on the map that can be picked out.
import ./geometry { Meters, Point }
import ./plan { Plan }

pub type Piece = | drop(Point)

// What's at a point, give or take `reach`.
pub fn piece_at(plan: Plan, point: Point, reach: Meters) -> Piece? {
  drop = try plan.drops.keys().min_by(at => at.squared_distance(point))
  if drop.is_within(reach, point) { :drop(drop) } else { none }
}

pub fn remove(edit plan: Plan, piece: Piece) {
  match piece {
    :drop(at) => plan.pick_up(at)
  }
}
