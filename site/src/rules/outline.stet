// A block's outline, which is given as its corners in order.
import ./geometry { Point, Segment }

pub fn rectangle(a: Point, b: Point) -> List<Point> { [a, Point(b.x, a.y), b, Point(a.x, b.y)] }

pub fn sides(corners: [Point]) -> List<Segment> {
  List.filled_by(corners.size, i => Segment(corners[i], corners[(i + 1) % corners.size]))
}

// A point is inside if a ray that runs east from it crosses an odd number of sides.
pub fn contains(corners: [Point], point: Point) -> Bool {
  var is_inside = false
  for i, from in corners {
    to = corners[(i + 1) % corners.size]
    if (from.y > point.y) == (to.y > point.y) { continue }
    southward = if from.y < to.y { Segment(from, to) } else { Segment(to, from) }
    if southward.rightward(point) > 0 { is_inside = not is_inside }
  }

  is_inside
}

// It's 0 for a point that's inside.
pub fn squared_distance(corners: [Point], point: Point) -> Int {
  if contains(corners, point) { return 0 }
  sides(corners).map(side => side.squared_distance(point)).min() else Int.max_value()
}

// The average of some points, if there are any.
pub fn middle(points: [Point]) -> Point? {
  if points.is_empty() { return none }
  count = F64(points.size)
  Point.closest_to(
    F64(points.sum(it => Int(it.x))) / count,
    F64(points.sum(it => Int(it.y))) / count,
  )
}
