const eastward = Segment(Point(100, 100), Point(200, 100))

expect Point.closest_to(-5.0, 900.0) == Point(0, 600)
expect eastward.point_at(0.25, right: 10.0) == Point(125, 110)
expect eastward.closest_to(Point(300, 0)) == Point(200, 100)
expect segments([Point(1, 1)]).is_empty()

test "a segment's reach includes its edge, and is round at the ends" {
  expect eastward.is_within(20, Point(150, 120))
  expect not eastward.is_within(20, Point(150, 121))
  expect eastward.is_within(20, Point(212, 116))
  expect not eastward.is_within(20, Point(215, 115))
  expect not eastward.is_within(20, Point(79, 100))
}

test "segments meet if they cross or nearly touch" {
  expect eastward.meets(Segment(Point(150, 0), Point(150, 300)), 5)
  expect eastward.meets(Segment(Point(150, 105), Point(150, 300)), 5)
  expect not eastward.meets(Segment(Point(150, 106), Point(150, 300)), 5)
  expect not eastward.meets(Segment(Point(210, 100), Point(300, 100)), 5)
}

test "meeting is mutual" (a: Segment, b: Segment, reach: Meters) {
  expect a.meets(b, reach) == b.meets(a, reach)
}

test "the exact test of reach agrees with walking along the segment" (line: Segment, point: Point) {
  steps = List.filled_by(1001, step => line.point_at(F64(step) / 1000.0))
  closest = steps.min_by(step => step.squared_distance(point)) else panic("there are steps")
  meters = closest.distance(point).round().to_int_clamped(0, 1200)
  expect line.is_within(meters + 2, point)
  expect meters < 2 or not line.is_within(meters - 2, point)
}
