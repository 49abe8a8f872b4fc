// Points and lines on the map. Positions are whole meters east and south of its top left corner, so
// that every test of distance is exact.
import json { Json }

pub const map_width = 900
pub const map_height = 600

pub type Easting = Int where 0 <= it <= map_width
pub type Southing = Int where 0 <= it <= map_height
pub type Meters = Int where 0 <= it <= map_width + map_height

pub data Point is Json { x: Easting, y: Southing }

// A straight piece of a track, or one side of a block.
pub data Segment { from: Point, to: Point }

pub type Bearing = north | east | south | west
pub type Side = left | right

pub fn Point.new(x: Easting, y: Southing) -> Point { Point { x, y } }

// The point of the map that's closest to a position, which may be off the map.
pub fn Point.closest_to(x: F64, y: F64) -> Point {
  Point(x.round().to_int_clamped(0, map_width), y.round().to_int_clamped(0, map_height))
}

pub fn Point.shifted(self, east: F64, south: F64) -> Point {
  Point.closest_to(F64(@x) + east, F64(@y) + south)
}

pub fn Point.squared_distance(self, other: Point) -> Int {
  (@x - other.x) * (@x - other.x) + (@y - other.y) * (@y - other.y)
}

pub fn Point.distance(self, other: Point) -> F64 { F64(@squared_distance(other)).sqrt() }

pub fn Point.is_within(self, reach: Meters, other: Point) -> Bool {
  @squared_distance(other) <= reach * reach
}

pub fn Segment.new(from: Point, to: Point) -> Segment { Segment { from, to } }

pub fn Segment.length(self) -> F64 { @from.distance(@to) }

pub fn Segment.bearing(self) -> Bearing {
  (east, south) = (@to.x - @from.x, @to.y - @from.y)
  if east.abs() >= south.abs() {
    return if east >= 0 { :east } else { :west }
  }

  if south > 0 { :south } else { :north }
}

// How far a point is to the right of someone who drives along the segment, times its length.
pub fn Segment.rightward(self, point: Point) -> Int {
  (@to.x - @from.x) * (point.y - @from.y) - (@to.y - @from.y) * (point.x - @from.x)
}

// How far a point is ahead of the segment's start, times its length.
pub fn Segment.forward(self, point: Point) -> Int {
  (@to.x - @from.x) * (point.x - @from.x) + (@to.y - @from.y) * (point.y - @from.y)
}

pub fn Segment.is_within(self, reach: Meters, point: Point) -> Bool {
  squared_length = @from.squared_distance(@to)
  if @forward(point) <= 0 { return @from.is_within(reach, point) }
  if @forward(point) >= squared_length { return @to.is_within(reach, point) }
  @rightward(point) * @rightward(point) <= reach * reach * squared_length
}

// The point that's a share of the way along, and then `right` meters to the right.
pub fn Segment.point_at(self, share: F64, right: F64 = 0.0) -> Point {
  if @from == @to { return @from }
  (east, south) = (F64(@to.x - @from.x), F64(@to.y - @from.y))
  aside = right / @length()
  @from.shifted(east * share - south * aside, south * share + east * aside)
}

// The share of the way along at which the segment comes closest to a point.
pub fn Segment.share_at(self, point: Point) -> F64 {
  if @from == @to { return 0.0 }
  (F64(@forward(point)) / F64(@from.squared_distance(@to))).clamp(0.0, 1.0)
}

pub fn Segment.closest_to(self, point: Point) -> Point { @point_at(@share_at(point)) }

pub fn Segment.squared_distance(self, point: Point) -> Int {
  @closest_to(point).squared_distance(point)
}

fn Segment.separates(self, a: Point, b: Point) -> Bool {
  (@rightward(a) < 0 and @rightward(b) > 0) or (@rightward(a) > 0 and @rightward(b) < 0)
}

pub fn Segment.crosses(self, other: Segment) -> Bool {
  @separates(other.from, other.to) and other.separates(@from, @to)
}

// Whether the two cross, or come within `reach` of each other.
pub fn Segment.meets(self, other: Segment, reach: Meters) -> Bool {
  @crosses(other)
    or @is_within(reach, other.from)
    or @is_within(reach, other.to)
    or other.is_within(reach, @from)
    or other.is_within(reach, @to)
}

// Where the two cross, and each end of one that's within `reach` of the other.
pub fn Segment.meeting_points(self, other: Segment, reach: Meters) -> List<Point> {
  // So the driver's route joins just the tracks that the rule for drops does.
  claim result.is_empty() == not @meets(other, reach)

  var points = List<Point>()
  if @is_within(reach, other.from) { points.push(other.from) }
  if @is_within(reach, other.to) { points.push(other.to) }
  if other.is_within(reach, @from) { points.push(@from) }
  if other.is_within(reach, @to) { points.push(@to) }
  if @crosses(other) {
    (near, far) = (F64(@rightward(other.from)), F64(@rightward(other.to)))
    points.push(other.point_at(near / (near - far)))
  }

  points
}

// The segments that join each point to the next.
pub fn segments(points: [Point]) -> List<Segment> {
  List.filled_by(max(points.size - 1, 0), i => Segment(points[i], points[i + 1]))
}
