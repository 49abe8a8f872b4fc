// Where the numbered balloons go.
import ../rules/geometry { Point, Segment, map_height, map_width }

const leader_lengths = [46.0, 68.0, 92.0, 120.0]

// In degrees. A draftsman slants a leader, so that it isn't taken for a line of the drawing.
const leader_angles = [
  -45.0, -135.0, 45.0, 135.0, -20.0, -160.0, 20.0, 160.0, -70.0, -110.0, 70.0, 110.0,
]

// This includes a little room around the balloon.
const radius = 17.0

// What a balloon has to keep off: the drops and the other balloons, and lines that have no width.
type Clutter { discs: List<Point>, lines: List<Segment> }

// A balloon for each drop: at the first place that's clear, or else the one that's least crowded.
pub fn place(drops: [Point], take obstacles: List<Segment>) -> List<Point> {
  var clutter = Clutter { discs: drops, lines: obstacles }, balloons = List<Point>()
  for drop in drops {
    balloon = clutter.clearest_around(drop)
    balloons.push(balloon)
    clutter.discs.push(balloon)
    clutter.lines.push(Segment(drop, balloon))
  }

  balloons
}

fn places_around(drop: Point) -> List<Point> {
  leader_lengths.flat_map(length => leader_angles.map(angle => {
    drop.shifted(length * angle.to_radians().cos(), length * angle.to_radians().sin())
  }))
}

// A leader that crosses a track could send the driver to the wrong side of it, so those come last.
fn Clutter.clearest_around(self, drop: Point) -> Point {
  places = places_around(drop).sorted_by(at => @lines.any(line => line.crosses(Segment(drop, at))))
  if places.first_where(at => @room_at(at) >= radius) is some(clear) { return clear }
  places.max_by(at => @room_at(at)) else panic("there are places around every drop")
}

fn Clutter.room_at(self, at: Point) -> F64 {
  var room = F64(min(min(Int(at.x), map_width - at.x), min(Int(at.y), map_height - at.y)))
  for disc in @discs { room = min(room, disc.distance(at) - radius) }
  for line in @lines { room = min(room, line.closest_to(at).distance(at)) }

  room
}

test "a balloon stays on its drop's side of the track" {
  expect place([Point(200, 316)], [Segment(Point(0, 300), Point(400, 300))])[0].y > 316
}

test "the balloons for a crowded corner stay apart, and on the map" {
  drops = List.filled_by(8, i => Point(10 + i * 22, 20))
  balloons = place(drops, [Segment(Point(0, 36), Point(300, 36))])
  for i, balloon in balloons {
    expect balloon.x >= 13 and balloon.y >= 13
    expect balloons[..i].all(other => not other.is_within(25, balloon))
  }
}
