// Good places for a pallet: beside a track, and clear of the truck's wheels.
import ./access { is_allowed, is_connected, is_served }
import ./geometry { Point, Segment }
import ./orchard { Orchard, Track, Weather }

// How far from the middle of a track a pallet is set down.
const offset = 16.0

// A pallet that's let go within this distance of a track is pulled to its side.
const pull = 40

// A pallet this close to the middle of a track would be in the way.
const wheel_room = 12

// Drops that are this close would be drawn on top of each other.
pub const drop_room = 20

const spot_spacing = 10.0

// This is halfway to the next spot, which can be 15 m off on a short straight.
const longest_slide = 7

// Where a pallet lands if it's let go at `pointer`: on a drop that's there, or else on the nearest
// verge. If there's neither it stays at `pointer`, for the plan to refuse.
pub fn landing(orchard: Orchard, drops: [Point], pointer: Point) -> Point {
  // At a junction, stepping off one track can mean stepping onto the other.
  spot = step_aside(orchard, step_aside(orchard, pointer, pull), wheel_room)
  drop_near(drops, spot) else spot
}

// Whether a new drop here would be clear of the others.
pub fn is_free(drops: [Point], point: Point) -> Bool {
  not drops.any(drop => drop.is_within(drop_room, point))
}

fn drop_near(drops: [Point], point: Point) -> Point? {
  closest = try drops.min_by(drop => drop.squared_distance(point))
  if closest.is_within(drop_room, point) { closest } else { none }
}

fn step_aside(orchard: Orchard, point: Point, reach: geometry.Meters) -> Point {
  segment = orchard.closest_segment(point) else return point
  if not segment.is_within(reach, point) { return point }
  right = if segment.rightward(point) >= 0 { offset } else { -offset }
  segment.point_at(segment.share_at(point), right)
}

// Evenly spaced places for a drop, along both sides of the tracks that a truck can use.
pub fn spots(orchard: Orchard, weather: Weather) -> List<Point> {
  claim every spot in result {
    is_served(orchard, weather, spot) and is_allowed(orchard, spot)
  }

  // No track that a truck can use is overlooked.
  claim every index, track in orchard.tracks {
    if is_connected(orchard, weather, index) {
      every spot in along_both_sides(orchard, track) {
        if track.is_within(access.roadside, spot) and is_clear(orchard, spot) { result.has(spot) }
      }
    }
  }

  connected = access.connections(orchard, weather)
  var found = List<Point>()
  for index, track in orchard.tracks {
    if not connected[index] { continue }
    proof access.is_connected_when_dry(orchard, weather, index)
    for spot in along_both_sides(orchard, track) {
      if track.is_within(access.roadside, spot) and is_clear(orchard, spot) { found.push(spot) }
    }
  }

  found
}

fn along_both_sides(orchard: Orchard, track: Track) -> List<Point> {
  var points = List<Point>()
  for segment in track.segments() {
    steps = (segment.length() / spot_spacing).round().to_int_clamped(1, 1000)
    for step in 0..=steps {
      share = F64(step) / F64(steps)
      for right in [-offset, offset] { points.extend(clear_near(orchard, segment, share, right)) }
    }
  }

  points
}

// A point of the verge if it's clear, or else the first clear one each way, so that a gap between
// two spots isn't missed.
fn clear_near(orchard: Orchard, segment: Segment, share: F64, right: F64) -> List<Point> {
  spot = segment.point_at(share, right)
  if is_clear(orchard, spot) { return [spot] }
  [-1.0, 1.0].filter_map(way => {
    for meters in 1..=longest_slide {
      slid = share + way * F64(meters) / segment.length()
      if not (0.0 <= slid <= 1.0) { break }
      point = segment.point_at(slid, right)
      if is_clear(orchard, point) { return some(point) }
    }

    none
  })
}

fn is_clear(orchard: Orchard, spot: Point) -> Bool {
  not orchard.houses.any(house => house.forbids(spot))
    and not orchard.tracks.any(track => track.is_within(wheel_room, spot))
}
