// Changing a feature by its handles.
import ./geometry { Meters, Point, map_width }
import ./orchard { Orchard }
import ./pieces { Feature }
import ./sketch

pub data Handle { feature: Feature, index: Size }

// Where a feature's handles are. A house has one in its middle, and one on the edge of its buffer.
pub fn handles(orchard: Orchard, feature: Feature) -> List<Point> {
  if feature.name_in(orchard) is none { return [] }
  match feature {
    :block(i) => orchard.blocks[i].corners
    :track(i) => orchard.tracks[i].points
    :gate(i) => [orchard.gates[i].at]
    :house(i) => {
      house = orchard.houses[i]
      inward = if house.at.x < map_width / 2 { 1.0 } else { -1.0 }
      [house.at, house.at.shifted(inward * F64(house.buffer), 0.0)]
    }
  }
}

pub fn handle_at(orchard: Orchard, feature: Feature, point: Point, reach: Meters) -> Handle? {
  places = handles(orchard, feature)
  closest = try places.min_by(place => place.squared_distance(point))
  if closest.is_within(reach, point) {
    Handle { feature, index: try places.find(closest) }
  } else {
    none
  }
}

// Where a handle lands if it's let go at `pointer`.
pub fn Handle.landing(self, orchard: Orchard, pointer: Point) -> Point {
  from = handles(orchard, @feature).get(@index) else return pointer
  match @feature {
    :block(_) | :house(_) => pointer
    :gate(_) => sketch.snap_to_tracks(Orchard { tracks: orchard.tracks }, pointer)
    :track(_) => sketch.snap_to_tracks(apart_from(orchard, from), pointer)
  }
}

// The tracks and gates that stay still when a joint moves.
fn apart_from(orchard: Orchard, joint: Point) -> Orchard {
  Orchard {
    tracks: orchard.tracks.filter(track => not track.points.has(joint)),
    gates: orchard.gates.filter(gate => gate.at != joint),
  }
}

pub fn Handle.move(self, edit orchard: Orchard, to: Point) {
  from = handles(orchard, @feature).get(@index) else return
  match @feature {
    :block(i) => orchard.blocks[i].corners[@index] = to
    :track(_) => move_joint(edit orchard, from, to)
    :gate(i) => orchard.gates[i].at = to
    :house(i) if @index == 0 => orchard.houses[i].at = to
    :house(i) => orchard.houses[i].stretch_buffer(to)
  }
}

// Every bend and gate at the same point goes along, so that a junction isn't pulled apart.
fn move_joint(edit orchard: Orchard, from: Point, to: Point) {
  for edit track in orchard.tracks {
    for edit point in track.points {
      if point == from { point = to }
    }
  }

  for edit gate in orchard.gates {
    if gate.at == from { gate.at = to }
  }
}
