// Adding things to the orchard.
import ./coverage
import ./geometry { Point }
import ./orchard { Block, Gate, House, Orchard, Surface, Track }
import ./outline
import ./pieces { Feature }

// A track or a gate that's drawn this close to another is pulled onto it.
const magnet = 16

const usual_buffer = 60

// A new block's order starts at about three hives to the hectare.
const trees_per_hive = 34

// What's drawn through several points.
pub type Shape = block | track(Surface)

pub fn Shape.least_points(self) -> Int {
  if self == :block { 3 } else { 2 }
}

pub fn Shape.snap(self, orchard: Orchard, point: Point) -> Point {
  if self == :block { point } else { snap_to_tracks(orchard, point) }
}

// What one drag draws: a rectangle, or a straight track.
pub fn Shape.between(self, from: Point, to: Point) -> List<Point> {
  if self == :block { outline.rectangle(from, to) } else { [from, to] }
}

// Pulls a point onto a gate or a bend that's near, or else onto the middle of a track.
pub fn snap_to_tracks(orchard: Orchard, point: Point) -> Point {
  joints = orchard.gates.map(gate => gate.at) + orchard.tracks.flat_map(track => track.points)
  if joints.min_by(it => it.squared_distance(point)) is some(joint)
      and joint.is_within(magnet, point) {
    return joint
  }

  segment = orchard.closest_segment(point) else return point
  if segment.is_within(magnet, point) { segment.closest_to(point) } else { point }
}

// Adds nothing, and returns none, for a track that goes nowhere or a block with no room for a tree.
pub fn add_shape(edit orchard: Orchard, shape: Shape, points: List<Point>) -> Feature? {
  match shape {
    :block => add_block(edit orchard, points)
    :track(surface) => add_track(edit orchard, surface, points)
  }
}

fn add_block(edit orchard: Orchard, corners: List<Point>) -> Feature? {
  var block = Block {
    name: new_name("Block", orchard.blocks.map(it => it.name)),
    corners,
    order: 0,
  }

  trees = coverage.plant(Orchard { blocks: [block] }).size
  if trees == 0 { return none }
  block.order = trees.ceil_div(trees_per_hive)
  orchard.blocks.push(block)
  :block(orchard.blocks.size - 1)
}

fn add_track(edit orchard: Orchard, surface: Surface, points: List<Point>) -> Feature? {
  if points.all(point => point.is_within(magnet, points[0])) { return none }
  name = new_name("Track", orchard.tracks.map(it => it.name))
  orchard.tracks.push(Track { name, surface, points })
  :track(orchard.tracks.size - 1)
}

pub fn add_gate(edit orchard: Orchard, point: Point) -> Feature {
  name = new_name("Gate", orchard.gates.map(it => it.name))
  orchard.gates.push(Gate { name, at: snap_to_tracks(orchard, point) })
  :gate(orchard.gates.size - 1)
}

pub fn add_house(edit orchard: Orchard, at: Point) -> Feature {
  name = new_name("House", orchard.houses.map(it => it.name))
  orchard.houses.push(House { name, at, buffer: usual_buffer })
  :house(orchard.houses.size - 1)
}

fn new_name(kind: Str, taken: [Text]) -> Text {
  var number = taken.size + 1
  while taken.has("{kind} {number}") { number += 1 }

  "{kind} {number}"
}
