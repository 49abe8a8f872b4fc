// What the contractor sketches: blocks of trees, tracks, gates and houses.
import json { Json }
import ./geometry { Meters, Point, Segment }

// Tracks and gates that come this close are joined. Their drawings overlap at this distance.
pub const joining_distance = 6

// How far a track's edges are from its middle, as it's drawn.
pub const track_edge = 7

const least_buffer = 20
const most_buffer = 300

pub type Order = Int where 0 <= it <= 999, "An order is from 0 to 999 hives."
pub type Buffer = Int where least_buffer <= it <= most_buffer, "A buffer is from 20 to 300 m."

pub type Surface = gravel | dirt
pub type Weather = dry | rain

pub data Block { name: Text, corners: List<Point>, order: Order }
pub data Track { name: Text, surface: Surface, points: List<Point> }
pub data House { name: Text, at: Point, buffer: Buffer }

// A lock only shuts the way to and from the public road. The truck can still drive past the gate.
pub data Gate { name: Text, at: Point, is_locked: Bool = false }
pub Gate is Json { omits_defaults = true }

pub data Orchard is Json {
  name: Text = "",
  blocks: List<Block> = [],
  tracks: List<Track> = [],
  gates: List<Gate> = [],
  houses: List<House> = [],
}

pub fn Track.segments(self) -> List<Segment> { geometry.segments(@points) }

pub fn Track.is_open(self, weather: Weather) -> Bool { weather == :dry or @surface == :gravel }

pub fn Track.is_within(self, reach: Meters, point: Point) -> Bool {
  for i in 1..@points.size {
    if Segment(@points[i - 1], @points[i]).is_within(reach, point) { return true }
  }

  false
}

pub fn Track.meets(self, other: Track) -> Bool {
  for i in 1..@points.size {
    segment = Segment(@points[i - 1], @points[i])
    for j in 1..other.points.size {
      if segment.meets(Segment(other.points[j - 1], other.points[j]), joining_distance) {
        return true
      }
    }
  }

  false
}

pub fn Track.has_unlocked_gate(self, gates: [Gate]) -> Bool {
  gates.any(gate => not gate.is_locked and @is_within(joining_distance, gate.at))
}

// The buffer's edge counts as inside it.
pub fn House.forbids(self, point: Point) -> Bool { @at.is_within(@buffer, point) }

pub fn Orchard.has_locked_gate(self) -> Bool { @gates.any(gate => gate.is_locked) }

pub fn Orchard.has_track_at(self, point: Point) -> Bool {
  @tracks.any(track => track.is_within(track_edge, point))
}

// The piece of any track that comes closest to a point.
pub fn Orchard.closest_segment(self, point: Point) -> Segment? {
  @tracks.flat_map(track => track.segments()).min_by(segment => segment.squared_distance(point))
}

pub fn House.stretch_buffer(edit self, edge: Point) {
  @buffer = @at.distance(edge).round().to_int_clamped(least_buffer, most_buffer)
}
