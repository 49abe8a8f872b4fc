// Where a truck can drive, and so where a pallet may be set down.
import ./geometry { Point }
import ./orchard { Orchard, Weather, joining_distance, track_edge }

part proofs/access

// How far from the middle of a track the truck's forklift will carry a pallet.
pub const roadside = 20

pub type Obstacle = in_buffer | on_track | no_track | no_gate | no_unlocked_gate

pub spec data Turns { count: Int }

// A truck can get onto an open track through an unlocked gate, or from another track that it can
// get onto.
pub spec fn is_reached(orchard: Orchard, weather: Weather, track: Int, turns: Int) -> Bool {
  if not (0 <= track < orchard.tracks.size) { return false }
  if weather == :rain and orchard.tracks[track].surface == :dirt { return false }
  if turns <= 0 {
    return any gate in orchard.gates {
      not gate.is_locked and orchard.tracks[track].is_within(joining_distance, gate.at)
    }
  }

  any last in 0..orchard.tracks.size {
    is_reached(orchard, weather, last, turns - 1)
      and orchard.tracks[last].meets(orchard.tracks[track])
  }
}

pub spec fn is_connected(orchard: Orchard, weather: Weather, track: Int) -> Bool {
  any turns: Turns { is_reached(orchard, weather, track, turns.count) }
}

pub spec fn is_served(orchard: Orchard, weather: Weather, point: Point) -> Bool {
  any track in 0..orchard.tracks.size {
    is_connected(orchard, weather, track) and orchard.tracks[track].is_within(roadside, point)
  }
}

// The rule for a drop. Hives are delivered in the dry, so a dirt track will do.
pub spec fn is_allowed(orchard: Orchard, point: Point) -> Bool {
  is_off_road = every track in orchard.tracks { not track.is_within(track_edge, point) }
  is_served(orchard, :dry, point) and is_off_road and every house in orchard.houses {
    house.at.squared_distance(point) > house.buffer * house.buffer
  }
}

// Says of each track whether a truck can get onto it from an unlocked gate.
pub fn connections(orchard: Orchard, weather: Weather) -> List<Bool> {
  claim result.size == orchard.tracks.size
  claim every track in 0..result.size { result[track] == is_connected(orchard, weather, track) }

  var reached = List.filled(orchard.tracks.size, false)
  loop {
    // The search never takes in a track that isn't connected.
    invariant every track in 0..reached.size {
      if reached[track] { is_connected(orchard, weather, track) }
    }

    next = next_track(orchard, weather, reached) else break
    proof entering_connects(orchard, weather, reached, next)
    reached[next] = true
  }

  // Once it can go no further, it has every track that is.
  prove every track in 0..reached.size {
    every turns: Turns {
      if is_reached(orchard, weather, track, turns.count) { reached[track] }
    }
  } by {
    none_is_missed(orchard, weather, reached, turns.count)
  }

  reached
}

fn can_enter(orchard: Orchard, weather: Weather, reached: [Bool], index: Int) -> Bool {
  require reached.size == orchard.tracks.size and 0 <= index < reached.size

  track = orchard.tracks[index]
  if not track.is_open(weather) { return false }
  if track.has_unlocked_gate(orchard.gates) { return true }
  for last in 0..reached.size {
    if reached[last] and orchard.tracks[last].meets(track) { return true }
  }

  false
}

fn next_track(orchard: Orchard, weather: Weather, reached: [Bool]) -> Int? {
  require reached.size == orchard.tracks.size

  for index in 0..reached.size {
    if not reached[index] and can_enter(orchard, weather, reached, index) { return index }
  }

  none
}

// Whether a truck can pull up beside this point.
pub fn can_reach(orchard: Orchard, weather: Weather, point: Point) -> Bool {
  claim result == is_served(orchard, weather, point)

  is_beside(orchard, connections(orchard, weather), point)
}

// Those of the points that a truck can pull up beside.
pub fn reachable(orchard: Orchard, weather: Weather, points: [Point]) -> List<Point> {
  claim every point: Point {
    result.has(point) == (points.has(point) and is_served(orchard, weather, point))
  }

  connected = connections(orchard, weather)
  points.filter(point => is_beside(orchard, connected, point))
}

fn is_beside(orchard: Orchard, connected: [Bool], point: Point) -> Bool {
  for index, track in orchard.tracks {
    if connected[index] and track.is_within(roadside, point) { return true }
  }

  false
}

// Why a pallet can't go here, if it can't.
pub fn obstacle(orchard: Orchard, point: Point) -> Obstacle? {
  claim (result is none) == is_allowed(orchard, point)

  if orchard.houses.any(house => house.forbids(point)) { return :in_buffer }
  if orchard.has_track_at(point) { return :on_track }
  if can_reach(orchard, :dry, point) { return none }
  if not orchard.tracks.any(track => track.is_within(roadside, point)) { return :no_track }
  if orchard.has_locked_gate() { :no_unlocked_gate } else { :no_gate }
}
