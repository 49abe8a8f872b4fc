part of access

// A track that meets a connected one is reached in one more turn.
proof fn entering_connects(orchard: Orchard, weather: Weather, reached: [Bool], next: Int) {
  require reached.size == orchard.tracks.size and 0 <= next < reached.size
  require every track in 0..reached.size {
    if reached[track] { is_connected(orchard, weather, track) }
  }

  require can_enter(orchard, weather, reached, next)
  claim is_connected(orchard, weather, next)

  prove every last in 0..reached.size {
    every turns: Turns {
      if is_reached(orchard, weather, last, turns.count)
          and orchard.tracks[last].meets(orchard.tracks[next]) {
        is_connected(orchard, weather, next)
      }
    }
  } by {
    connects(orchard, weather, next, Turns { count: max(turns.count, 0) + 1 })
  }
}

// This hands the prover the number of turns to try.
proof fn connects(orchard: Orchard, weather: Weather, track: Int, turns: Turns) {
  claim if is_reached(orchard, weather, track, turns.count) {
    is_connected(orchard, weather, track)
  }
}

// By induction on the turns, a set of tracks that has no way out holds all that can be reached.
proof fn none_is_missed(orchard: Orchard, weather: Weather, reached: [Bool], turns: Int) {
  require reached.size == orchard.tracks.size
  require every track in 0..reached.size {
    reached[track] or not can_enter(orchard, weather, reached, track)
  }

  claim every track in 0..reached.size {
    if is_reached(orchard, weather, track, turns) { reached[track] }
  }

  if turns > 0 { none_is_missed(orchard, weather, reached, turns - 1) }
}

// Rain only closes tracks, and never opens one.
pub proof fn is_connected_when_dry(orchard: Orchard, weather: Weather, track: Int) {
  claim if is_connected(orchard, weather, track) { is_connected(orchard, :dry, track) }

  prove every turns: Turns {
    if is_reached(orchard, weather, track, turns.count) { is_connected(orchard, :dry, track) }
  } by {
    is_reached_when_dry(orchard, weather, turns.count)
  }
}

proof fn is_reached_when_dry(orchard: Orchard, weather: Weather, turns: Int) {
  claim every track in 0..orchard.tracks.size {
    if is_reached(orchard, weather, track, turns) { is_reached(orchard, :dry, track, turns) }
  }

  if turns > 0 { is_reached_when_dry(orchard, weather, turns - 1) }
}
