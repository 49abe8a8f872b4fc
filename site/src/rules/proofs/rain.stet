part of rain

// The code's list has just the places that the spec calls available.
proof fn are_available(plan: Plan, gravel: [Point], safe_drops: [Point], places: [Point]) {
  require every place: Point {
    places.has(place)
      == (safe_drops.has(place) or (gravel.has(place) and verge.is_free(safe_drops, place)))
  }

  claim every earlier: List<Move> {
    if every at: Point { has_safe_drop(plan, earlier, at) == safe_drops.has(at) } {
      every place: Point {
        is_available(plan, gravel, earlier, place) == places.has(place)
      }
    }
  }
}

// A place with room would have come first, so a move that overlaps a drop had none.
proof fn overlaps_as_last_resort(plan: Plan, gravel: [Point], earlier: [Move], move: Move) {
  require is_best(plan, gravel, earlier, move)
  claim if move.to is some(to) and overlaps_a_drop(plan, move.from, to) {
    has_no_room(plan, gravel, earlier, move.from)
  }
}

// A move keeps the new drops apart if it joins a drop, or lands clear of those on the gravel.
proof fn stays_apart(plan: Plan, before: Plan, after: Plan, to: Point) {
  require is_served(plan.orchard, :rain, to)
  require every at, _ in after.drops { at == to or before.drops.has(at) }
  require before.drops.has(to) or every at, _ in before.drops {
    not is_served(plan.orchard, :rain, at) or not at.is_within(promised_gap, to)
  }

  claim if are_new_drops_apart(plan, before) { are_new_drops_apart(plan, after) }
}
