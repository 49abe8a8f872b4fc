part of rain

// A place with room would have come first, so a move that overlaps a drop had none.
proof fn overlaps_as_last_resort(plan: Plan, gravel: [Point], earlier: [Move], move: Move) {
  require is_best(plan, gravel, earlier, move)
  claim if move.to is some(to) and overlaps_a_drop(plan, move.from, to) {
    has_no_room(plan, gravel, earlier, move.from)
  }
}

// A move keeps the new drops apart if it joins a drop, or lands clear of those on the gravel.
proof fn stays_apart(original: Plan, before: Plan, after: Plan, to: Point) {
  require is_served(original.orchard, :rain, to)
  require every at, _ in after.drops { at == to or before.drops.has(at) }
  require before.drops.has(to) or every at, _ in before.drops {
    not is_served(original.orchard, :rain, at) or not at.is_within(20, to)
  }

  claim if are_new_drops_apart(original, before) { are_new_drops_apart(original, after) }
}
