// What rain at pickup would do to a plan. Here `plan` is always as it stands before any move, and
// is only read. The moves are made in a copy, `after`.
import ./access { is_served }
import ./geometry { Point }
import ./orchard { Block }
import ./plan { Plan, has_same_settings }
import ./tally
import ./verge

part proofs/rain

// `to` is none if there's no gravel to move to.
pub data Move { from: Point, to: Point? }

// The moves that would make a plan safe from rain, and the plan as it would be after them.
pub data Rescue { moves: List<Move>, after: Plan }

// The drops that a truck couldn't get to with the dirt tracks closed.
pub fn stranded(plan: Plan) -> List<Point> {
  claim every at: Point {
    result.has(at) == (plan.drops.has(at) and not is_served(plan.orchard, :rain, at))
  }

  plan.drops.keys().filter(at => not access.can_reach(plan.orchard, :rain, at))
}

// The spec functions from here to `rescue` say what a move should be, apart from the code that
// chooses one. So they have README.md's 20 m for themselves, and a slip in the code's
// `verge.drop_room` fails the proof.
const promised_gap = 20

// What a place would have if each move's pallets were carried along its arrow.
pub spec fn pallets_after(plan: Plan, moves: [Move], at: Point) -> Int {
  has_left = any move in moves { move.from == at and move.to is not none }
  arriving(plan, moves, at) + if has_left { 0 } else { plan.pallets_at(at) }
}

spec fn arriving(plan: Plan, moves: [Move], at: Point) -> Int {
  moves.sum(move => if move.to == at { Int(plan.pallets_at(move.from)) } else { 0 })
}

// Whether there's a drop here that rain can't strand, once these moves have been made.
spec fn has_safe_drop(plan: Plan, moves: [Move], at: Point) -> Bool {
  (plan.drops.has(at) and is_served(plan.orchard, :rain, at)) or any move in moves { move.to == at }
}

// Whether `after` has just the safe drops that these moves leave.
spec fn leaves_safe(plan: Plan, moves: [Move], after: Plan) -> Bool {
  every at: Point {
    has_safe_drop(plan, moves, at) == (after.drops.has(at) and is_served(plan.orchard, :rain, at))
  }
}

// A stranded drop can join a safe one, or take a spot that's clear of them all.
spec fn is_available(plan: Plan, gravel: [Point], moves: [Move], place: Point) -> Bool {
  has_safe_drop(plan, moves, place)
    or (gravel.has(place) and every at: Point {
      not (has_safe_drop(plan, moves, at) and at.is_within(promised_gap, place))
    })
}

spec fn keeps_block(blocks: [Block], from: Point, to: Point) -> Bool {
  tally.block_served(blocks, from) is some(block) and tally.block_served(blocks, to) == block
}

// Serving the same block comes first, and then being near.
spec fn is_as_good(blocks: [Block], from: Point, to: Point, other: Point) -> Bool {
  opaque
  if keeps_block(blocks, from, to) != keeps_block(blocks, from, other) {
    return keeps_block(blocks, from, to)
  }

  to.squared_distance(from) <= other.squared_distance(from)
}

// Whether a drop that moved here by itself would hide another, or be hidden by it.
spec fn overlaps_a_drop(plan: Plan, from: Point, place: Point) -> Bool {
  not plan.drops.has(place)
    and any at, _ in plan.drops { at != from and at.is_within(promised_gap, place) }
}

// A place that overlaps a drop is a last resort, and then it's better to join than to crowd.
table Crowding   | rank: Int {
  has_room       | 0
  joins_an_arrow | 1
  crowded_spot   | 2
}

spec fn crowding(plan: Plan, earlier: [Move], from: Point, place: Point) -> Crowding {
  if not overlaps_a_drop(plan, from, place) { return :has_room }
  if has_safe_drop(plan, earlier, place) { :joins_an_arrow } else { :crowded_spot }
}

spec fn is_best(plan: Plan, gravel: [Point], earlier: [Move], move: Move) -> Bool {
  opaque
  to = move.to else return true
  is_available(plan, gravel, earlier, to) and every other: Point {
    if is_available(plan, gravel, earlier, other) {
      (own, theirs) =
        (crowding(plan, earlier, move.from, to), crowding(plan, earlier, move.from, other))
      own.rank < theirs.rank
        or (own == theirs and is_as_good(plan.orchard.blocks, move.from, to, other))
    }
  }
}

// There's no safe drop to join, and each spot overlaps a drop or another arrow's end.
spec fn has_no_room(plan: Plan, gravel: [Point], earlier: [Move], from: Point) -> Bool {
  opaque
  (every at, _ in plan.drops { not is_served(plan.orchard, :rain, at) }) and every spot in gravel {
    overlaps_a_drop(plan, from, spot) or any move in earlier {
      move.to is some(to) and to != spot and to.is_within(promised_gap, spot)
    }
  }
}

spec fn are_new_drops_apart(plan: Plan, after: Plan) -> Bool {
  opaque
  every at, _ in after.drops {
    plan.drops.has(at)
      or (is_served(plan.orchard, :rain, at) and every other, _ in after.drops {
        other == at
          or not is_served(plan.orchard, :rain, other)
          or not other.is_within(promised_gap, at)
      })
  }
}

pub fn rescue(plan: Plan) -> Rescue {
  // The page's list of what's stranded is these moves, so they're for just the stranded drops.
  claim every move in result.moves {
    plan.drops.has(move.from) and not is_served(plan.orchard, :rain, move.from)
  }

  claim every at, _ in plan.drops {
    is_served(plan.orchard, :rain, at) or any move in result.moves { move.from == at }
  }

  // None is listed twice.
  claim every later in 0..result.moves.size {
    every earlier in 0..later { result.moves[earlier].from != result.moves[later].from }
  }

  // Each arrow points to gravel, its drop's pallets end up there, and no other pallet moves.
  claim every move in result.moves {
    if move.to is some(to) { is_served(plan.orchard, :rain, to) }
  }

  claim every at: Point {
    result.after.pallets_at(at) == pallets_after(plan, result.moves, at)
  }

  claim identical(result.after.orchard, plan.orchard) and has_same_settings(result.after, plan)

  // A drop has nowhere to go only if the gravel has no spot, and no drop to join.
  claim every move in result.moves {
    (move.to is none)
      == (verge.spots(plan.orchard, :rain).is_empty()
        and every at, _ in plan.drops { not is_served(plan.orchard, :rain, at) })
  }

  // Each goes to the best place that the moves before it have left.
  claim every i, move in result.moves {
    is_best(plan, verge.spots(plan.orchard, :rain), result.moves[..i], move)
  }

  // A move that's made alone hides no pallets, unless there was no other place.
  claim every i, move in result.moves {
    if move.to is some(to) and overlaps_a_drop(plan, move.from, to) {
      has_no_room(plan, verge.spots(plan.orchard, :rain), result.moves[..i], move.from)
    }
  }

  // When they're made together, no new drop is on top of another on the gravel.
  claim are_new_drops_apart(plan, result.after)

  // No pallet is taken off the truck, or put back on it.
  claim result.after.aboard == plan.aboard and result.after.load == plan.load

  // A drop that wasn't stranded loses nothing. That follows from the claims above, but only if
  // `pallets_after` is right, so it's said here without that.
  claim every at, pallets in plan.drops {
    if is_served(plan.orchard, :rain, at) { result.after.pallets_at(at) >= pallets }
  }

  // Nothing is left stranded without saying so.
  claim every at, _ in result.after.drops {
    is_served(plan.orchard, :rain, at) or result.moves.has(Move { from: at, to: none })
  }

  gravel = verge.spots(plan.orchard, :rain)
  var after = plan, moves = List<Move>()
  for from, _ in plan.drops {
    invariant every at, _ in after.drops {
      is_served(plan.orchard, :rain, at) or moves.has(Move { from: at, to: none }) or _rest.has(at)
    }

    invariant every move in moves { not _rest.has(move.from) }
    invariant every at: Point { after.pallets_at(at) == pallets_after(plan, moves, at) }
    invariant leaves_safe(plan, moves, after)
    invariant every i, move in moves { is_best(plan, gravel, moves[..i], move) }

    // No pallet has been hidden so far, by one move alone or by all of them.
    invariant every i, move in moves {
      if move.to is some(to) and overlaps_a_drop(plan, move.from, to) {
        has_no_room(plan, gravel, moves[..i], move.from)
      }
    }

    invariant are_new_drops_apart(plan, after)

    if access.can_reach(plan.orchard, :rain, from) { continue }
    move = Move { from, to: move_to_gravel(edit after, from, gravel, plan) }
    proof overlaps_as_last_resort(plan, gravel, moves, move)
    prove every at: Point {
      pallets_after(plan, moves + [move], at) == after.pallets_at(at)
    } by {
      prove arriving(plan, moves + [move], at)
        == arriving(plan, moves, at) + if move.to == at { Int(plan.pallets_at(from)) } else { 0 }
      prove arriving(plan, moves, from) == 0
    }

    moves.push(move)
  }

  Rescue { moves, after }
}

// Makes one more move in `after`. Returns where the drop went, if there was anywhere for it to go.
fn move_to_gravel(edit after: Plan, from: Point, gravel: [Point], plan: Plan) -> Point? {
  proved require every spot in gravel { is_served(after.orchard, :rain, spot) }
  proved require not is_served(after.orchard, :rain, from)
  proved require identical(after.orchard, plan.orchard)
  claim identical(after.orchard, old after.orchard)
  claim after.aboard == old after.aboard and has_same_settings(after, old after)
  claim if result is none { identical(after, old after) }
  claim (result is none)
    == (gravel.is_empty()
      and every at, _ in old after.drops { not is_served(after.orchard, :rain, at) })
  claim every earlier: List<Move> {
    if leaves_safe(plan, earlier, old after) {
      is_best(plan, gravel, earlier, Move { from, to: result })
    }
  }

  claim if are_new_drops_apart(plan, old after) { are_new_drops_apart(plan, after) }
  claim if result is some(to) {
    is_served(after.orchard, :rain, to)
      and after.pallets_at(from) == 0
      and after.pallets_at(to) == (old after).pallets_at(to) + (old after).pallets_at(from)
  }

  claim every at: Point {
    at == from or result == at or after.pallets_at(at) == (old after).pallets_at(at)
  }

  claim every at, pallets in old after.drops { at == from or after.pallets_at(at) >= pallets }
  claim every at, _ in after.drops {
    is_served(after.orchard, :rain, at)
      or ((old after.drops).has(at) and (at != from or result is none))
  }

  safe_drops = access.reachable(after.orchard, :rain, after.drops.keys())
  to = try refuge(plan, from, gravel, safe_drops)
  prove after.drops.has(to) or every at in safe_drops { not at.is_within(promised_gap, to) }
  after.move_drop(from, to) catch _ { panic("a refuge is a place where a drop is allowed") }
  proof stays_apart(plan, old after, after, to)
  to
}

// Where a stranded drop should go. `safe_drops` includes the places that earlier arrows point to.
// It takes the best place of the first of these kinds that there is:
//
// 1. One with room: a safe drop, or a spot that's clear of every other drop.
// 2. An earlier arrow's spot, though that overlaps a drop.
// 3. A spot that overlaps a stranded drop.
fn refuge(plan: Plan, from: Point, gravel: [Point], safe_drops: [Point]) -> Point? {
  claim (result is none) == (gravel.is_empty() and safe_drops.is_empty())
  claim if result is some(to) {
    safe_drops.has(to) or (gravel.has(to) and verge.is_free(safe_drops, to))
  }

  claim every earlier: List<Move> {
    if every at: Point { has_safe_drop(plan, earlier, at) == safe_drops.has(at) } {
      is_best(plan, gravel, earlier, Move { from, to: result })
    }
  }

  blocks = plan.orchard.blocks
  places = available(gravel, safe_drops)
  proof are_available(plan, gravel, safe_drops, places)

  if nearest_with_room(plan, from, places) is some(with_room) { return with_room }
  if nearest(blocks, from, safe_drops, _ => true) is some(arrows_spot) { return arrows_spot }
  nearest(blocks, from, places, _ => true)
}

// The safe drops, and the spots that are clear of them.
fn available(gravel: [Point], safe_drops: [Point]) -> List<Point> {
  claim every place: Point {
    result.has(place)
      == (safe_drops.has(place) or (gravel.has(place) and verge.is_free(safe_drops, place)))
  }

  var places = gravel.filter(spot => verge.is_free(safe_drops, spot))
  places.extend(safe_drops)
  places
}

// Any move may be made alone, so a place needs room with every other drop still where it is.
fn nearest_with_room(plan: Plan, from: Point, places: [Point]) -> Point? {
  claim (result is none) == every place in places { overlaps_a_drop(plan, from, place) }
  claim if result is some(to) {
    places.has(to) and not overlaps_a_drop(plan, from, to) and every other in places {
      overlaps_a_drop(plan, from, other) or is_as_good(plan.orchard.blocks, from, to, other)
    }
  }

  others = plan.drops.keys().filter(at => at != from)
  blocks = plan.orchard.blocks
  nearest(blocks, from, places, place => plan.drops.has(place) or verge.is_free(others, place))
}

// A place that counts toward the same block's order comes before any that doesn't.
// `will_do` may be slow, so it's only asked until a place is found.
fn nearest(
  blocks: [Block],
  from: Point,
  places: [Point],
  will_do: pure fn(Point) -> Bool,
) -> Point? {
  claim (result is none) == every place in places { not will_do(place) }
  claim if result is some(to) {
    places.has(to)
      and will_do(to)
      and every other in places { not will_do(other) or is_as_good(blocks, from, to, other) }
  }

  in_order = places.sorted_by(place => place.squared_distance(from))
  own_block = tally.block_served(blocks, from) else return in_order.first_where(will_do)
  in_order.first_where(place => tally.serves(blocks, place, own_block) and will_do(place))
    else in_order.first_where(will_do)
}
