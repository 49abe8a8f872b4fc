// The plan for one night: an orchard, a load of pallets, and where they go.
import ./access { Obstacle, is_allowed }
import ./geometry { Point }
import ./names
import ./orchard { Orchard, track_edge }

// More than the largest truck carries.
pub const max_load = 200

pub type Pallets = Int where 0 <= it <= max_load, "A load is from 0 to 200 pallets."
pub type HivesPerPallet = Int where 1 <= it <= 8, "A pallet holds from 1 to 8 hives."
pub type TripLimit = Int where 1 <= it <= max_load, "A trip takes from 1 to 200 whole pallets."
pub type Range = Int where 30 <= it <= 200

pub type Refusal =
  | blocked(Obstacle)
  | too_few_aboard
  | no_such_drop
  | already_placed(Int)
  | would_lock_out(pallets: Int)

pub type Plan {
  pub readonly orchard: Orchard,
  pub readonly load: Pallets,
  pub readonly aboard: Pallets,
  pub readonly drops: Map<Point, Pallets> = Map(),
  pub hives_per_pallet: HivesPerPallet = 4,
  pub range: Range = 80,
  // The most that the truck takes away at once, at pickup. It's none for no limit.
  pub pallets_per_trip: TripLimit? = none,
}
  // The pallets that are placed and those on the truck always add up to the load.
  claim @drops.values().sum() + @aboard == @load
  // Every drop is beside a track that's connected to an unlocked gate, and outside every buffer.
  claim every at, pallets in @drops { pallets >= 1 and is_allowed(@orchard, at) }
  // No hives stand where a truck drives.
  claim every at, _ in @drops {
    every track in @orchard.tracks { not track.is_within(track_edge, at) }
  }
  // No name is blank. The map, the reports, the sheet and what's saved all take theirs from here.
  claim names.is_named(@orchard)

// These are the numbers that the contractor types in, which no work on the map should change.
pub spec fn has_same_settings(a: Plan, b: Plan) -> Bool {
  a.load == b.load
    and a.hives_per_pallet == b.hives_per_pallet
    and a.range == b.range
    and a.pallets_per_trip == b.pallets_per_trip
}

pub fn Plan.new(take orchard: Orchard, load: Pallets) -> Plan {
  proved require names.is_named(orchard)

  Plan { orchard, load, aboard: load }
}

pub fn Plan.placed(self) -> Int {
  claim result == @drops.values().sum()

  @load - @aboard
}

pub fn Plan.pallets_at(self, at: Point) -> Pallets { @drops.get(at) else 0 }

// Takes pallets off the truck, to start a drop or to add to the one that's there.
pub fn Plan.set_down(edit self, at: Point, pallets: Pallets = 1) {
  require pallets >= 1
  claim succeeds == (is_allowed(@orchard, at) and old @aboard >= pallets)
  claim if fails { identical(self, old self) }
  claim if succeeds { @pallets_at(at) == old @pallets_at(at) + pallets }
  claim every other: Point {
    other == at or @pallets_at(other) == (old self).pallets_at(other)
  }

  claim identical(self, Plan { ..old self, drops: @drops, aboard: @aboard })

  // A new drop comes after the others.
  claim if succeeds and not (old @drops).has(at) {
    @drops.keys() == (old @drops).keys() + [at]
      and @drops.values() == (old @drops).values() + [pallets]
  }

  if @aboard < pallets { fail Refusal.too_few_aboard }
  if access.obstacle(@orchard, at) is some(obstacle) { fail Refusal.blocked(obstacle) }
  @drops[at] = @pallets_at(at) + pallets
  @aboard -= pallets
}

// Puts some of a drop's pallets back on the truck, or all of them if it has no more than that.
pub fn Plan.pick_up(edit self, at: Point, pallets: Pallets = max_load) {
  claim @pallets_at(at) == max(old @pallets_at(at) - pallets, 0)
  claim every other: Point {
    other == at or @pallets_at(other) == (old self).pallets_at(other)
  }

  claim identical(self, Plan { ..old self, drops: @drops, aboard: @aboard })

  there = @pallets_at(at)
  if pallets < there { @drops[at] = there - pallets } else { _ = @drops.swap_remove(at) }
  @aboard += min(pallets, there)
}

// Moves a whole drop. If there's another where it lands, the two become one.
pub fn Plan.move_drop(edit self, from: Point, to: Point) {
  claim succeeds == ((old @drops).has(from) and is_allowed(@orchard, to))
  claim if fails or from == to { identical(self, old self) }
  claim if succeeds and from != to {
    not @drops.has(from) and @pallets_at(to) == old @pallets_at(to) + old @pallets_at(from)
  }

  claim every other: Point {
    other == from or other == to or @drops.get(other) == (old @drops).get(other)
  }

  claim identical(self, Plan { ..old self, drops: @drops })

  if not @drops.has(from) { fail Refusal.no_such_drop }
  if access.obstacle(@orchard, to) is some(obstacle) { fail Refusal.blocked(obstacle) }
  if from == to { return }
  pallets = @drops.swap_remove(from) else panic("the drop was just found")
  @drops[to] = (@drops.get(to) else 0) + pallets
}

// Changes the load by loading or unloading the truck. What's been placed stays where it is.
pub fn Plan.set_load(edit self, load: Pallets) {
  claim succeeds == (load >= old @placed())
  claim if fails { identical(self, old self) } else { @load == load }
  claim identical(self, Plan { ..old self, load: @load, aboard: @aboard })

  placed = @placed()
  if load < placed { fail Refusal.already_placed(placed) }
  @load = load
  @aboard = load - placed
}

// Replaces the orchard. The drops that the new one doesn't allow go back on the truck.
pub fn Plan.redraw(edit self, take orchard: Orchard) {
  proved require names.is_named(orchard)
  claim identical(self, Plan { ..old self, orchard: old orchard, drops: @drops, aboard: @aboard })
  claim every at: Point {
    @pallets_at(at) == if is_allowed(@orchard, at) { (old self).pallets_at(at) } else { 0 }
  }

  var drops = copy @drops
  drops.retain((at, _) => access.obstacle(orchard, at) is none)
  aboard = @load - drops.values().sum()
  self = Plan { ..self, orchard, aboard, drops }
}

pub fn Plan.change_orchard(edit self, change: fn(edit Orchard)) {
  claim has_same_settings(self, old self)

  var orchard = @orchard
  change(edit orchard)
  @redraw(orchard)
}

spec fn with_lock(orchard: Orchard, gate: Size, is_locked: Bool) -> Orchard {
  var changed = orchard
  changed.gates[gate].is_locked = is_locked
  changed
}

// Locks or unlocks a gate. The sheets stop at every drop, so a lock that would shut one off is
// refused.
pub fn Plan.set_lock(edit self, gate: Size, is_locked: Bool) {
  require gate < @orchard.gates.size
  claim succeeds
    == every at, _ in old @drops { is_allowed(with_lock(old @orchard, gate, is_locked), at) }

  claim if fails { identical(self, old self) }

  // No pallet moves, and nothing changes but that one lock.
  claim if succeeds {
    identical(self, Plan { ..old self, orchard: with_lock(old @orchard, gate, is_locked) })
  }

  var orchard = @orchard
  orchard.gates[gate].is_locked = is_locked
  shut_off = @drops.keys().filter(at => not access.can_reach(orchard, :dry, at))
  if not shut_off.is_empty() {
    fail Refusal.would_lock_out(shut_off.sum(at => Int(@pallets_at(at))))
  }

  @orchard = orchard
}
