import ./fixtures { small_orchard }
import ./orchard { Gate }

const by_front = Point(150, 286)
const by_middle = Point(450, 286)

fn two_drops() -> Plan {
  var plan = Plan(small_orchard(), 5)
  plan.set_down(by_front, 2)
  plan.set_down(by_middle)
  plan
}

test "pallets come off the truck until it's empty" {
  var plan = two_drops()
  expect (plan.placed(), plan.aboard) == (3, 2)
  plan.set_down(by_middle, 2)
  expect plan.set_down(by_middle) fails Refusal.too_few_aboard
  plan.pick_up(by_middle, 1)
  plan.pick_up(by_front)
  expect (plan.pallets_at(by_middle), plan.drops.size, plan.aboard) == (2, 1, 3)
}

test "a drop that's moved onto another joins it, and one that's refused stays put" {
  var plan = two_drops()
  expect plan.move_drop(by_front, Point(80, 314)) fails Refusal.blocked(:in_buffer)
  plan.move_drop(by_front, by_front)
  expect plan == two_drops()
  plan.move_drop(by_front, by_middle)
  expect plan.drops.values() == [3]
}

test "the load can't be cut below what's placed" {
  var plan = two_drops()
  expect plan.set_load(2) fails Refusal.already_placed(3)
  plan.set_load(3)
  expect plan.aboard == 0
}

test "removing a track sends just its drops back to the truck" {
  var plan = two_drops(), orchard = small_orchard()
  _ = orchard.tracks.remove(1)
  plan.redraw(orchard)
  expect plan.drops.keys() == [by_front] and plan.aboard == 3
}

test "a lock that would shut a drop off is refused, and any other changes only its gate" {
  var plan = two_drops()
  expect plan.set_lock(0, true) fails Refusal.would_lock_out(3)
  expect plan == two_drops()

  // Only dirt leads from this gate to the drops, which will do for a delivery.
  plan.change_orchard(it => it.gates.push(Gate { name: "East gate", at: Point(800, 300) }))
  before = copy plan
  plan.set_lock(0, true)
  expect plan.orchard.gates.map(gate => gate.is_locked) == [true, false]
  expect plan.drops == before.drops
  plan.set_lock(0, false)
  expect plan == before
}

test "with nothing placed, every gate can be locked, and then no drop is accepted" {
  var plan = Plan(small_orchard(), 5)
  plan.set_lock(0, true)
  expect plan.set_down(by_front) fails Refusal.blocked(:no_unlocked_gate)
}
