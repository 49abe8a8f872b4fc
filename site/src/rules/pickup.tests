import ./delivery { Delivery }
import ./drawn { drawn_plan, locked_plan }
import ./fixtures { gravel_only }
import ./plan { TripLimit }

fn expect_same_round(pickup: Pickup, delivery: Delivery) {
  expect pickup.stops == delivery.stops.map(stop => stop.at)
  expect pickup.trips.size == min(delivery.stops.size, 1)
  expect pickup.trips.all(trip => trip.drives == delivery.drives)
}

test "the drawn orchards often have some drops that are stranded, and some that aren't" {
  pickups = List.filled_by(40, seed => Pickup(drawn_plan(u32(seed)), :rain))
  expect pickups.count(it => it.stops.size >= 2 and not it.left_behind.is_empty()) >= 8
}

test "a dry pickup goes the way that the delivery did" (seed: u32) {
  plan = drawn_plan(seed)
  expect_same_round(Pickup(plan, :dry), Delivery(plan))
}

test "a wet pickup goes the way that a delivery would, if the dirt tracks weren't there" (
  seed: u32,
) {
  plan = drawn_plan(seed)

  // This sends the drops that only dirt served back to the truck.
  var without_dirt = copy plan
  without_dirt.redraw(gravel_only(plan.orchard))
  expect_same_round(Pickup(plan, :rain), Delivery(without_dirt))
}

test "what's left behind is in the order of the rain report's letters" (seed: u32) {
  for plan in [drawn_plan(seed), locked_plan(seed)] {
    expect Pickup(plan, :rain).left_behind.map(drop => drop.at)
      == rain.rescue(plan).moves.map(move => move.from)
  }
}

fn unlocked(take plan: Plan) -> Plan {
  plan.change_orchard(orchard => {
    for edit gate in orchard.gates { gate.is_locked = false }
  })

  plan
}

test "the drawn locks often change the round, and sometimes strand a drop in the rain" {
  plans = List.filled_by(100, seed => locked_plan(u32(seed)))
  expect plans.count(it => Delivery(it) != Delivery(unlocked(it))) >= 35
  expect plans.count(it => rain.stranded(it) != rain.stranded(unlocked(it))) >= 3
}

test "both sheets go the way that they would if the locked gates weren't there" (
  seed: u32,
  weather: Weather,
) {
  var plan = locked_plan(seed)
  plan.pallets_per_trip = TripLimit.of(seed % 6)
  var without = copy plan
  without.change_orchard(orchard => orchard.gates.retain(gate => not gate.is_locked))
  expect Delivery(plan) == Delivery(without) and Pickup(plan, weather) == Pickup(without, weather)
}

test "the limit changes neither the order of the stops nor the delivery" (
  seed: u32,
  weather: Weather,
) {
  plan = drawn_plan(seed)
  var limited = copy plan
  limited.pallets_per_trip = TripLimit(1 + seed % 5)
  expect Pickup(limited, weather).stops == Pickup(plan, weather).stops
  expect Delivery(limited) == Delivery(plan)
}

test "the largest load is one trip with no limit, and 200 trips of one pallet" {
  var plan = Plan(fixtures.small_orchard(), 200)
  plan.set_down(Point(150, 284), 200)
  expect Pickup(plan, :dry).trips.map(trip => trip.pallets()) == [200]
  plan.pallets_per_trip = 1
  expect Pickup(plan, :dry).trips.map(trip => trip.pallets()) == List.filled(200, 1)
}
