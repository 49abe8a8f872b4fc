// Collecting the hives after bloom: the stops, the trips, and what rain leaves behind. The plan is
// only read.
import ./access { is_served }
import ./geometry { Point }
import ./orchard { Weather }
import ./plan { Plan, max_load }
import ./rain
import ./round { Round }
import ./route { Drive, keeps_off_wet_dirt, needs_no_key }
import ./trips { Lift, collected_from, is_trip, keeps_order, total }

// There's a drive to each lift, and then one to the way out.
pub data Trip { lifts: List<Lift>, drives: List<Drive> }

pub data LeftBehind { at: Point, pallets: Int }

// A lift's stop is a position in `stops`. What's left behind is in the order of the rain's letters.
pub data Pickup { stops: List<Point>, trips: List<Trip>, left_behind: List<LeftBehind> }

pub fn Pickup.new(plan: Plan, weather: Weather) -> Pickup {
  spec loads = result.trips.map(trip => trip.lifts)
  spec left = result.left_behind.map(drop => drop.at)

  // Every drop is either a stop or left behind, just once, and it's left just if rain strands it.
  claim is_permutation(result.stops + left, plan.drops.keys())
  claim every at, _ in plan.drops {
    left.has(at) == (weather == :rain and not is_served(plan.orchard, :rain, at))
  }

  // All of a drop's pallets are collected, or all are listed, so the plate's balance adds up.
  claim every stop, at in result.stops { collected_from(stop, loads) == plan.pallets_at(at) }
  claim every drop in result.left_behind { drop.pallets == plan.pallets_at(drop.at) }
  claim result.collected() + result.uncollected() == plan.placed()

  // No trip is empty or over the limit, each but the last is full, and the stops come in order.
  claim every lifts in loads { is_trip(lifts, plan.pallets_per_trip else max_load) }
  claim every i in 0..loads.size - 1 { plan.pallets_per_trip == total(loads[i]) }
  claim every i, lifts in loads {
    keeps_order(lifts, result.stops.map(at => plan.pallets_at(at)), loads[..i + 1])
  }

  claim every trip in result.trips {
    trip.drives.size == trip.lifts.size + 1
      and every drive in trip.drives { keeps_off_wet_dirt(drive, plan.orchard, weather) }
  }

  claim every trip in result.trips {
    every drive in trip.drives { needs_no_key(drive, plan.orchard) }
  }

  stranded: List<Point> = if weather == :rain { rain.stranded(plan) } else { [] }
  round = Round(plan.orchard, weather, plan.drops.keys().filter(at => not stranded.has(at)))
  pallets = round.stops.map(at => plan.pallets_at(at))
  prove is_permutation(round.stops + stranded, plan.drops.keys())
  prove (round.stops + stranded).sum(at => Int(plan.pallets_at(at))) == plan.placed()
  prove pallets.sum(count => Int(count)) + stranded.sum(at => Int(plan.pallets_at(at)))
    == plan.placed()

  shares = trips.split(pallets, plan.pallets_per_trip else max_load)
  Pickup {
    stops: round.stops,
    trips: shares.map(lifts => {
      Trip { lifts, drives: round.drives(lifts.map(lift => lift.stop)) }
    }),
    left_behind: stranded.map(at => LeftBehind { at, pallets: plan.pallets_at(at) }),
  }
}

pub fn Trip.pallets(self) -> Int {
  claim result == total(@lifts)

  @lifts.sum(lift => lift.pallets)
}

pub fn Pickup.collected(self) -> Int {
  claim result == @trips.map(trip => trip.lifts).sum(lifts => total(lifts))

  @trips.sum(trip => trip.pallets())
}

pub fn Pickup.uncollected(self) -> Int { @left_behind.sum(drop => drop.pallets) }

pub fn Pickup.drives(self) -> List<Drive> { @trips.flat_map(trip => trip.drives) }
