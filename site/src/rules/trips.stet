// Shares the pallets at a row of stops among the trips that it takes to collect them.
import ./plan { Pallets, TripLimit }

// What the truck takes at a stop, what it then has aboard, and what the stop still has.
pub data Lift { stop: Size, pallets: Int, aboard: Int, left_for_later: Int }

pub spec fn total(lifts: [Lift]) -> Int { lifts.sum(lift => lift.pallets) }

pub spec fn taken_from(stop: Int, lifts: [Lift]) -> Int {
  lifts.sum(lift => if lift.stop == stop { lift.pallets } else { 0 })
}

pub spec fn collected_from(stop: Int, trips: [List<Lift>]) -> Int {
  trips.sum(lifts => taken_from(stop, lifts))
}

// The truck starts empty, goes through its stops in order, and takes something at each. It only
// leaves pallets for later once it's full.
pub spec fn is_trip(lifts: [Lift], limit: Int) -> Bool {
  not lifts.is_empty() and total(lifts) <= limit and every i, lift in lifts {
    lift.pallets >= 1
      and lift.aboard == total(lifts[..i + 1])
      and (lift.left_for_later == 0 or lift.aboard == limit)
      and (i == 0 or lifts[i - 1].stop < lift.stop)
  }
}

// What a trip says that it leaves at a stop is what's still there, and it never goes on to a stop
// while an earlier one has pallets. `so_far` ends with this trip.
pub spec fn keeps_order(lifts: [Lift], pallets: [Pallets], so_far: [List<Lift>]) -> Bool {
  every lift in lifts {
    lift.stop < pallets.size
      and lift.left_for_later == pallets[lift.stop] - collected_from(lift.stop, so_far)
      and every earlier in 0..lift.stop { collected_from(earlier, so_far) == pallets[earlier] }
  }
}

// `pallets` is how many each stop has.
pub fn split(pallets: [Pallets], limit: TripLimit) -> List<List<Lift>> {
  // Every pallet is collected, and none twice.
  claim every stop, count in pallets { collected_from(stop, result) == count }
  claim result.sum(lifts => total(lifts)) == pallets.sum(count => Int(count))

  // No trip is empty or over the limit, and each but the last is full.
  claim every lifts in result { is_trip(lifts, limit) }
  claim every i in 0..result.size - 1 { total(result[i]) == limit }
  claim every i, lifts in result { keeps_order(lifts, pallets, result[..i + 1]) }

  // What fits on the truck takes one trip.
  claim result.size <= 1 or pallets.sum(count => Int(count)) > limit

  var waiting = pallets.map(count => Int(count)), trips = List<List<Lift>>()
  while waiting.sum() > 0 {
    invariant waiting.size == pallets.size
    invariant every stop, count in waiting {
      count >= 0 and collected_from(stop, trips) + count == pallets[stop]
    }

    invariant trips.sum(lifts => total(lifts)) + waiting.sum() == pallets.sum(count => Int(count))
    invariant trips.is_empty() or waiting.sum() == 0 or trips.sum(lifts => total(lifts)) >= limit
    invariant trips.size <= 1 or pallets.sum(count => Int(count)) > limit
    invariant every lifts in trips { is_trip(lifts, limit) }
    invariant every i, lifts in trips { keeps_order(lifts, pallets, trips[..i + 1]) }

    trips.push(fill_truck(edit waiting, limit))
  }

  trips
}

fn fill_truck(edit waiting: List<Int>, limit: TripLimit) -> List<Lift> {
  proved require waiting.sum() > 0 and every count in waiting { count >= 0 }
  claim waiting.size == old waiting.size
  claim every stop, count in waiting {
    count >= 0 and taken_from(stop, result) + count == (old waiting)[stop]
  }

  claim total(result) + waiting.sum() == old waiting.sum()
  claim is_trip(result, limit) and (total(result) == limit or waiting.sum() == 0)
  claim every lift in result {
    lift.stop < waiting.size
      and lift.left_for_later == waiting[lift.stop]
      and every earlier in 0..lift.stop { waiting[earlier] == 0 }
  }

  var lifts = List<Lift>(), aboard = 0
  for stop in 0..waiting.size {
    invariant aboard == total(lifts)
      and 0 <= aboard <= limit
      and aboard + waiting.sum() == old waiting.sum()
    invariant aboard == limit or every earlier in 0..stop { waiting[earlier] == 0 }

    // Each pallet is either on the truck or still at its stop.
    invariant every other, count in waiting {
      count >= 0 and taken_from(other, lifts) + count == (old waiting)[other]
    }

    invariant every lift in lifts {
      lift.stop < stop
        and lift.left_for_later == waiting[lift.stop]
        and every earlier in 0..lift.stop { waiting[earlier] == 0 }
    }

    pallets = min(waiting[stop], limit - aboard)
    if pallets == 0 { continue }
    waiting[stop] -= pallets
    aboard += pallets
    lifts.push(Lift { stop, pallets, aboard, left_for_later: waiting[stop] })
  }

  lifts
}
