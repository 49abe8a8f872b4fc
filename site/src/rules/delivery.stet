// Bringing the hives in: a stop at each drop, and the pallets that are left aboard after it.
import ./geometry { Point }
import ./plan { Plan }
import ./round { Round }
import ./route { Drive, needs_no_key }

pub data Stop { at: Point, pallets: Int, left_aboard: Int }

// There's a drive to each stop, and then one to the way out.
pub data Delivery { stops: List<Stop>, drives: List<Drive> }

pub fn Delivery.new(plan: Plan) -> Delivery {
  // Every drop is a stop, just once, and gets its own pallets.
  claim is_permutation(result.stops.map(stop => stop.at), plan.drops.keys())
  claim every stop in result.stops { stop.pallets == plan.pallets_at(stop.at) }

  // The driver is never told to set down more than is on the truck, and leaves with the spares.
  claim every i, stop in result.stops {
    stop.left_aboard == plan.load - result.stops[..i + 1].sum(it => it.pallets)
  }

  claim every stop in result.stops { stop.left_aboard >= 0 }
  claim if result.stops.last() is some(last) { last.left_aboard == plan.aboard }

  claim every drive in result.drives { needs_no_key(drive, plan.orchard) }

  round = Round(plan.orchard, :dry, plan.drops.keys())
  Delivery {
    stops: count_down(plan, round.stops),
    drives: round.drives(List.filled_by(round.stops.size, stop => stop)),
  }
}

fn count_down(plan: Plan, drops: [Point]) -> List<Stop> {
  proved require is_permutation(drops, plan.drops.keys())
  claim result.map(stop => stop.at) == drops
  claim every stop in result {
    stop.pallets == plan.pallets_at(stop.at) and stop.left_aboard >= 0
  }

  claim every i, stop in result {
    stop.left_aboard == plan.load - result[..i + 1].sum(it => it.pallets)
  }

  claim if result.last() is some(last) { last.left_aboard == plan.aboard }

  var stops = List<Stop>(), left_aboard = Int(plan.load)
  for done, at in drops {
    invariant left_aboard == plan.aboard + drops[done..].sum(it => Int(plan.pallets_at(it)))
    invariant left_aboard == plan.load - stops.sum(it => it.pallets)

    left_aboard -= plan.pallets_at(at)
    stops.push(Stop { at, pallets: plan.pallets_at(at), left_aboard })
  }

  stops
}
