// A driver who has only the orchard and the route, and checks each direction by following it.
import ./access
import ./delivery { Delivery }
import ./drawn { drawn_plan, locked_plan }
import ./fixtures { gravel_only }
import ./geometry { Bearing, Point, Segment, Side }
import ./orchard { Gate, Orchard, Track, Weather }
import ./pickup { Pickup }
import ./plan { Plan, TripLimit }
import ./route { Drive }
import ./sample

// These are README.md's 6 m and 20 m, each with a meter for rounding to a point of the map.
const joined = 7
const beside = 21

fn check_round(plan: Plan) {
  delivery = Delivery(plan)
  check_drives(delivery.drives, delivery.stops.map(stop => stop.at), plan.orchard)
}

fn check_drives(drives: [Drive], stops: [Point], orchard: Orchard) {
  expect drives.size == stops.size + 1

  // This is none while the truck is on the public road.
  var truck: Point? = none
  var headings = List<Segment>()
  for i, drive in drives {
    follow_drive(edit truck, edit headings, drive, orchard)
    if stops.get(i) is some(stop) {
      expect truck is some(at) and at.is_within(beside, stop)
      check_side(route.side_after(drives[..i + 1], stop), stop, headings, drive)
    }
  }

  expect truck is none

  // It only goes round by the public road between tracks that don't join.
  expect entries(drives) == networks_used(drives, orchard.tracks)
}

// The directions and the line that's drawn for them have to tell the same story. `headings` has
// the ways that the truck may be facing, of which there are two at a bend.
fn follow_drive(edit truck: Point?, edit headings: List<Segment>, drive: Drive, orchard: Orchard) {
  var steps = drive.steps()
  entered = drive.directions.count(direction => direction is :enter(_))
  var entrances = drive.runs[drive.runs.size - entered..].map(run => run[0])
  for direction in drive.directions {
    match direction {
      :enter(gate) => {
        expect truck is none
        truck = entrances.remove(0)
        expect is_at_gate(truck, gate, orchard)
      }
      :leave(gate) => {
        expect is_at_gate(truck, gate, orchard)
        truck = none
        headings.clear()
      }
      :follow(name, bearing, meters, _) => {
        track = orchard.tracks.first_where(it => it.name == name) else panic("no such track")
        leg = take_leg(edit steps, meters)
        for step in leg {
          expect truck == step.from
          truck = step.to
        }

        check_leg(leg, track, bearing)

        // The sheet leaves out a direction that's only a hop, so the driver doesn't turn for it.
        if meters > F64(joined) {
          last = leg[leg.size - 1]
          under_it = track.segments().filter(straight => runs_along(last, straight))
          headings = under_it.map(straight => as_driven(last, straight))
        }
      }
    }
  }

  expect steps.is_empty()
}

fn check_side(side: Side?, drop: Point, headings: [Segment], drive: Drive) {
  match side {
    some(:right) => expect headings.any(way => meters_right(way, drop) > 5.0)
    some(:left) => expect headings.any(way => meters_right(way, drop) < -5.0)

    // After a proper drive, the side is only left out for a drop that's more or less straight
    // ahead.
    none => if drive.runs.last() is some([.., from, to]) and not is_hop(Segment(from, to)) {
      expect headings.any(way => meters_right(way, drop).abs() < 10.0)
    }
  }
}

fn meters_right(way: Segment, point: Point) -> F64 { F64(way.rightward(point)) / way.length() }

// The driver has no key.
fn is_at_gate(truck: Point?, name: Str, orchard: Orchard) -> Bool {
  at = truck else return false
  orchard.gates.any(
    gate => gate.name == name and not gate.is_locked and gate.at.is_within(joined, at)
  )
}

fn take_leg(edit steps: List<Segment>, meters: F64) -> List<Segment> {
  var leg = List<Segment>()
  while length(leg) < meters - 0.001 { leg.push(steps.remove(0)) }

  expect length(leg) < meters + 0.001
  leg
}

fn length(steps: [Segment]) -> F64 { steps.sum(step => step.length()) }

fn check_leg(leg: [Segment], track: Track, bearing: Bearing) {
  straights = track.segments()
  for step in leg {
    expect track.is_within(1, step.to)
    expect is_hop(step) or straights.any(straight => runs_along(step, straight))
  }

  // The truck has gone the way that it was told by the end of its first step that's more than a
  // hop.
  under_way = leg.find_where(step => not is_hop(step)) else return
  expect leg[..under_way + 1].any(step => straights.any(straight => heads(step, straight, bearing)))

  // From there, keeping to the track's line gets it to the same place, so there's no untold turn.
  rest = leg[under_way..]
  (starts, ends) = (mileposts(track, rest[0].from), mileposts(track, rest[rest.size - 1].to))
  expect starts.any(start => {
    ends.any(end => ((end - start).abs() - length(rest)).abs() <= F64(beside))
  })
}

// How far along a track a point is, for each straight that passes it.
fn mileposts(track: Track, point: Point) -> List<F64> {
  straights = track.segments()
  var found = List<F64>()
  for i, straight in straights {
    if straight.is_within(1, point) {
      found.push(length(straights[..i]) + straight.from.distance(point))
    }
  }

  found
}

// Tracks that nearly touch are joined, so a step this short may cross the gap.
fn is_hop(step: Segment) -> Bool { step.from.is_within(joined, step.to) }

fn runs_along(step: Segment, straight: Segment) -> Bool {
  straight.is_within(1, step.from) and straight.is_within(1, step.to)
}

fn as_driven(step: Segment, straight: Segment) -> Segment {
  if straight.forward(step.to) > straight.forward(step.from) {
    straight
  } else {
    Segment(straight.to, straight.from)
  }
}

// Whether a step goes along a straight, in a direction that's within 60 degrees of a bearing.
fn heads(step: Segment, straight: Segment, bearing: Bearing) -> Bool {
  if not runs_along(step, straight) { return false }
  way = as_driven(step, straight)
  progress = match bearing {
    :north => way.from.y - way.to.y
    :east => way.to.x - way.from.x
    :south => way.to.y - way.from.y
    :west => way.from.x - way.to.x
  }

  F64(progress) >= way.length() / 2.0
}

fn entries(drives: [Drive]) -> Int {
  drives.sum(drive => drive.directions.count(direction => direction is :enter(_)))
}

// Counts the separate networks of track that the round uses, by giving each one a single gate.
fn networks_used(drives: [Drive], tracks: [Track]) -> Int {
  var seen = Orchard { tracks }
  for run in drives.flat_map(drive => drive.runs) {
    track = tracks.find_where(it => it.is_within(1, run[0])) else panic("a run starts on a track")
    if not access.connections(seen, :dry)[track] {
      seen.gates.push(Gate { name: "", at: tracks[track].points[0] })
    }
  }

  seen.gates.size
}

test "the drawn orchards have long rounds, and tracks that don't join" {
  plans = List.filled_by(40, seed => drawn_plan(u32(seed)))
  expect plans.count(it => it.drops.size >= 6) >= 20
  expect plans.count(it => entries(Delivery(it).drives) > 1) >= 4
}

test "the sample's round can be driven" { check_round(sample.sample_plan()) }

test "on any drawn orchard, the directions lead from a gate, past each stop, to a gate" (
  seed: u32,
) {
  check_round(drawn_plan(seed))
  check_round(locked_plan(seed))
}

// In the rain, the driver's map has no dirt tracks at all.
test "on any drawn orchard, each trip of a pickup can be driven, and a wet one keeps to gravel" (
  seed: u32,
  weather: Weather,
) {
  check_trips(drawn_plan(seed), weather, TripLimit.of(seed % 6))
  check_trips(locked_plan(seed), weather, TripLimit.of(seed % 6))
}

fn check_trips(take plan: Plan, weather: Weather, limit: TripLimit?) {
  plan.pallets_per_trip = limit
  open = if weather == :rain { gravel_only(plan.orchard) } else { plan.orchard }
  pickup = Pickup(plan, weather)
  for trip in pickup.trips {
    check_drives(trip.drives, trip.lifts.map(lift => pickup.stops[lift.stop]), open)
  }
}

fn bearings_and_distances(plan: Plan) -> List<(Bearing, F64)> {
  Delivery(plan).drives.flat_map(drive => drive.directions).filter_map(direction => {
    if direction is :follow(_, bearing, meters, _) { some((bearing, meters)) } else { none }
  })
}

test "what the tracks are called makes no difference to the turns" (seed: u32) {
  plan = drawn_plan(seed)
  var renamed = copy plan
  renamed.change_orchard(it => {
    for edit track in it.tracks { track.name = "Lane" }
  })

  expect bearings_and_distances(renamed) == bearings_and_distances(plan)
}

test "a locked gate isn't taken for an unlocked one of the same name" (seed: u32) {
  var plan = locked_plan(seed)
  plan.change_orchard(it => {
    for edit gate in it.gates { gate.name = "Gate" }
  })

  check_round(plan)
}
