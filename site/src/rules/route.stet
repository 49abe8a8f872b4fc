// The driver's round: in at a gate, a stop at each drop, and out again.
import ./forks { Arm, Departure }
import ./geometry { Bearing, Point, Segment }
import ./orchard { Orchard, Weather, joining_distance }
import ./plan { Plan }
import ./roads { Node, Roads, Ways, public_road }
import ./tour

// A step that's no longer than this may be a sideways hop between two tracks that nearly touch, so
// it says nothing about which way the truck is facing.
pub const longest_hop = F64(joining_distance + 1)

pub data Stop { at: Point, pallets: Int, left_aboard: Int }

// A track is followed from the bearing that the truck sets off on, and by `fork` if two of its ways
// have that bearing.
pub type Direction =
  | enter(gate: Text)
  | follow(track: Text, bearing: Bearing, meters: F64, fork: Side?)
  | leave(gate: Text)

// The driver isn't told of these.
pub fn Direction.is_hop(self) -> Bool { self is :follow(_, _, meters, _) and meters <= longest_hop }

pub type Side = left | right

// The way to a stop from the one before. `runs` has more than one line if the truck has to go round
// by the public road. `facing` is the straight on which the last direction that's told ends.
pub data Drive {
  directions: List<Direction> = [],
  runs: List<List<Point>> = [],
  facing: Segment? = none,
}

// In the rain, every track that the driver is told to follow is gravel.
pub spec fn keeps_off_wet_dirt(drive: Drive, orchard: Orchard, weather: Weather) -> Bool {
  weather == :dry or every direction in drive.directions {
    if direction is :follow(name, _, _, _) {
      any track in orchard.tracks { track.name == name and track.surface == :gravel }
    }
  }
}

// Every gate that the driver is told to go through, either way, is unlocked.
pub spec fn needs_no_key(drive: Drive, orchard: Orchard) -> Bool {
  every direction in drive.directions {
    if direction is :enter(name) | :leave(name) {
      any gate in orchard.gates { gate.name == name and not gate.is_locked }
    }
  }
}

// There's a drive to each stop, and then one to the way out.
pub data Route { stops: List<Stop>, drives: List<Drive> }

pub fn Route.new(plan: Plan) -> Route {
  // Every drop is a stop, just once, and gets its own pallets.
  claim is_permutation(result.stops.map(stop => stop.at), plan.drops.keys())
  claim every stop in result.stops { stop.pallets == plan.pallets_at(stop.at) }

  // The driver is never told to set down more than is on the truck, and leaves with the spares.
  claim every i, stop in result.stops {
    stop.left_aboard == plan.load - result.stops[..i + 1].sum(it => it.pallets)
  }

  claim every stop in result.stops { stop.left_aboard >= 0 }
  claim if result.stops.last() is some(last) { last.left_aboard == plan.aboard }

  claim every drive in result.drives { needs_no_key(drive, plan.orchard) }

  round = Round(plan.orchard, :dry, plan.drops.keys())
  Route {
    stops: count_down(plan, round.stops),
    drives: round.drives(List.filled_by(round.stops.size, stop => stop)),
  }
}

// Some drops in the order to visit them, and the ways between them.
pub type Round {
  pub readonly stops: List<Point>,
  pub readonly roads: Roads,
  // The nodes where the truck pulls up, and last of all the public road.
  places: List<Size>,
  // The ways from each of those places.
  ways: List<Ways>,
  // The place that each stop is at.
  order: List<Int>,
}

// A truck has to be able to reach each drop in this weather.
pub fn Round.new(orchard: Orchard, weather: Weather, drops: [Point]) -> Round {
  claim is_permutation(result.stops, drops)
  claim identical(result.roads.orchard, orchard) and result.roads.weather == weather

  // Sorting makes the route depend on where the drops are, and not on which was made first.
  sorted = drops.sorted_by(at => (at.x, at.y))
  roads = Roads(orchard, weather, sorted)
  places = List.filled_by(sorted.size + 1, i => roads.halts.get(i) else public_road)
  ways = places.map(node => roads.ways_from(node))
  order = tour.order(ways.map(from => places.map(node => from.costs[node])))
  Round { stops: arranged(sorted, order), roads, places, ways, order }
}

// The shortest drive to each of these stops in turn, in from any unlocked gate, and then one out to
// any.
pub fn Round.drives(self, stops: [Size]) -> List<Drive> {
  claim result.size == stops.size + 1
  claim every drive in result { keeps_off_wet_dirt(drive, @roads.orchard, @roads.weather) }
  claim every drive in result { needs_no_key(drive, @roads.orchard) }

  outside = @places.size - 1
  trip = [outside] + stops.map(stop => @order[stop]) + [outside]
  paths = List.filled_by(stops.size + 1, i => @ways[trip[i]].path_to(@places[trip[i + 1]]))
  paths.map(path => Drive.along(path, @roads))
}

fn arranged(drops: [Point], order: [Int]) -> List<Point> {
  proved require is_permutation(order, range_list(0, drops.size))
  claim is_permutation(result, drops)

  order.map(i => drops[i])
}

fn count_down(plan: Plan, drops: [Point]) -> List<Stop> {
  proved require is_permutation(drops, plan.drops.keys())
  claim result.map(stop => stop.at) == drops
  claim every stop in result {
    stop.pallets == plan.pallets_at(stop.at) and stop.left_aboard >= 0
  }

  claim every i, stop in result {
    stop.left_aboard == plan.load - result[..i + 1].sum(it => it.pallets)
  }

  claim if result.last() is some(last) { last.left_aboard == plan.aboard }

  var stops = List<Stop>(), left_aboard = Int(plan.load)
  for done, at in drops {
    invariant left_aboard == plan.aboard + drops[done..].sum(it => Int(plan.pallets_at(it)))
    invariant left_aboard == plan.load - stops.sum(it => it.pallets)

    left_aboard -= plan.pallets_at(at)
    stops.push(Stop { at, pallets: plan.pallets_at(at), left_aboard })
  }

  stops
}

// Where the truck has got to with one direction. `on_track` is how far it has gone without counting
// hops, since there can be several in a row at a junction.
type Progress {
  track: Size = 0,
  milepost: F64 = 0.0,
  on_track: F64 = 0.0,
  start: Size = 0,
  // How each direction so far set off, by its place in the drive.
  departures: Map<Int, Departure> = Map(),
}

fn Drive.along(path: [Size], roads: Roads) -> Drive {
  claim keeps_off_wet_dirt(result, roads.orchard, roads.weather)
  claim needs_no_key(result, roads.orchard)

  orchard = roads.orchard
  var drive = Drive {}, progress = Progress {}
  for i in 1..path.size {
    (from, to) = (roads.nodes[path[i - 1]], roads.nodes[path[i]])
    if path[i - 1] == public_road {
      drive.directions.push(:enter(orchard.gates[roads.gates[path[i]]].name))
      drive.runs.push([to.at])
      drive.facing = none
    } else if path[i] == public_road {
      drive.directions.push(:leave(orchard.gates[roads.gates[path[i - 1]]].name))
    } else if from.at != to.at {
      drive.follow(orchard.tracks[to.track].name, roads, path[i - 1], to, edit progress)
    }
  }

  for i, departure in progress.departures {
    if drive.directions[i] is :follow(name, bearing, meters, _) {
      drive.directions[i] = :follow(name, bearing, meters, departure.fork(roads, bearing, meters))
    }
  }

  drive
}

// Adds a step to the last direction, or starts another if the truck has to turn off.
fn Drive.follow(edit self, name: Str, roads: Roads, node: Size, to: Node, edit progress: Progress) {
  from = roads.nodes[node]
  (step, way, milepost) = (Segment(from.at, to.at), roads.straight(from, to), roads.milepost(to))
  if @runs.is_empty() { @runs.push([step.from]) }
  @runs[@runs.size - 1].push(step.to)

  // Where a track meets itself, the truck can turn off without leaving it.
  has_set_off = progress.on_track > longest_hop
  skipped = (milepost - progress.milepost).abs() - step.length()
  turns_off = to.track != progress.track or (has_set_off and skipped > longest_hop)
  if @directions.last() is some(:follow(_, bearing, so_far, _)) and not turns_off {
    setting_off = if has_set_off { bearing } else { way.map(it => it.bearing()) else bearing }
    @directions[@directions.size - 1] = :follow(name, setting_off, so_far + step.length(), none)
  } else {
    (progress.on_track, progress.start) = (0.0, node)
    @directions.push(:follow(name, (way else step).bearing(), step.length(), none))
  }

  if way is not none and progress.on_track <= longest_hop {
    sense = if milepost > roads.milepost(from) { 1.0 } else { -1.0 }
    arm = Arm { milepost: roads.milepost(from) - sense * progress.on_track, sense }
    progress.departures[@directions.size - 1] = Departure {
      node: progress.start,
      track: to.track,
      arm,
    }
  }

  (progress.track, progress.milepost) = (to.track, milepost)
  if way is not none { progress.on_track += step.length() }
  if not @directions[@directions.size - 1].is_hop() { @facing = way }
}

pub fn Drive.steps(self) -> List<Segment> { @runs.flat_map(run => geometry.segments(run)) }

pub fn length(drives: [Drive]) -> F64 {
  drives.flat_map(drive => drive.steps()).sum(step => step.length())
}

pub fn Route.meters(self) -> F64 { length(@drives) }

// Which side of the truck a drop is on after these drives. It's none if the drop is straight ahead,
// or the truck isn't far enough in to have a heading.
pub fn side_after(drives: [Drive], drop: Point) -> Side? {
  moved = try drives.last_where(drive => drive.directions.any(it => not it.is_hop()))
  facing = try moved.facing
  meters_right = F64(facing.rightward(drop)) / facing.length()
  if meters_right.abs() <= longest_hop { return none }
  if meters_right > 0.0 { :right } else { :left }
}

pub fn Route.side(self, stop: Size) -> Side? { side_after(@drives[..stop + 1], @stops[stop].at) }
