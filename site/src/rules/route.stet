// The way from one stop to the next, as a line for the map and as directions for the driver.
import ./forks { Arm, Departure }
import ./geometry { Bearing, Point, Segment, Side }
import ./orchard { Orchard, Weather }
import ./roads { Node, Roads, longest_hop, public_road }

// A track is followed from the bearing that the truck sets off on, and by `fork` if two of its ways
// have that bearing.
pub type Direction =
  | enter(gate: Text)
  | follow(track: Text, bearing: Bearing, meters: F64, fork: Side?)
  | leave(gate: Text)

// The driver isn't told of these.
pub fn Direction.is_hop(self) -> Bool { self is :follow(_, _, meters, _) and meters <= longest_hop }

// The way to a stop from the one before. `runs` has more than one line if the truck has to go round
// by the public road. `facing` is the straight on which the last direction that's told ends.
pub data Drive {
  directions: List<Direction> = [],
  runs: List<List<Point>> = [],
  facing: Segment? = none,
}

// In the rain, every track that the driver is told to follow is gravel.
pub spec fn keeps_off_wet_dirt(drive: Drive, orchard: Orchard, weather: Weather) -> Bool {
  weather == :dry or every direction in drive.directions {
    if direction is :follow(name, _, _, _) {
      any track in orchard.tracks { track.name == name and track.surface == :gravel }
    }
  }
}

// Every gate that the driver is told to go through, either way, is unlocked.
pub spec fn needs_no_key(drive: Drive, orchard: Orchard) -> Bool {
  every direction in drive.directions {
    if direction is :enter(name) | :leave(name) {
      any gate in orchard.gates { gate.name == name and not gate.is_locked }
    }
  }
}

// Where the truck has got to with one direction. `on_track` is how far it has gone without counting
// hops, since there can be several in a row at a junction.
type Progress {
  track: Size = 0,
  milepost: F64 = 0.0,
  on_track: F64 = 0.0,
  start: Size = 0,
  // How each direction so far set off, by its place in the drive.
  departures: Map<Int, Departure> = Map(),
}

pub fn Drive.along(path: [Size], roads: Roads) -> Drive {
  claim keeps_off_wet_dirt(result, roads.orchard, roads.weather)
  claim needs_no_key(result, roads.orchard)

  orchard = roads.orchard
  var drive = Drive {}, progress = Progress {}
  for i in 1..path.size {
    (from, to) = (roads.nodes[path[i - 1]], roads.nodes[path[i]])
    if path[i - 1] == public_road {
      drive.directions.push(:enter(orchard.gates[roads.gates[path[i]]].name))
      drive.runs.push([to.at])
      drive.facing = none
    } else if path[i] == public_road {
      drive.directions.push(:leave(orchard.gates[roads.gates[path[i - 1]]].name))
    } else if from.at != to.at {
      drive.follow(orchard.tracks[to.track].name, roads, path[i - 1], to, edit progress)
    }
  }

  for i, departure in progress.departures {
    if drive.directions[i] is :follow(name, bearing, meters, _) {
      drive.directions[i] = :follow(name, bearing, meters, departure.fork(roads, bearing, meters))
    }
  }

  drive
}

// Adds a step to the last direction, or starts another if the truck has to turn off.
fn Drive.follow(edit self, name: Str, roads: Roads, node: Size, to: Node, edit progress: Progress) {
  from = roads.nodes[node]
  (step, way, milepost) = (Segment(from.at, to.at), roads.straight(from, to), roads.milepost(to))
  if @runs.is_empty() { @runs.push([step.from]) }
  @runs[@runs.size - 1].push(step.to)

  // Where a track meets itself, the truck can turn off without leaving it.
  has_set_off = progress.on_track > longest_hop
  skipped = (milepost - progress.milepost).abs() - step.length()
  turns_off = to.track != progress.track or (has_set_off and skipped > longest_hop)
  if @directions.last() is some(:follow(_, bearing, so_far, _)) and not turns_off {
    setting_off = if has_set_off { bearing } else { way.map(it => it.bearing()) else bearing }
    @directions[@directions.size - 1] = :follow(name, setting_off, so_far + step.length(), none)
  } else {
    (progress.on_track, progress.start) = (0.0, node)
    @directions.push(:follow(name, (way else step).bearing(), step.length(), none))
  }

  if way is not none and progress.on_track <= longest_hop {
    sense = if milepost > roads.milepost(from) { 1.0 } else { -1.0 }
    arm = Arm { milepost: roads.milepost(from) - sense * progress.on_track, sense }
    progress.departures[@directions.size - 1] = Departure {
      node: progress.start,
      track: to.track,
      arm,
    }
  }

  (progress.track, progress.milepost) = (to.track, milepost)
  if way is not none { progress.on_track += step.length() }
  if not @directions[@directions.size - 1].is_hop() { @facing = way }
}

pub fn Drive.steps(self) -> List<Segment> { @runs.flat_map(run => geometry.segments(run)) }

pub fn length(drives: [Drive]) -> F64 {
  drives.flat_map(drive => drive.steps()).sum(step => step.length())
}

// Which side of the truck a drop is on after these drives. It's none if the drop is straight ahead,
// or the truck isn't far enough in to have a heading.
pub fn side_after(drives: [Drive], drop: Point) -> Side? {
  moved = try drives.last_where(drive => drive.directions.any(it => not it.is_hop()))
  facing = try moved.facing
  meters_right = F64(facing.rightward(drop)) / facing.length()
  if meters_right.abs() <= longest_hop { return none }
  if meters_right > 0.0 { :right } else { :left }
}
