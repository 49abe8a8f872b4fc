// The way from one stop to the next, as a line for the map and as directions for the driver.
import ./geometry { Bearing, Point, Segment, Side }
import ./legs { Leg }
import ./orchard { Orchard, Weather }
import ./roads { Roads, longest_hop, public_road }

// A track is followed from the bearing that the truck sets off on, and by `fork` if two of its ways
// have that bearing.
pub type Direction =
  | enter(gate: Text)
  | follow(track: Text, bearing: Bearing, meters: F64, fork: Side?)
  | leave(gate: Text)

// The driver isn't told of these.
pub fn Direction.is_hop(self) -> Bool { self is :follow(_, _, meters, _) and meters <= longest_hop }

// The way to a stop from the one before. `runs` has more than one line if the truck has to go round
// by the public road. `facing` is the straight on which the last direction that's told ends.
pub data Drive {
  directions: List<Direction> = [],
  runs: List<List<Point>> = [],
  facing: Segment? = none,
}

// In the rain, every track that the driver is told to follow is gravel.
pub spec fn keeps_off_wet_dirt(drive: Drive, orchard: Orchard, weather: Weather) -> Bool {
  weather == :dry or every direction in drive.directions {
    if direction is :follow(name, _, _, _) {
      any track in orchard.tracks { track.name == name and track.surface == :gravel }
    }
  }
}

// Every gate that the driver is told to go through, either way, is unlocked.
pub spec fn needs_no_key(drive: Drive, orchard: Orchard) -> Bool {
  every direction in drive.directions {
    if direction is :enter(name) | :leave(name) {
      any gate in orchard.gates { gate.name == name and not gate.is_locked }
    }
  }
}

// `path` is the nodes that the truck goes through, of which any may be the public road.
pub fn Drive.along(path: [Size], roads: Roads) -> Drive {
  claim keeps_off_wet_dirt(result, roads.orchard, roads.weather)
  claim needs_no_key(result, roads.orchard)

  var drive = Drive {}
  visits = split_at_public_road(path)
  for i, nodes in visits {
    if nodes.is_empty() { continue }
    (comes_in, goes_out) = (i > 0, i < visits.size - 1)
    if comes_in {
      drive.directions.push(:enter(gate_name(roads, nodes[0])))
      drive.facing = none
    }

    for leg in legs.along(nodes, roads) {
      direction = follow(leg, roads)
      if not direction.is_hop() { drive.facing = leg.last_straight() }
      drive.directions.push(direction)
    }

    if goes_out {
      drive.directions.push(:leave(gate_name(roads, nodes[nodes.size - 1])))
    }

    run = line_through(nodes, roads)
    if comes_in or run.size > 1 { drive.runs.push(run) }
  }

  drive
}

// The nodes before, between and after the times that a path is on the public road.
fn split_at_public_road(path: [Size]) -> List<List<Size>> {
  var visits: List<List<Size>> = [[]]
  for node in path {
    if node == public_road { visits.push([]) } else { visits[visits.size - 1].push(node) }
  }

  visits
}

fn gate_name(roads: Roads, node: Size) -> Text { roads.orchard.gates[roads.gates[node]].name }

fn follow(leg: Leg, roads: Roads) -> Direction {
  (bearing, fork) = leg.setting_off(roads)
  :follow(roads.orchard.tracks[leg.track].name, bearing, leg.meters(), fork)
}

// Where tracks meet, several nodes are at one point.
fn line_through(nodes: [Size], roads: Roads) -> List<Point> {
  var points = List<Point>()
  for node in nodes {
    at = roads.nodes[node].at
    if points.last() != at { points.push(at) }
  }

  points
}

pub fn Drive.steps(self) -> List<Segment> { @runs.flat_map(run => geometry.segments(run)) }

pub fn length(drives: [Drive]) -> F64 {
  drives.flat_map(drive => drive.steps()).sum(step => step.length())
}

// Which side of the truck a drop is on after these drives. It's none if the drop is straight ahead,
// or the truck isn't far enough in to have a heading.
pub fn side_after(drives: [Drive], drop: Point) -> Side? {
  moved = try drives.last_where(drive => drive.directions.any(it => not it.is_hop()))
  facing = try moved.facing
  meters_right = F64(facing.rightward(drop)) / facing.length()
  if meters_right.abs() <= longest_hop { return none }
  if meters_right > 0.0 { :right } else { :left }
}
