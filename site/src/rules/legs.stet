// Cuts the way along the tracks into legs, each of which the driver follows without turning off.
import ./access { is_connected }
import ./forks { Departure }
import ./geometry { Bearing, Segment, Side }
import ./roads { Roads, longest_hop, public_road }

// A move from a node to its neighbor. `straight` is the part of the track that it's on, or none for
// a hop across a gap.
data Step { from: Size, to: Size, line: Segment, straight: Segment? }

// It has at least one step, and the first may be a hop from another track.
pub type Leg { pub readonly track: Size, steps: List<Step> }

pub fn along(nodes: [Size], roads: Roads) -> List<Leg> {
  proved require every node in nodes { node != public_road }
  claim every leg in result { is_connected(roads.orchard, roads.weather, leg.track) }

  var legs = List<Leg>()
  for i in 1..nodes.size {
    (from, to) = (roads.nodes[nodes[i - 1]], roads.nodes[nodes[i]])
    if from.at == to.at { continue }
    step = Step {
      from: nodes[i - 1],
      to: nodes[i],
      line: Segment(from.at, to.at),
      straight: roads.straight(from, to),
    }

    if legs.last() is some(leg) and not leg.turns_off(step, roads) {
      legs[legs.size - 1].steps.push(step)
    } else {
      legs.push(Leg { track: to.track, steps: [step] })
    }
  }

  legs
}

// Cutting across is no turn until the truck is under way, since a junction can take several hops.
fn Leg.turns_off(self, next: Step, roads: Roads) -> Bool {
  match roads.passage(roads.nodes[@last_step().to], roads.nodes[next.to]) {
    :keeps_to_track => false
    :cuts_across => @steps.sum(step => step.meters_on_track()) > longest_hop
    :changes_track => true
  }
}

fn Step.meters_on_track(self) -> F64 {
  if @straight is none { 0.0 } else { @line.length() }
}

fn Leg.last_step(self) -> Step { @steps[@steps.size - 1] }

pub fn Leg.last_straight(self) -> Segment? { @last_step().straight }

pub fn Leg.meters(self) -> F64 { @steps.sum(step => step.line.length()) }

// The bearing to set off on, and the fork if that isn't enough. A leg that's all hops has no fork.
pub fn Leg.setting_off(self, roads: Roads) -> (Bearing, Side?) {
  (departure, straight) = @departure() else return (@steps[0].line.bearing(), none)
  (straight.bearing(), departure.fork(roads, straight.bearing(), @meters()))
}

// The last step on the track that starts within a hop of the leg's start, and the straight it's on.
fn Leg.departure(self) -> (Departure, Segment)? {
  var found: (Departure, Segment)? = none, driven = 0.0
  for step in @steps {
    if driven > longest_hop { break }
    straight = step.straight else continue
    found = (Departure { start: @steps[0].from, from: step.from, to: step.to, driven }, straight)
    driven += step.line.length()
  }

  found
}
