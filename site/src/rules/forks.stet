// Telling apart the ways along one track that set off from the same place on the same bearing.
import ./geometry { Bearing, Point, Segment, Side }
import ./orchard { joining_distance }
import ./roads { Roads, longest_hop, public_road }

// Ways that keep this close are one, as where a track has been drawn back over itself.
const least_gap = 2.0

// A direction starts at the node `start`. The truck takes its arm in going from `from` to `to`,
// when it has already driven this far along the track.
pub data Departure { start: Size, from: Size, to: Size, driven: F64 }

// A node by the start of a direction, and how far the truck has driven along its track to get
// there.
data Approach { node: Size, driven: F64 = 0.0 }

// A way along a track. `sense` is 1 if its mileposts go up from this one, and -1 if they go down.
data Arm { milepost: F64, sense: F64 }

// An arm is measured from where the truck joined the track.
fn Arm.new(roads: Roads, approach: Approach, sense: F64) -> Arm {
  Arm { milepost: roads.milepost(roads.nodes[approach.node]) - sense * approach.driven, sense }
}

// It's none if there's no other arm with this bearing, or if there's one on each side.
pub fn Departure.fork(self, roads: Roads, bearing: Bearing, meters: F64) -> Side? {
  (from, to) = (roads.nodes[@from], roads.nodes[@to])
  sense = if roads.milepost(to) > roads.milepost(from) { 1.0 } else { -1.0 }
  taken = Arm(roads, Approach { node: @from, driven: @driven }, sense)
  straights = roads.orchard.tracks[to.track].segments()
  others = arms_at(roads, @start, to.track).filter(other => {
    not other.is_same_as(taken)
      and other.after(straights, longest_hop)?.straight.bearing() == bearing
  })

  sides = others.filter_map(other => taken.side_of(other, straights, meters))
  if sides.has(:left) == sides.has(:right) { return none }
  if sides.has(:right) { :left } else { :right }
}

// Both ways along each pass that a track makes by the start.
fn arms_at(roads: Roads, start: Size, track: Size) -> List<Arm> {
  passes_by(roads, start)
    .filter(pass => roads.nodes[pass.node].track == track)
    .flat_map(pass => [1.0, -1.0].map(sense => Arm(roads, pass, sense)))
}

// Where the truck first meets each pass of any track, as it searches out from the start by the hops
// that the driver isn't told of.
fn passes_by(roads: Roads, start: Size) -> List<Approach> {
  var passes = with_its_gate(roads, start).map(node => Approach { node })
  var unvisited = copy passes, seen = Set.of(passes.map(pass => pass.node))
  while unvisited.pop() is some(here) {
    for node in roads.neighbors(here.node) {
      if node == public_road or seen.has(node) { continue }
      (from, to) = (roads.nodes[here.node], roads.nodes[node])
      passage = roads.passage(from, to)
      driven = match passage {
        :keeps_to_track => here.driven + roads.meters_along(from, to)
        :cuts_across => here.driven
        :changes_track => 0.0
      }

      if driven > longest_hop { continue }
      seen.add(node)
      unvisited.push(Approach { node, driven })
      if passage != :keeps_to_track { passes.push(Approach { node, driven }) }
    }
  }

  passes
}

// A node, and then any others that the same gate leads to.
fn with_its_gate(roads: Roads, start: Size) -> List<Size> {
  var nodes: List<Size> = [start]
  for node, gate in roads.gates {
    if node != start and roads.gates.get(start) == gate { nodes.push(node) }
  }

  nodes
}

// The truck can get onto the same arm a hop before the place, or a hop after it.
fn Arm.is_same_as(self, other: Arm) -> Bool {
  @sense == other.sense and (@milepost - other.milepost).abs() <= 2.0 * longest_hop
}

// Which side the other arm is on, where the two first part or else where the drive or an arm ends.
fn Arm.side_of(self, other: Arm, straights: [Segment], meters: F64) -> Side? {
  var driven = longest_hop, right = 0.0
  while driven <= meters and right.abs() <= F64(joining_distance) {
    (own, theirs) =
      (@after(straights, driven) else break, other.after(straights, driven) else break)
    right = F64(own.straight.rightward(theirs.at)) / own.straight.length()
    driven += 1.0
  }

  if right.abs() <= least_gap { return none }
  if right > 0.0 { :right } else { :left }
}

// `straight` points the way that it's driven.
data Position { at: Point, straight: Segment }

// Where the truck is once it has gone this far. It's none if the track goes no further.
fn Arm.after(self, straights: [Segment], meters: F64) -> Position? {
  var rest = @milepost + @sense * meters
  for straight in straights {
    length = straight.length()
    is_ahead = if @sense > 0.0 { 0.0 <= rest < length } else { 0.0 < rest <= length }
    if is_ahead {
      return Position {
        at: straight.point_at(rest / length),
        straight: if @sense > 0.0 { straight } else { Segment(straight.to, straight.from) },
      }
    }

    rest -= length
  }

  none
}
