// Telling apart the ways along one track that set off from the same place on the same bearing.
import ./geometry { Bearing, Point, Segment, Side }
import ./orchard { joining_distance }
import ./roads { Roads, longest_hop, public_road }

// Ways that keep this close are one, as where a track has been drawn back over itself.
const least_gap = 2.0

// A way along a track. `sense` is 1 if its mileposts go up from this one, and -1 if they go down.
pub data Arm { milepost: F64, sense: F64 }

// The node where a direction starts, and the arm of which track it takes.
pub data Departure { node: Size, track: Size, arm: Arm }

// It's none if there's no other arm with this bearing, or if there's one on each side.
pub fn Departure.fork(self, roads: Roads, bearing: Bearing, meters: F64) -> Side? {
  straights = roads.orchard.tracks[@track].segments()
  others = arms_at(roads, @node, @track).filter(other => {
    not other.is_same_as(@arm)
      and other.after(straights, longest_hop)?.straight.bearing() == bearing
  })

  sides = others.filter_map(other => @arm.side_of(other, straights, meters))
  if sides.has(:left) == sides.has(:right) { return none }
  if sides.has(:right) { :left } else { :right }
}

// Both ways along each pass that a track makes by a place. The place is all that the truck can
// reach from a node, or from its gate, by the hops that the driver isn't told of.
fn arms_at(roads: Roads, start: Size, track: Size) -> List<Arm> {
  var passes: List<(Size, F64)> = [(start, 0.0)]
  for node, gate in roads.gates {
    if node != start and roads.gates.get(start) == gate { passes.push((node, 0.0)) }
  }

  // With each node goes how far the truck has driven along its track to get there.
  var unvisited = copy passes, seen = Set.of(passes.map(pass => pass.0))
  while unvisited.pop() is some((node, driven)) {
    for next in roads.neighbors(node) {
      if next == public_road or seen.has(next) { continue }
      (from, to) = (roads.nodes[node], roads.nodes[next])
      along = (roads.milepost(to) - roads.milepost(from)).abs()
      is_turning = to.track != from.track or along - from.at.distance(to.at) > longest_hop
      further = if to.track != from.track {
        0.0
      } else if is_turning {
        driven
      } else {
        driven + along
      }

      if further > longest_hop { continue }
      seen.add(next)
      unvisited.push((next, further))
      if is_turning { passes.push((next, further)) }
    }
  }

  passes.filter(pass => roads.nodes[pass.0].track == track).flat_map(((node, driven)) => {
    [1.0, -1.0].map(sense => Arm {
      milepost: roads.milepost(roads.nodes[node]) - sense * driven,
      sense,
    })
  })
}

// The truck can get onto the same arm a hop before the place, or a hop after it.
fn Arm.is_same_as(self, other: Arm) -> Bool {
  @sense == other.sense and (@milepost - other.milepost).abs() <= 2.0 * longest_hop
}

// Which side the other arm is on, where the two first part or else where the drive or an arm ends.
fn Arm.side_of(self, other: Arm, straights: [Segment], meters: F64) -> Side? {
  var driven = longest_hop, right = 0.0
  while driven <= meters and right.abs() <= F64(joining_distance) {
    (own, theirs) =
      (@after(straights, driven) else break, other.after(straights, driven) else break)
    right = F64(own.straight.rightward(theirs.at)) / own.straight.length()
    driven += 1.0
  }

  if right.abs() <= least_gap { return none }
  if right > 0.0 { :right } else { :left }
}

// `straight` points the way that it's driven.
data Position { at: Point, straight: Segment }

// Where the truck is once it has gone this far. It's none if the track goes no further.
fn Arm.after(self, straights: [Segment], meters: F64) -> Position? {
  var rest = @milepost + @sense * meters
  for straight in straights {
    length = straight.length()
    is_ahead = if @sense > 0.0 { 0.0 <= rest < length } else { 0.0 < rest <= length }
    if is_ahead {
      return Position {
        at: straight.point_at(rest / length),
        straight: if @sense > 0.0 { straight } else { Segment(straight.to, straight.from) },
      }
    }

    rest -= length
  }

  none
}
