// The tracks as a graph, for finding the shortest drive between two places.
import ./access { is_connected }
import ./geometry { Point, Segment }
import ./orchard { Orchard, Weather, joining_distance }

// The graph's first node stands for the public road, which leads to every unlocked gate.
pub const public_road = 0

// A step that's no longer than this may be a sideways hop between two tracks that nearly touch, so
// it says nothing about which way the truck is facing.
pub const longest_hop = F64(joining_distance + 1)

// Going through a gate costs more than any drive inside, so the truck only goes round by the public
// road when the tracks don't join.
const gate_cost = 1_000_000.0

// A straight piece of a connected track, how far along that it starts, and the nodes that are on
// it.
type Stretch { track: Size, milepost: F64, segment: Segment, nodes: List<Size> = [] }

data Link { to: Size, cost: F64 }

pub type Node {
  pub readonly at: Point,
  pub readonly track: Size,
  stretch: Size,
  links: List<Link> = [],
}

pub type Roads {
  pub readonly orchard: Orchard,
  pub readonly weather: Weather,
  pub readonly nodes: List<Node>,
  // For each drop, the node where the truck pulls up.
  pub readonly halts: List<Size> = [],
  // The gate that each of the public road's neighbors is at.
  pub readonly gates: Map<Size, Size> = Map(),
  stretches: List<Stretch>,
}
  // It has nothing but the public road and the tracks that a truck can get onto in this weather.
  claim every stretch in @stretches { is_connected(@orchard, @weather, stretch.track) }
  claim every i, node in @nodes {
    i == public_road or is_connected(@orchard, @weather, node.track)
  }
  // The public road leads to no locked gate.
  claim every _, gate in @gates {
    gate < @orchard.gates.size and not @orchard.gates[gate].is_locked
  }

// A truck has to be able to reach each drop in this weather.
pub fn Roads.new(orchard: Orchard, weather: Weather, drops: [Point]) -> Roads {
  claim identical(result.orchard, orchard) and result.weather == weather

  var roads = Roads {
    orchard,
    weather,
    nodes: [Node { at: Point(0, 0), track: 0, stretch: 0 }],
    stretches: stretches(orchard, weather),
  }

  roads.join_stretches()
  for index, gate in orchard.gates {
    if not gate.is_locked { roads.add_gate(index, gate.at) }
  }

  for drop in drops { roads.add_halt(drop) }
  roads.link_along_stretches()
  roads
}

fn stretches(orchard: Orchard, weather: Weather) -> List<Stretch> {
  var found = List<Stretch>()
  for track, is_reached in access.connections(orchard, weather) {
    if not is_reached { continue }
    var milepost = 0.0
    for segment in orchard.tracks[track].segments() {
      found.push(Stretch { track, milepost, segment })
      milepost += segment.length()
    }
  }

  found
}

// The node at a stretch's closest approach to a point, which is added if it's new.
fn Roads.node_on(edit self, index: Size, near: Point) -> Size {
  edit stretch = @stretches[index]
  at = stretch.segment.closest_to(near)
  for node in stretch.nodes {
    if @nodes[node].at == at { return node }
  }

  stretch.nodes.push(@nodes.size)
  @nodes.push(Node { at, track: stretch.track, stretch: index })
  @nodes.size - 1
}

fn Roads.link(edit self, a: Size, b: Size) {
  cost = if a == public_road { gate_cost } else { @nodes[a].at.distance(@nodes[b].at) }
  @nodes[a].links.push(Link { to: b, cost })
  @nodes[b].links.push(Link { to: a, cost })
}

fn Roads.join_stretches(edit self) {
  for a in 0..@stretches.size {
    for b in 0..a {
      for point in @stretches[a].segment.meeting_points(@stretches[b].segment, joining_distance) {
        (on_a, on_b) = (@node_on(a, point), @node_on(b, point))
        @link(on_a, on_b)
      }
    }
  }
}

fn Roads.add_gate(edit self, gate: Size, at: Point) {
  proved require gate < @orchard.gates.size and not @orchard.gates[gate].is_locked

  for index in 0..@stretches.size {
    if not @stretches[index].segment.is_within(joining_distance, at) { continue }
    node = @node_on(index, at)
    @gates[node] = gate
    @link(public_road, node)
  }
}

fn Roads.add_halt(edit self, drop: Point) {
  indexes = List.filled_by(@stretches.size, index => index)
  closest = indexes.min_by(index => @stretches[index].segment.squared_distance(drop))
  halt = @node_on(closest else panic("a drop is beside a connected track"), drop)
  @halts.push(halt)
}

fn Roads.link_along_stretches(edit self) {
  for stretch in copy @stretches {
    in_order = stretch.nodes.sorted_by(node => stretch.segment.forward(@nodes[node].at))
    for i in 1..in_order.size { @link(in_order[i - 1], in_order[i]) }
  }
}

pub fn Roads.neighbors(self, node: Size) -> List<Size> { @nodes[node].links.map(link => link.to) }

// How far a node is from the start of its track, by way of every bend.
pub fn Roads.milepost(self, node: Node) -> F64 {
  stretch = @stretches[node.stretch]
  stretch.milepost + stretch.segment.from.distance(node.at)
}

// How the truck gets from a node to another that's next to it. It cuts across where a track meets
// itself, and so turns off without leaving that track.
pub type Passage = keeps_to_track | cuts_across | changes_track

pub fn Roads.passage(self, from: Node, to: Node) -> Passage {
  if to.track != from.track { return :changes_track }
  skipped = @meters_along(from, to) - from.at.distance(to.at)
  if skipped > longest_hop { :cuts_across } else { :keeps_to_track }
}

// How far apart two nodes of one track are, by way of every bend.
pub fn Roads.meters_along(self, from: Node, to: Node) -> F64 {
  (@milepost(to) - @milepost(from)).abs()
}

// The straight that leads from a node to its neighbor, turned to point the way that it's driven.
// It's none for a hop across a gap.
pub fn Roads.straight(self, from: Node, to: Node) -> Segment? {
  segment = @stretches[to.stretch].segment
  progress = segment.forward(to.at) - segment.forward(from.at)
  if from.stretch != to.stretch or progress == 0 { return none }
  if progress > 0 { segment } else { Segment(segment.to, segment.from) }
}

// The cheapest way from one node to each of the others.
pub type Ways { pub readonly costs: List<F64>, previous: List<Size?> }

// This is Dijkstra's search.
pub fn Roads.ways_from(self, start: Size) -> Ways {
  var costs = List.filled(@nodes.size, F64.infinity())
  var previous: List<Size?> = List.filled(@nodes.size, none)
  var frontier = Heap<Link>()
  costs[start] = 0.0
  frontier.push(Link { to: start, cost: 0.0 }, is_cheaper)
  while frontier.pop(is_cheaper) is some(here) {
    for link in @nodes[here.to].links {
      cost = here.cost + link.cost
      if cost >= costs[link.to] { continue }
      (costs[link.to], previous[link.to]) = (cost, here.to)
      frontier.push(Link { to: link.to, cost }, is_cheaper)
    }
  }

  Ways { costs, previous }
}

fn is_cheaper(a: Link, b: Link) -> Bool { a.cost < b.cost }

// The nodes from the start to `end`, including both.
pub fn Ways.path_to(self, end: Size) -> List<Size> {
  var path: List<Size> = [end]
  while @previous[path[path.size - 1]] is some(node) { path.push(node) }

  path.reversed()
}
