// The words on a map, and where to put them. areas.stet has how large they are.
import ../rules/coverage { Tree }
import ../rules/geometry { Point, Segment, map_height, map_width }
import ../rules/orchard { Gate, Orchard, Surface, Track, Weather }
import ../rules/outline
import ./areas { Area }
import ./paths

// For each block, the tree that's furthest from its edges and from the tracks, where the pallets
// go.
pub fn plaque_places(orchard: Orchard, trees: [Tree]) -> List<Point?> {
  tracks = orchard.tracks.flat_map(track => track.segments())

  // One tree in four is plenty to choose from.
  candidates = trees.filter(tree => tree.at.x % 20 == 5 and tree.at.y % 20 == 5)
  List.filled_by(orchard.blocks.size, index => {
    corners = orchard.blocks[index].corners
    var lines = outline.sides(corners)
    lines.extend(tracks)
    places = candidates.filter(tree => tree.block == index).map(tree => tree.at)
    if places.is_empty() { return outline.middle(corners) }
    places.max_by(place => lines.map(line => line.squared_distance(place)).min() else 0)
  })
}

// A plaque's middle, which is far enough from the top and the bottom for all of it to show.
pub fn plaque_middle(place: Point) -> Point {
  room = areas.plaque_height / 2 + areas.margin
  Point(place.x, Int(place.y).clamp(room, map_height - room))
}

// Gates tend to be at the map's edges.
pub fn gate_name_place(gate: Point) -> Point {
  south = if gate.y > map_height - 26 { -18 } else { 22 }
  Point(Int(gate.x).clamp(34, map_width - 34), gate.y + south)
}

// How far south of a house its name and its buffer's size stand, and the middle of its clearing.
pub table HouseLabel | name_south: Int | buffer_south: Int | clearing_south: Int {
  below              | 25              | 38                | 10
  above              | -31             | -18               | -24
}

pub fn house_label(house: Point) -> HouseLabel {
  if house.y + HouseLabel.below.buffer_south + areas.descent > map_height { :above } else { :below }
}

// Just the names of the unlocked gates and the houses. A locked gate's label has only a few places
// to choose from, so it keeps off no more than these.
pub fn captions(orchard: Orchard) -> List<Area> {
  gates = unlocked_gates(orchard).map(gate => {
    at = gate_name_place(gate.at)
    areas.caption(gate.name, at.x, at.y)
  })

  gates + orchard.houses.map(house => {
    areas.caption(house.name, house.at.x, house.at.y + house_label(house.at).name_south)
  })
}

// The room around each block's, unlocked gate's and house's name. A plate's balloons and tracks'
// names have many places to choose from, so they keep off all of it.
pub fn clearings(orchard: Orchard, trees: [Tree]) -> List<Area> {
  var found = List<Area>()
  for i, place in plaque_places(orchard, trees) {
    found.push(areas.clearing(orchard.blocks[i].name, plaque_middle(place else continue)))
  }

  for gate in unlocked_gates(orchard) {
    found.push(areas.clearing(gate.name, Segment(gate.at, gate_name_place(gate.at)).point_at(0.5)))
  }

  for house in orchard.houses {
    middle = house.at.shifted(0.0, F64(house_label(house.at).clearing_south))
    found.push(areas.clearing(house.name, middle))
  }

  found
}

// lock_labels.stet places the others' labels.
fn unlocked_gates(orchard: Orchard) -> List<Gate> {
  orchard.gates.filter(gate => not gate.is_locked)
}

// How far to turn words, in degrees, so that they lie along a line and aren't upside down.
pub fn upright(line: Segment) -> F64 {
  paths.heading(line) + if line.to.x < line.from.x { 180.0 } else { 0.0 }
}

pub fn track_text(orchard: Orchard, track: Track, weather: Weather, is_connected: Bool) -> Text {
  if is_connected { return track.name }
  "{track.name} · {why_closed(weather, track.surface, orchard.has_locked_gate())}"
}

table why_closed(weather: Weather, surface: Surface, has_locked_gate: Bool) -> Str {
  :dry  | _       | false => "no gate"
  :dry  | _       | true  => "no unlocked gate"
  :rain | :dirt   | _     => "closed"
  :rain | :gravel | _     => "cut off"
}
