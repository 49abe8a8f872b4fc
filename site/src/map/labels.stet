// The words on a map, and where to put them.
import ../rules/coverage { Tree }
import ../rules/geometry { Point, Segment, map_height, map_width }
import ../rules/orchard { Orchard, Surface, Track, Weather }
import ../rules/outline
import ./paths

// For each block, the tree that's furthest from its edges and from the tracks, where the pallets
// go.
pub fn plaque_places(orchard: Orchard, trees: [Tree]) -> List<Point?> {
  tracks = orchard.tracks.flat_map(track => track.segments())

  // One tree in four is plenty to choose from.
  candidates = trees.filter(tree => tree.at.x % 20 == 5 and tree.at.y % 20 == 5)
  List.filled_by(orchard.blocks.size, index => {
    corners = orchard.blocks[index].corners
    var lines = outline.sides(corners)
    lines.extend(tracks)
    places = candidates.filter(tree => tree.block == index).map(tree => tree.at)
    if places.is_empty() { return outline.middle(corners) }
    places.max_by(place => lines.map(line => line.squared_distance(place)).min() else 0)
  })
}

// The name is kept on the map, though gates tend to be at its edges.
pub fn gate_name_place(gate: Point) -> Point {
  south = if gate.y > map_height - 26 { -18 } else { 22 }
  Point(Int(gate.x).clamp(34, map_width - 34), gate.y + south)
}

// How far to turn words, in degrees, so that they lie along a line and aren't upside down.
pub fn upright(line: Segment) -> F64 {
  paths.heading(line) + if line.to.x < line.from.x { 180.0 } else { 0.0 }
}

pub fn track_text(orchard: Orchard, track: Track, weather: Weather, is_connected: Bool) -> Text {
  if is_connected { return track.name }
  "{track.name} · {why_closed(weather, track.surface, orchard.has_locked_gate())}"
}

table why_closed(weather: Weather, surface: Surface, has_locked_gate: Bool) -> Str {
  :dry  | _       | false => "no gate"
  :dry  | _       | true  => "no unlocked gate"
  :rain | :dirt   | _     => "closed"
  :rain | :gravel | _     => "cut off"
}
