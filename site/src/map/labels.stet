// The words on a map, and where to put them.
import ../rules/coverage { Tree }
import ../rules/geometry { Point, Segment, map_height, map_width }
import ../rules/orchard { Gate, House, Orchard, Surface, Track, Weather }
import ../rules/outline
import ./paths

// How far a label keeps from the map's edges.
pub const margin = 4

// How far a caption's letters reach above and below the line that they stand on.
const ascent = 11
const descent = 4

pub const plaque_height = 36

// Words that may be wider than this are squeezed, so that they fit on the map even in bold.
const widest = 720

// For each block, the tree that's furthest from its edges and from the tracks, where the pallets
// go.
pub fn plaque_places(orchard: Orchard, trees: [Tree]) -> List<Point?> {
  tracks = orchard.tracks.flat_map(track => track.segments())

  // One tree in four is plenty to choose from.
  candidates = trees.filter(tree => tree.at.x % 20 == 5 and tree.at.y % 20 == 5)
  List.filled_by(orchard.blocks.size, index => {
    corners = orchard.blocks[index].corners
    var lines = outline.sides(corners)
    lines.extend(tracks)
    places = candidates.filter(tree => tree.block == index).map(tree => tree.at)
    if places.is_empty() { return outline.middle(corners) }
    places.max_by(place => lines.map(line => line.squared_distance(place)).min() else 0)
  })
}

// A plaque's middle, which is far enough from the top and the bottom for all of it to show.
pub fn plaque_middle(place: Point) -> Point {
  room = plaque_height / 2 + margin
  Point(place.x, Int(place.y).clamp(room, map_height - room))
}

// Gates tend to be at the map's edges.
pub fn gate_name_place(gate: Point) -> Point {
  south = if gate.y > map_height - 26 { -18 } else { 22 }
  Point(Int(gate.x).clamp(34, map_width - 34), gate.y + south)
}

// How far south of a house its name and its buffer's size stand. They go above it if they have to.
pub fn house_baselines(house: Point) -> (Int, Int) {
  if house.y + 38 + descent > map_height { (-31, -18) } else { (25, 38) }
}

// The ground that some words may cover, for other words to keep off.
pub data Area { left: Int, top: Int, right: Int, bottom: Int }

pub fn gate_name_area(gate: Gate) -> Area {
  at = gate_name_place(gate.at)
  area_of(gate.name, at.x, at.y)
}

pub fn house_name_area(house: House) -> Area {
  area_of(house.name, house.at.x, house.at.y + house_baselines(house.at).0)
}

pub fn area_of(text: Str, middle: Int, baseline: Int) -> Area {
  half = min(most_width(text), widest) / 2
  Area {
    left: middle - half,
    top: baseline - ascent,
    right: middle + half,
    bottom: baseline + descent,
  }.kept_between_edges()
}

pub fn Area.kept_between_edges(self) -> Area {
  east = max(margin - @left, min(map_width - margin - @right, 0))
  Area { ..self, left: @left + east, right: @right + east }
}

pub fn Area.overlaps(self, other: Area) -> Bool {
  @left < other.right and other.left < @right and @top < other.bottom and other.top < @bottom
}

pub fn Area.baseline(self) -> Int { @bottom - descent }

pub fn squeezed_width(text: Str) -> Int? {
  if most_width(text) > widest { widest } else { none }
}

fn most_width(text: Str) -> Int {
  var width = 0
  for letter in text.chars { width += most_letter_width(letter) }

  width
}

// At a caption's size. The font is whichever the device has, so these are generous. The last few
// are signs that a font may draw as wide as a whole word, such as the basmala and cuneiform.
table most_letter_width(letter: Char) -> Int {
  'M' or 'W' or 'm' or 'w' or '@' or '%'  => 12
  'A'..='Z'                               => 10
  ' '..='~'                               => 7
  '\u{fdfd}' or '\u{12000}'..='\u{1247f}' => 140
  '\u{2e3b}' or '\u{a9c5}'                => 40
  else                                    => 16
}

// How far to turn words, in degrees, so that they lie along a line and aren't upside down.
pub fn upright(line: Segment) -> F64 {
  paths.heading(line) + if line.to.x < line.from.x { 180.0 } else { 0.0 }
}

pub fn track_text(orchard: Orchard, track: Track, weather: Weather, is_connected: Bool) -> Text {
  if is_connected { return track.name }
  "{track.name} · {why_closed(weather, track.surface, orchard.has_locked_gate())}"
}

table why_closed(weather: Weather, surface: Surface, has_locked_gate: Bool) -> Str {
  :dry  | _       | false => "no gate"
  :dry  | _       | true  => "no unlocked gate"
  :rain | :dirt   | _     => "closed"
  :rain | :gravel | _     => "cut off"
}
