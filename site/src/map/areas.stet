// The ground that words cover on a map, and every guess at how wide they are.
//
// Only the browser knows their true width, in whichever font the device has. There are three
// guesses, since each is for its own size of type, and has to err in its own way.
//
// - A caption's is generous, since it also decides when words are squeezed to fit on the map.
// - A plaque's is snug, since its box is drawn that wide, and hides what's under it.
// - A track's name on the plate needs a fair guess. One that's too wide would rule out the good
//   places beside its track.
import ../rules/geometry { Point, Segment, map_width }
import ../rules/outline

// How far a label keeps from the map's edges.
pub const margin = 4

// How far a caption's letters reach above and below the line that they stand on.
const ascent = 11
pub const descent = 4

// Words that may be wider than this are squeezed, so that they fit on the map even in bold.
const widest_caption = 720

pub const plaque_height = 36

// A plaque has room for this much of each letter, and then its padding on both sides.
const plaque_name_letter = 8
const plaque_detail_letter = 5
const plaque_padding = 7

// This holds a plaque's detail or a house's mark, even if the name is short.
const narrowest_clearing = 92

pub data Area { left: Int, top: Int, right: Int, bottom: Int }

pub fn square(middle: Point, half: Int) -> Area { around(middle, half, half) }

fn around(middle: Point, half_width: Int, half_height: Int) -> Area {
  Area {
    left: middle.x - half_width,
    top: middle.y - half_height,
    right: middle.x + half_width,
    bottom: middle.y + half_height,
  }
}

// All that one line of a caption may cover.
pub fn caption(text: Str, middle: Int, baseline: Int) -> Area {
  half = min(caption_width(text), widest_caption) / 2
  Area {
    left: middle - half,
    top: baseline - ascent,
    right: middle + half,
    bottom: baseline + descent,
  }.kept_between_edges()
}

// The room that a plate leaves around a name, which is about the size of a plaque. It's taller than
// a caption, so that it takes in a gate's or a house's mark too.
pub fn clearing(name: Str, middle: Point) -> Area {
  width = max(plaque_width(name, ""), narrowest_clearing)
  around(middle, width / 2, plaque_height / 2).kept_between_edges()
}

// An area slides in from the map's edges, as its words do.
fn Area.kept_between_edges(self) -> Area {
  east = max(margin - @left, min(map_width - margin - @right, 0))
  Area { ..self, left: @left + east, right: @right + east }
}

pub fn Area.overlaps(self, other: Area) -> Bool {
  @left < other.right and other.left < @right and @top < other.bottom and other.top < @bottom
}

pub fn Area.baseline(self) -> Int { @bottom - descent }

// The area as lines, for what keeps its distance from the tracks in the same way. A balloon or a
// track's name could fit between a clearing's sides, so that has a line across its middle too.
pub fn Area.lines(self) -> List<Segment> {
  sides = outline.sides(outline.rectangle(on_map(@left, @top), on_map(@right, @bottom)))
  if @bottom - @top < plaque_height { return sides }
  middle = (@top + @bottom) / 2
  sides + [Segment(on_map(@left, middle), on_map(@right, middle))]
}

fn on_map(x: Int, y: Int) -> Point { Point.closest_to(F64(x), F64(y)) }

// It's none for words that fit as they are.
pub fn squeezed_width(text: Str) -> Int? {
  if caption_width(text) > widest_caption { widest_caption } else { none }
}

fn caption_width(text: Str) -> Int {
  var width = 0
  for letter in text.chars { width += caption_letter(letter) }

  width
}

// The last few are signs that a font may draw as wide as a whole word, such as the basmala and
// cuneiform.
table caption_letter(letter: Char) -> Int {
  'M' or 'W' or 'm' or 'w' or '@' or '%'  => 12
  'A'..='Z'                               => 10
  ' '..='~'                               => 7
  '\u{fdfd}' or '\u{12000}'..='\u{1247f}' => 140
  '\u{2e3b}' or '\u{a9c5}'                => 40
  else                                    => 16
}

pub fn plaque_width(name: Str, detail: Str) -> Int {
  max(name.char_count() * plaque_name_letter, detail.char_count() * plaque_detail_letter)
    + 2 * plaque_padding
}

// At the size that sheet/figure.css gives.
pub fn track_name_width(text: Str) -> F64 {
  var width = 0.0
  for letter in text.chars { width += track_name_letter(letter) }

  width
}

table track_name_letter(letter: Char) -> F64 {
  'A'..='Z' => 10.5
  ' '..='~' => 7.0
  else      => 14.0
}
