// Where the tracks' names go on the plate. They're too large to fit on their tracks, where they
// would hide the route and the surface, so each lies alongside its own.
import ../map/areas
import ../map/labels
import ../rules/access
import ../rules/geometry { Point, Segment, map_height, map_width }
import ../rules/orchard { Orchard, Track, track_edge }

// These include a little room around the letters and the pallet.
const half_height = 9
const half_pallet = 9

// From the middle of the track. The further one is behind a row of pallets.
const near = 18.0
const far = 38.0

const shares_along = [0.5, 0.35, 0.65, 0.2, 0.8]

pub data Lettering { text: Text, middle: Point, degrees: F64 }

// What a name should keep off, besides the tracks. `captions` are lines around the other words.
type Clutter { drops: List<Point>, captions: List<Segment>, names: List<Segment> = [] }

// Puts each track's name at the first of the places where it hides least.
pub fn place(orchard: Orchard, drops: [Point], captions: [Segment]) -> List<Lettering> {
  connected = access.connections(orchard, :dry)
  straights = orchard.tracks.flat_map(track => track.segments())
  var clutter = Clutter { drops, captions }, placed = List<Lettering>()
  for i, track in orchard.tracks {
    text = labels.track_text(orchard, track, :dry, connected[i])
    best_at_each_distance = [near, far].filter_map(distance => {
      places_beside(track, text, distance)
        .min_by(it => (clutter.hidden_by(it), it.crowding(straights)))
    })

    // A name that's far off could be taken for another track's, so it has to hide less there.
    best = best_at_each_distance.min_by(it => clutter.hidden_by(it)) else continue
    clutter.names.push(best.line())
    placed.push(best)
  }

  placed
}

// The middle of the longest straight comes first.
fn places_beside(track: Track, text: Str, distance: F64) -> List<Lettering> {
  var places = List<Lettering>()
  for straight in track.segments().sorted_by(it => -it.from.squared_distance(it.to)) {
    for share in shares_along {
      for right in [-distance, distance] {
        middle = straight.point_at(share, right)
        places.push(Lettering { text, middle, degrees: labels.upright(straight) }.kept_on_map())
      }
    }
  }

  places
}

// It's worse to hide a drop or another track's name than a caption.
fn Clutter.hidden_by(self, name: Lettering) -> (Int, Bool) {
  line = name.line()
  drops = @drops.count(drop => line.is_within(half_height + half_pallet, drop))
  names = @names.count(other => line.meets(other, 2 * half_height))
  (drops + names, @captions.any(caption => line.meets(caption, half_height)))
}

// How many straights the name hides, and how many are so near that it might be theirs.
fn Lettering.crowding(self, straights: [Segment]) -> (Int, Int) {
  line = @line()
  hidden = straights.count(straight => straight.meets(line, half_height + track_edge))
  (hidden, straights.count(straight => straight.is_within(30, @middle)))
}

// The line through the middle of the letters, from the first to the last.
fn Lettering.line(self) -> Segment {
  (east, south) = @half_span()
  Segment(@middle.shifted(-east, -south), @middle.shifted(east, south))
}

// The lines along the top, the middle and the bottom of the letters, for a balloon to keep off.
pub fn Lettering.obstacles(self) -> List<Segment> {
  line = @line()
  [-half_height, 0, half_height].map(right => {
    Segment(line.point_at(0.0, F64(right)), line.point_at(1.0, F64(right)))
  })
}

fn Lettering.kept_on_map(self) -> Lettering {
  (east, south) = @half_span()
  (across, down) = (east.abs() + F64(half_height), south.abs() + F64(half_height))
  x = max(min(F64(@middle.x), F64(map_width) - across), across)
  y = max(min(F64(@middle.y), F64(map_height) - down), down)
  Lettering { ..self, middle: Point.closest_to(x, y) }
}

// How far east and south of the name's middle it ends.
fn Lettering.half_span(self) -> (F64, F64) {
  half = areas.track_name_width(@text) / 2.0
  (half * @degrees.to_radians().cos(), half * @degrees.to_radians().sin())
}
