// A small orchard whose answers can be worked out by hand.
//
//   gate (0, 300) ══ Front, gravel ══ (300, 300) ── Middle, dirt ── (600, 300) ══ Back, gravel ══ (800, 300)
//
// The blocks are north of the tracks, and have 100 trees each. The house is south of Front.
import ./geometry { Point }
import ./orchard { Block, Gate, House, Orchard, Order, Surface, Track }

pub fn straight(name: Str, surface: Surface, from: Point, to: Point) -> Track {
  Track { name, surface, points: [from, to] }
}

pub fn rectangle(name: Str, a: Point, b: Point, order: Order) -> Block {
  Block { name, corners: [a, Point(b.x, a.y), b, Point(a.x, b.y)], order }
}

pub fn small_orchard() -> Orchard {
  Orchard {
    name: "Small Farm",
    blocks: [
      rectangle("Apples", Point(100, 180), Point(200, 280), 8),
      rectangle("Pears", Point(400, 180), Point(500, 280), 4),
    ],
    tracks: [
      straight("Front", :gravel, Point(0, 300), Point(300, 300)),
      straight("Middle", :dirt, Point(300, 300), Point(600, 300)),
      straight("Back", :gravel, Point(600, 300), Point(800, 300)),
    ],
    gates: [Gate { name: "West gate", at: Point(0, 300) }],
    houses: [House { name: "Cottage", at: Point(80, 360), buffer: 60 }],
  }
}

pub fn gravel_only(orchard: Orchard) -> Orchard {
  Orchard { ..orchard, tracks: orchard.tracks.filter(track => track.surface == :gravel) }
}
