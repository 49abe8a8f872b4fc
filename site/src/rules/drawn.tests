// Orchards that are drawn at random with the page's own tools. They come from a seed, since
// generated points huddle in one corner of the map and seldom make a plan with any drops.
import random { Rng }
import ./geometry { Point, map_height, map_width }
import ./grips { Grip }
import ./orchard { Orchard, Surface }
import ./plan { Plan }
import ./sketch { Shape }

pub fn drawn_plan(seed: u32) -> Plan {
  var dice = random.new(seed)
  var plan = Plan(drawn_orchard(edit dice), 12)
  for _ in 0..plan.load {
    pointer = near(edit dice, on_a_track(edit dice, plan.orchard), 30)
    _ = Grip.from_truck.let_go(edit plan, pointer) catch _ { continue }
  }

  plan
}

// The same, with a few more gates, of which about half are locked.
pub fn locked_plan(seed: u32) -> Plan {
  var plan = drawn_plan(seed), dice = random.new(~seed)
  plan.change_orchard(orchard => {
    for _ in 0..2 {
      _ = sketch.add_gate(edit orchard, on_a_track(edit dice, orchard))
    }

    for edit gate in orchard.gates { gate.is_locked = dice.below(2) == 0 }
  })

  plan
}

fn drawn_orchard(edit dice: Rng) -> Orchard {
  var orchard = Orchard {}
  tracks = 1 + dice.below(7)
  while orchard.tracks.size < tracks { draw_track(edit dice, edit orchard) }

  for _ in 0..=dice.below(4) {
    _ = sketch.add_gate(edit orchard, on_a_track(edit dice, orchard))
  }

  for _ in 0..dice.below(3) { _ = sketch.add_house(edit orchard, anywhere(edit dice)) }

  orchard
}

// A track starts in the open, on another, or just beside one, as it does once that's been reshaped.
fn draw_track(edit dice: Rng, edit orchard: Orchard) {
  start = match dice.below(3) {
    0 => anywhere(edit dice)
    1 => on_a_track(edit dice, orchard)
    else => near(edit dice, on_a_track(edit dice, orchard), 8)
  }

  var points: List<Point> = [start]
  for i in 0..=dice.below(3) {
    points.push(sketch.snap_to_tracks(orchard, near(edit dice, points[i], 200)))
  }

  _ = sketch.add_shape(edit orchard, :track(Surface.all[dice.below(2)]), points)
}

fn anywhere(edit dice: Rng) -> Point {
  Point(dice.below(map_width + 1), dice.below(map_height + 1))
}

fn near(edit dice: Rng, point: Point, reach: Int) -> Point {
  (east, south) = (dice.below(2 * reach + 1) - reach, dice.below(2 * reach + 1) - reach)
  point.shifted(F64(east), F64(south))
}

fn on_a_track(edit dice: Rng, orchard: Orchard) -> Point {
  segments = orchard.tracks.flat_map(track => track.segments())
  if segments.is_empty() { return anywhere(edit dice) }
  segments[dice.below(segments.size)].point_at(dice.float())
}
