// A driver who has only the words has to be able to choose between the ways along a track.
import random { Rng }
import ./fixtures { straight }
import ./geometry { Point }
import ./orchard { Gate, Orchard, Track }
import ./round { Round }
import ./route { Drive }
import ./verge
import ./words

fn lane(take points: List<Point>, gate: Point) -> Orchard {
  Orchard {
    tracks: [Track { name: "Lane", surface: :gravel, points }],
    gates: [Gate { name: "Gate", at: gate }],
  }
}

// The last drive of those that call at each of these places in turn.
fn last_drive(orchard: Orchard, places: [Point]) -> Text {
  round = Round(orchard, :dry, places)
  stops: List<Size> = places.map(at => round.stops.find(at) else panic("every place is a stop"))
  words.directions(round.drives(stops)[places.size - 1])
}

const hub = Point(450, 300)

// The angle is clockwise from east.
fn from_hub(degrees: Int, meters: Int) -> Point {
  angle = F64(degrees).to_radians()
  hub.shifted(F64(meters) * angle.cos(), F64(meters) * angle.sin())
}

fn by_hub(edit dice: Rng) -> Point { hub.shifted(F64(dice.below(5) - 2), F64(dice.below(5) - 2)) }

// How one track has two arms at the hub, and how the truck comes to be there.
type Knot = bend | ring | crossing
type Arrival = by_gate | by_another_track | after_a_stop

test "each arm is named as the driver sees it, just when the other has the same bearing" (
  seed: u32,
  knot: Knot,
  arrival: Arrival,
) {
  var dice = random.new(seed)
  (quarter, is_fork) = (dice.below(4), dice.below(4) > 0)
  left = quarter * 90 - 40 + dice.below(70)
  right = if is_fork {
    left + 10 + dice.below(quarter * 90 + 31 - left)
  } else {
    quarter * 90 + 50 + dice.below(40)
  }

  (left_end, right_end) = (from_hub(left, 280), from_hub(right, 280))
  var points: List<Point> = match knot {
    :bend => [left_end, hub, right_end]
    :ring => [hub, left_end, right_end, by_hub(edit dice)]
    :crossing => [from_hub(left + 180, 99), left_end, right_end, from_hub(right + 180, 99)]
  }

  if dice.below(2) == 0 { points.reverse() }
  var orchard = lane(points, by_hub(edit dice))
  if arrival != :by_gate {
    orchard.gates[0].at = from_hub((left + right) / 2 + 90, 200)
    orchard.tracks.push(straight("Way in", :gravel, orchard.gates[0].at, by_hub(edit dice)))
  }

  for (angle, side) in [(left, "left"), (right, "right")] {
    drop = from_hub(angle, 60 + dice.below(150))
    drive = last_drive(orchard, if arrival == :after_a_stop { [hub, drop] } else { [drop] })
    if is_fork {
      expect drive.ends_with(" m {["east", "south", "west", "north"][quarter]} ({side} fork)")
    } else {
      expect not drive.contains("fork")
    }
  }
}

// A track that wanders over itself, with its gate at one of its bends.
fn tangle(seed: u32) -> Orchard {
  var dice = random.new(seed), points = List<Point>()
  for _ in 0..3 + dice.below(4) { points.push(from_hub(dice.below(360), 40 + dice.below(240))) }

  if dice.below(3) == 0 { points.push(points[0]) }
  gate = points[dice.below(points.size)].shifted(F64(dice.below(7) - 3), F64(dice.below(7) - 3))
  lane(points, gate)
}

// All that a drive says, apart from how far to go at the end.
fn turns(drive: Drive) -> Text {
  parts = words.directions(drive).split_text(" m ").list()
  if parts.size < 2 { return "" }
  "{parts[..parts.size - 1].join(" m ").cut_last(' ').0} {parts[parts.size - 1]}"
}

test "on any tangled track, drives that are told the same turns go the same way" (seed: u32) {
  orchard = tangle(seed)
  spots = verge.spots(orchard, :dry)
  round = Round(orchard, :dry, List.filled_by(24, i => spots[i * spots.size / 24]))
  from_gate = List.filled_by(24, stop => round.drives([stop])[0])
  from_stop = List.filled_by(24, stop => round.drives([seed % 24, stop])[1])
  for drives in [from_gate, from_stop] {
    (told, meters) = (drives.map(it => turns(it)), drives.map(it => route.length([it])))
    for i, shorter in drives {
      end = shorter.steps().last() else continue
      for j, longer in drives {
        if told[i] != told[j] or meters[i] > meters[j] { continue }
        expect longer.steps().any(step => step.is_within(14, end.to))
      }
    }
  }
}

const apex = Point(20, 300)

fn vee(gate: Point) -> Orchard { lane([Point(600, 150), apex, Point(600, 450)], gate) }

test "a gate that's joined to both arms is at the fork, and a stop is only if it's a hop from it" {
  south = Point(404, 384)
  expect last_drive(vee(Point(30, 300)), [south]).ends_with(" m east (right fork)")
  expect last_drive(vee(apex), [Point(25, 299), south]) == "Lane 398 m east (right fork)"
  expect last_drive(vee(apex), [Point(30, 297), south]) == "Lane 403 m west"
  expect last_drive(vee(apex), [Point(30, 297), Point(396, 185)]) == "Lane 382 m east"
}

test "even a short drive up an arm has its fork" {
  expect last_drive(vee(apex), [Point(30, 297)]) == "In at Gate → Lane 10 m east (left fork)"
}

test "a ring whose ends cross just inside the gate goes by where its arms lead" {
  ring = lane([Point(20, 303), Point(600, 150), Point(600, 450), Point(20, 297)], apex)
  expect last_drive(ring, [Point(396, 185)]).ends_with("(left fork)")
  expect last_drive(ring, [Point(404, 384)]).ends_with("(right fork)")
}

test "of three arms on one bearing, the middle one has no fork" {
  ends = [Point(600, 150), Point(600, 300), Point(600, 450)]
  fan = lane([ends[0], apex, ends[1], ends[2], apex], apex)
  expect [Point(396, 185), Point(300, 316), Point(404, 384)].map(at => last_drive(fan, [at])) == [
    "In at Gate → Lane 392 m east (left fork)",
    "In at Gate → Lane 280 m east",
    "In at Gate → Lane 392 m east (right fork)",
  ]
}

test "a track that's drawn back over itself is one way" {
  doubled = lane([apex, Point(600, 150), apex], apex)
  expect last_drive(doubled, [Point(396, 185)]) == "In at Gate → Lane 392 m east"
}

test "another track on the same bearing makes no fork, whatever it's called" {
  var orchard = lane([apex, Point(600, 150)], apex)
  orchard.tracks.push(straight(each("Lane", "Spur"), :gravel, apex, Point(600, 450)))
  expect last_drive(orchard, [Point(396, 185)]) == "In at Gate → Lane 392 m east"
}
