import random
import ./drawn { drawn_plan }
import ./fixtures { small_orchard, straight }
import ./geometry { Segment }
import ./orchard { Gate, House }

test "a pallet lands on the verge that it was let go nearer to" {
  expect landing(small_orchard(), [], Point(200, 297)) == Point(200, 284)
  expect landing(small_orchard(), [], Point(200, 340)) == Point(200, 316)
  expect landing(small_orchard(), [], Point(200, 341)) == Point(200, 341)
}

test "a pallet joins a drop on its own side of the track, and not one across it" {
  expect landing(small_orchard(), [Point(200, 284)], Point(215, 270)) == Point(200, 284)
  expect landing(small_orchard(), [Point(200, 284)], Point(200, 302)) == Point(200, 316)
}

test "a pallet keeps off both tracks at a crossing" {
  var orchard = small_orchard()
  orchard.tracks.push(straight("Crossing", :dirt, Point(250, 100), Point(250, 500)))
  expect landing(orchard, [], Point(255, 302)) == Point(266, 316)
}

test "every spot is one that the plan accepts" {
  found = spots(small_orchard(), each(Weather.dry, Weather.rain))
  expect found.size > 40 and found.all(spot => access.obstacle(small_orchard(), spot) is none)
}

test "a track has spots beyond its bends" {
  var orchard = small_orchard()
  orchard.tracks[0].points.extend([Point(300, 100), Point(400, 100)])
  found = spots(orchard, :rain)
  expect found.has(Point(284, 200)) and found.has(Point(400, 116))
}

// Such a point is far enough from the edge of the map to have a verge on every side.
type Inland = Point where 20 <= it.x <= 880 and 20 <= it.y <= 580

test "a track has a spot about every 10 m on both sides, whichever way it runs" (
  from: Inland,
  to: Inland,
) {
  if from == to { return }
  found = spots(
    Orchard {
      tracks: [straight("Lane", :gravel, from, to)],
      gates: [Gate { name: "Gate", at: from }],
    },
    :rain,
  )
  for step in 0..=37 {
    for right in [-16.0, 16.0] {
      on_verge = Segment(from, to).point_at(F64(step) / 37.0, right)
      expect found.any(spot => spot.is_within(9, on_verge))
    }
  }
}

test "on any drawn orchard, every 4 m of clear verge has a spot close by" (seed: u32) {
  var orchard = drawn_plan(seed).orchard, dice = random.new(seed)
  lane = orchard.tracks[0].segments()[0]
  orchard.gates.push(Gate { name: "Gate", at: lane.from })

  // These are close enough together to leave narrow gaps.
  for meter in 0..lane.length().to_int_clamped(0, 2000) by 40 {
    at = lane.point_at(F64(meter) / lane.length())
    orchard.houses.push(House { name: "Cabin", at, buffer: 20 + dice.below(8) })
  }

  found = spots(orchard, :dry)
  meters = lane.length().to_int_clamped(0, 2000)
  for right in [-16.0, 16.0] {
    verge = List.filled_by(meters, meter => lane.point_at(F64(meter) / lane.length(), right))
    for middle in 2..verge.size - 2 {
      if verge[middle - 2..middle + 3].all(at => is_clear(orchard, at)) {
        expect found.any(spot => spot.is_within(9, verge[middle]))
      }
    }
  }
}
