import ./fixtures { small_orchard, straight }
import ./orchard { Gate, Track }

test "rain closes the dirt, and cuts off the gravel beyond it" {
  expect connections(small_orchard(), :dry) == [true, true, true]
  expect connections(small_orchard(), :rain) == [true, false, false]
}

test "a second gate opens the far gravel" {
  var orchard = small_orchard()
  orchard.gates.push(Gate { name: "East gate", at: Point(700, 306) })
  expect connections(orchard, :rain) == [true, false, true]
}

test "a locked gate opens nothing, and doesn't block the track that it's on" {
  var orchard = small_orchard()
  orchard.gates.push(Gate { name: "Side gate", at: Point(200, 300), is_locked: true })
  orchard.gates.push(Gate { name: "East gate", at: Point(700, 306), is_locked: true })
  expect connections(orchard, :dry) == [true, true, true]
  expect connections(orchard, :rain) == [true, false, false]
}

test "tracks join where they cross, in whichever order they were drawn" {
  var orchard = small_orchard()
  orchard.tracks.push(straight("Crossing", :gravel, Point(250, 100), Point(250, 500)))
  orchard.tracks.push(straight("Short", :gravel, Point(50, 100), Point(50, 293)))
  orchard.tracks.reverse()
  expect connections(orchard, :rain) == [false, true, false, false, true]
}

test "tracks, gates and drops are joined beyond a bend too" {
  gated = [Point(100, 100), Point(200, 100), Point(200, 300)]
  beyond = [Point(400, 100), Point(400, 250), Point(206, 250)]
  orchard = Orchard {
    tracks: [gated, beyond].map(points => Track { name: "Bent", surface: :dirt, points }),
    gates: [Gate { name: "Gate", at: Point(200, 300) }],
  }

  expect obstacle(orchard, Point(300, 270)) is none
}

test "each obstacle is named, right up to its edge" {
  var orchard = small_orchard()
  expect obstacle(orchard, Point(200, 320)) is none
  expect obstacle(orchard, Point(200, 321)) == :no_track
  expect obstacle(orchard, Point(200, 307)) == :on_track
  expect obstacle(orchard, Point(200, 308)) is none
  expect obstacle(orchard, Point(116, 312)) == :in_buffer
  expect obstacle(orchard, Point(116, 311)) is none
  orchard.gates.clear()
  expect obstacle(orchard, Point(200, 320)) == :no_gate
  expect obstacle(Orchard {}, Point(0, 0)) == :no_track
}
