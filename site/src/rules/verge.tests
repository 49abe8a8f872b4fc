import ./fixtures { small_orchard, straight }

test "a pallet lands on the verge that it was let go nearer to" {
  expect landing(small_orchard(), [], Point(200, 297)) == Point(200, 284)
  expect landing(small_orchard(), [], Point(200, 340)) == Point(200, 316)
  expect landing(small_orchard(), [], Point(200, 341)) == Point(200, 341)
}

test "a pallet joins a drop on its own side of the track, and not one across it" {
  expect landing(small_orchard(), [Point(200, 284)], Point(215, 270)) == Point(200, 284)
  expect landing(small_orchard(), [Point(200, 284)], Point(200, 302)) == Point(200, 316)
}

test "a pallet keeps off both tracks at a crossing" {
  var orchard = small_orchard()
  orchard.tracks.push(straight("Crossing", :dirt, Point(250, 100), Point(250, 500)))
  expect landing(orchard, [], Point(255, 302)) == Point(266, 316)
}

test "every spot is one that the plan accepts" {
  found = spots(small_orchard(), each(Weather.dry, Weather.rain))
  expect found.size > 40 and found.all(spot => access.obstacle(small_orchard(), spot) is none)
}
