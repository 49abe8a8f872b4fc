import ./fixtures { small_orchard }

expect new_name("Block", ["Block 2"]) == "Block 3"

test "a point is pulled to a joint, or else to a track, if either is near" {
  expect snap_to_tracks(small_orchard(), Point(310, 305)) == Point(300, 300)
  expect snap_to_tracks(small_orchard(), Point(400, 316)) == Point(400, 300)
  expect snap_to_tracks(small_orchard(), Point(400, 317)) == Point(400, 317)
}

test "a shape that's only a slip of the hand isn't added" {
  var orchard = small_orchard()
  shape = each(Shape.block, Shape.track(:dirt))
  expect add_shape(edit orchard, shape, shape.between(Point(6, 6), Point(12, 12))) is none
  expect orchard == small_orchard()
}
