import ./fixtures { small_orchard, straight }
import ./route { Direction }

test "in the rain, the truck pulls up on gravel even where dirt is nearer" {
  var orchard = small_orchard()
  orchard.tracks.push(straight("Cut", :dirt, Point(200, 300), Point(200, 100)))
  (weather, last) = each(
    (Weather.dry, Direction.follow("Cut", :north, 18.0, none)),
    (Weather.rain, Direction.follow("Front", :east, 209.0, none)),
  )
  round = Round(orchard, weather, [Point(209, 282)])
  expect round.drives([0])[0].directions.last() == last
}

test "a drive to just some of the stops starts and ends at a gate" {
  round = Round(small_orchard(), :dry, [Point(250, 284), Point(50, 284), Point(150, 284)])
  expect round.drives([1, 2]).map(drive => drive.directions) == [
    [:enter("West gate"), :follow("Front", :east, 150.0, none)],
    [:follow("Front", :east, 100.0, none)],
    [:follow("Front", :west, 250.0, none), :leave("West gate")],
  ]
}
