import ./delivery { Delivery }
import ./fixtures { small_orchard, straight }
import ./orchard { Gate, Track }
import ./plan { Plan }

// The side that each of the delivery's drops is on.
fn sides(plan: Plan) -> List<Side?> {
  delivery = Delivery(plan)
  List.filled_by(
    delivery.stops.size,
    i => side_after(delivery.drives[..i + 1], delivery.stops[i].at),
  )
}

test "the truck works outward, counts down its load, and comes back" {
  var plan = Plan(small_orchard(), 7)
  plan.set_down(Point(700, 284), 3)
  plan.set_down(Point(150, 284), 2)
  plan.set_down(Point(450, 316), 1)
  delivery = Delivery(plan)
  expect delivery.stops.map(it => (Int(it.at.x), it.left_aboard)) == [(150, 5), (450, 4), (700, 1)]
  expect sides(plan) == [some(:left), some(:right), some(:left)]
  expect delivery.drives[0].directions
    == [:enter("West gate"), :follow("Front", :east, 150.0, none)]
  expect delivery.drives[2].directions
    == [:follow("Middle", :east, 150.0, none), :follow("Back", :east, 100.0, none)]
  expect length(delivery.drives) == 1400.0
}

test "the truck goes round by the public road when two tracks don't join" {
  var orchard = small_orchard()
  orchard.tracks.push(straight("Apart", :gravel, Point(0, 50), Point(400, 50)))
  orchard.gates.push(Gate { name: "Top gate", at: Point(0, 50) })
  var plan = Plan(orchard, 2)
  plan.set_down(Point(150, 284))
  plan.set_down(Point(300, 66))
  expect Delivery(plan).drives[1] == Drive {
    directions: [
      :follow("Front", :west, 150.0, none), :leave("West gate"), :enter("Top gate"),
      :follow("Apart", :east, 300.0, none),
    ],
    runs: [[Point(150, 300), Point(0, 300)], [Point(0, 50), Point(300, 50)]],
    facing: Segment(Point(0, 50), Point(400, 50)),
  }
}

test "a plan with no drops has no stops" {
  delivery = Delivery(Plan(each(small_orchard(), Orchard {}), 5))
  expect delivery.stops.is_empty() and length(delivery.drives) == 0.0
}

test "a drop that's just inside a gate has no side, whichever way the truck left the last one" {
  var orchard = small_orchard()
  orchard.tracks.push(straight("Apart", :gravel, Point(500, 50), Point(800, 50)))
  orchard.gates.push(Gate { name: "Top gate", at: Point(500, 50) })
  var plan = Plan(orchard, 3)
  plan.set_down(Point(0, 284))
  plan.set_down(Point(150, 284))
  plan.set_down(Point(503, 66))
  expect sides(plan) == [none, some(:left), none]
}

test "the hop onto a track that stops just short isn't taken for its bearing" {
  var orchard = small_orchard()
  orchard.tracks.push(straight("End", :dirt, Point(805, 100), Point(805, 500)))
  var plan = Plan(orchard, 1)
  plan.set_down(Point(821, 200))
  expect Delivery(plan).drives[0].directions.last() == :follow("End", :north, 105.0, none)
  expect Delivery(plan).drives[1].directions.first() == :follow("End", :south, 100.0, none)
}

test "nor is a second hop, across a hairpin" {
  var orchard = small_orchard()
  points = [Point(805, 300), Point(805, 350), Point(810, 350), Point(810, 100)]
  orchard.tracks.push(Track { name: "Hook", surface: :dirt, points })
  var plan = Plan(orchard, 1)
  plan.set_down(Point(826, 200))
  expect Delivery(plan).drives[0].directions.last() == :follow("Hook", :north, 110.0, none)
}

test "the driver is told of a turn where a track crosses itself" {
  var orchard = small_orchard()
  orchard.tracks[2].points.extend([Point(800, 100), Point(700, 100), Point(700, 500)])
  var plan = Plan(orchard, 1)
  plan.set_down(Point(716, 450))
  expect Delivery(plan).drives[0].directions[3..]
    == [:follow("Back", :east, 100.0, none), :follow("Back", :south, 150.0, none)]
}

test "the driver is told of a turn onto another track of the same name" {
  var orchard = small_orchard()
  orchard.tracks.push(straight("Front", :dirt, Point(250, 300), Point(250, 100)))
  var plan = Plan(orchard, 1)
  plan.set_down(Point(266, 150))
  expect Delivery(plan).drives[0].directions[1..]
    == [:follow("Front", :east, 250.0, none), :follow("Front", :north, 150.0, none)]
}

fn side_at_a_bend(end: Point, drop: Point) -> Side? {
  var orchard = small_orchard()
  orchard.tracks[2].points.push(end)
  var plan = Plan(orchard, 1)
  plan.set_down(drop)
  sides(plan)[0]
}

test "a drop that's just round a bend is on the side that it's on after the bend" {
  expect side_at_a_bend(Point(800, 500), Point(816, 305)) == :left
  expect side_at_a_bend(Point(800, 100), Point(816, 295)) == :right
}

test "a drop that's straight ahead has no side" {
  expect side_at_a_bend(each(Point(800, 500), Point(800, 100)), Point(816, 300)) is none
}
