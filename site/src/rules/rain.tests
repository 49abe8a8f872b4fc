import ./fixtures { rectangle, small_orchard, straight }
import ./orchard { Gate, House, Orchard }

fn plan_with(orchard: Orchard, drops: [Point]) -> Plan {
  var plan = Plan(orchard, 10)
  for at in drops { plan.set_down(at, 2) }
  plan
}

test "drops on dirt are stranded, and so are those on the gravel beyond it" {
  plan = plan_with(small_orchard(), [Point(150, 284), Point(450, 284), Point(700, 284)])
  expect stranded(plan) == [Point(450, 284), Point(700, 284)]
}

test "stranded drops go to the nearest gravel, and join up there" {
  rescued = rescue(plan_with(small_orchard(), [Point(150, 284), Point(450, 284), Point(700, 284)]))
  expect rescued.moves.map(it => it.to) == [some(Point(300, 284)), some(Point(300, 284))]
  expect rescued.after.pallets_at(Point(300, 284)) == 4
  expect stranded(rescued.after).is_empty()
}

test "a drop stays with its block if any gravel runs by that" {
  var orchard = small_orchard()
  orchard.blocks = [rectangle("Tall", Point(400, 60), Point(500, 280), 8)]
  orchard.tracks.push(straight("Up", :gravel, Point(200, 300), Point(200, 10)))
  orchard.tracks.push(straight("Top", :gravel, Point(200, 10), Point(500, 10)))
  expect rescue(plan_with(orchard, [Point(450, 284)])).moves[0].to == Point(450, 26)
}

test "a drop goes to the nearer of two gravel tracks, on its own side" {
  var orchard = small_orchard()
  orchard.blocks = []
  orchard.tracks[2].points.push(Point(900, 300))
  orchard.gates.push(Gate { name: "East gate", at: Point(900, 300) })
  rescued = rescue(plan_with(orchard, [Point(449, 316), Point(451, 284)]))
  expect rescued.moves.map(it => it.to) == [some(Point(300, 316)), some(Point(600, 284))]
}

test "gravel that's beside a drop's block, but nearer to another, is passed over" {
  var orchard = small_orchard()
  orchard.blocks = [
    rectangle("Long", Point(150, 160), Point(500, 260), 8),
    rectangle("Strip", Point(265, 264), Point(320, 284), 8),
  ]

  // The north verge is 24 m from Long, and this is its first spot that's further than that from
  // Strip.
  expect rescue(plan_with(orchard, [Point(450, 284)])).moves[0].to == Point(240, 284)
}

test "a drop joins one that's by the nearest spot, and doesn't crowd it" {
  rescued = rescue(plan_with(small_orchard(), [Point(330, 284), Point(295, 284)]))
  expect rescued.after.drops.keys() == [Point(295, 284)] and rescued.after.placed() == 4
}

test "a drop is moved past a buffer, and stays put if that covers all the gravel" {
  var orchard = small_orchard()
  orchard.houses = [House { name: "Lodge", at: Point(300, 300), buffer: 50 }]
  expect rescue(plan_with(orchard, [Point(700, 284)])).moves[0].to == Point(250, 284)
  orchard.houses = [House { name: "Lodge", at: Point(150, 300), buffer: 200 }]
  expect rescue(plan_with(orchard, [Point(700, 284)])).moves[0].to is none
}

test "with no gravel at a gate, there's nowhere to go" {
  var orchard = small_orchard()
  orchard.tracks[0].surface = :dirt
  plan = plan_with(orchard, [Point(700, 284)])
  expect rescue(plan) == Rescue { moves: [Move { from: Point(700, 284), to: none }], after: plan }
}

test "a drop is moved into a narrow gap between two buffers" {
  var orchard = small_orchard()
  orchard.houses =
    [Point(50, 300), Point(260, 300)].map(at => House { name: "Lodge", at, buffer: 102 })
  expect rescue(plan_with(orchard, [Point(700, 284)])).moves[0].to == Point(159, 284)
}

test "a drop doesn't follow an earlier arrow to a spot that's on top of that arrow's own drop" {
  rescued = rescue(plan_with(small_orchard(), [Point(319, 284), Point(450, 284)]))
  expect rescued.moves.map(it => it.to) == [some(Point(300, 284)), some(Point(300, 316))]
}

// The gravel is only 10 m long, and the drops at these places are too far from it to be safe.
fn by_scrap_of_gravel(drops: [Point]) -> List<Point?> {
  var orchard = small_orchard()
  orchard.houses = []
  (orchard.tracks[0].points[1], orchard.tracks[1].points[0]) = (Point(10, 300), Point(10, 300))
  orchard.tracks.push(straight("Across", :dirt, Point(22, 200), Point(22, 400)))
  rescue(plan_with(orchard, drops)).moves.map(it => it.to)
}

test "a crowded spot is only taken if there's no other, and nothing to join" {
  (far, north, south) = (Point(450, 284), Point(5, 275), Point(5, 325))
  expect by_scrap_of_gravel([far, north]) == [some(Point(9, 316)), some(Point(9, 284))]
  expect by_scrap_of_gravel([far, north, south])[0] == Point(9, 284)
  expect by_scrap_of_gravel([far, Point(450, 316), north, south])[1] == Point(9, 284)
}
