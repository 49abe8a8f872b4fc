import ./fixtures { rectangle, small_orchard, straight }
import ./orchard { Orchard }

fn plan_with(orchard: Orchard, drops: [Point]) -> Plan {
  var plan = Plan(orchard, 10)
  for at in drops { plan.set_down(at, 2) }
  plan
}

test "drops on dirt are stranded, and so are those on the gravel beyond it" {
  plan = plan_with(small_orchard(), [Point(150, 284), Point(450, 284), Point(700, 284)])
  expect stranded(plan) == [Point(450, 284), Point(700, 284)]
}

test "stranded drops go to the nearest gravel, and join up there" {
  rescued = rescue(plan_with(small_orchard(), [Point(150, 284), Point(450, 284), Point(700, 284)]))
  expect rescued.moves.map(it => it.to) == [some(Point(300, 284)), some(Point(300, 284))]
  expect rescued.after.pallets_at(Point(300, 284)) == 4
  expect stranded(rescued.after).is_empty()
}

test "a drop stays with its block if any gravel runs by that" {
  var orchard = small_orchard()
  orchard.blocks = [rectangle("Tall", Point(400, 60), Point(500, 280), 8)]
  orchard.tracks.push(straight("Up", :gravel, Point(200, 300), Point(200, 10)))
  orchard.tracks.push(straight("Top", :gravel, Point(200, 10), Point(500, 10)))
  expect rescue(plan_with(orchard, [Point(450, 284)])).moves[0].to == Point(450, 26)
}

test "with no gravel at a gate, there's nowhere to go" {
  var orchard = small_orchard()
  orchard.tracks[0].surface = :dirt
  plan = plan_with(orchard, [Point(700, 284)])
  expect rescue(plan) == Rescue { moves: [Move { from: Point(700, 284), to: none }], after: plan }
}
