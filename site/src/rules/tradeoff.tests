import ./fixtures { small_orchard }
import ./geometry { Point }

test "a move onto another drop loses its own trees, and widens that drop's circle" {
  var plan = Plan(small_orchard(), 2)
  plan.range = 30
  (by_apples, by_pears) = (Point(150, 284), Point(450, 286))
  for at in [by_apples, by_pears] { plan.set_down(at) }

  // The pears lose 10 trees, and the apples go from rows of 6, 4 and 2 to rows of 8, 8, 6 and 4.
  trees = coverage.plant(plan.orchard)
  expect gain_from(Move { from: by_pears, to: by_apples }, trees, plan) == 4
  var after = copy plan
  after.move_drop(by_pears, by_apples)
  cost = compare(trees, plan, after)
  expect (cost.lost.size, cost.gained, cost.covered_after) == (10, 14, 26)
}
