import ./fixtures { small_orchard }

test "a drop counts toward the nearest block, unless that's over 50 m away" {
  blocks = small_orchard().blocks
  expect block_served(blocks, Point(250, 280)) == 0
  expect block_served(blocks, Point(251, 280)) is none
  expect block_served(blocks, Point(450, 230)) == 1
  expect block_served([], Point(450, 230)) is none
}

test "each block tallies its own hives and trees" {
  var plan = Plan(small_orchard(), 9)
  (plan.range, plan.hives_per_pallet) = (30, 6)
  plan.set_down(Point(150, 286))
  plan.set_down(Point(700, 286), 2)
  expect share_out(plan).elsewhere == 2
  expect tallies(coverage.plant(plan.orchard), plan) == [
    Tally { name: "Apples", hives: 6, order: 8, trees: 100, covered: 10 },
    Tally { name: "Pears", hives: 0, order: 4, trees: 100, covered: 0 },
  ]
}
