import ./fixtures { small_orchard }

fn filled(take plan: Plan, weather: Weather) -> List<Int> {
  var after = plan
  fill_orders(edit after, coverage.plant(after.orchard), weather)
  tally.share_out(after).by_block
}

test "each pallet goes to the block that's furthest short at the time" {
  var orchard = small_orchard()
  orchard.blocks[1].order = 14
  expect [1, 2, 3, 4, 20].map(load => filled(Plan(orchard, load), :dry))
    == [[0, 1], [0, 2], [1, 2], [1, 3], [2, 4]]
}

test "in the rain, a drop that's stranded is left as it is, though its block is short" {
  var orchard = small_orchard()
  orchard.blocks[1].order = 12
  var plan = Plan(orchard, 9)
  plan.set_down(Point(450, 284))
  expect filled(plan, :rain) == [2, 1] and filled(plan, :dry) == [2, 3]
}
