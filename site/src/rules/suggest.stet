// Places pallets for the contractor. It only proposes: each still goes through the plan's own rule.
import ./access
import ./coverage { Tree }
import ./geometry { Point }
import ./orchard { Weather }
import ./plan { Plan }
import ./tally
import ./verge

// Sets pallets down until the orders are filled or the truck is empty. Each goes to the block
// that's furthest short, where its bees reach the most bare trees. It only uses places that a truck
// can get to in this weather.
pub fn fill_orders(edit plan: Plan, trees: [Tree], weather: Weather) {
  places = places_by_block(plan, weather)
  var bare = coverage.bare_trees(trees, plan)
  while plan.aboard > 0 {
    plan.set_down(best_place(plan, places, bare) else return)
    bare = coverage.bare_trees(bare, plan)
  }
}

fn places_by_block(plan: Plan, weather: Weather) -> List<List<Point>> {
  drops = access.reachable(plan.orchard, weather, plan.drops.keys())
  var places = List.filled(plan.orchard.blocks.size, List<Point>())
  for at in verge.spots(plan.orchard, weather) + drops {
    if tally.block_served(plan.orchard.blocks, at) is some(block) { places[block].push(at) }
  }

  places
}

fn best_place(plan: Plan, places: [List<Point>], bare: [Tree]) -> Point? {
  drops = plan.drops.keys()
  for block in neediest_first(plan) {
    free = places[block].filter(at => plan.drops.has(at) or verge.is_free(drops, at))
    if free.max_by(at => newly_covered(plan, at, bare)) is some(best) { return best }
  }

  none
}

fn neediest_first(plan: Plan) -> List<Int> {
  shortfalls = tally.tallies([], plan).map(block => block.shortfall())
  blocks = List.filled_by(shortfalls.size, block => block)
  blocks.filter(block => shortfalls[block] > 0).sorted_by(block => -shortfalls[block])
}

fn newly_covered(plan: Plan, at: Point, bare: [Tree]) -> Int {
  pallets = plan.pallets_at(at) + 1
  bare.count(tree => coverage.reaches(at, pallets, plan.range, tree.at))
}
