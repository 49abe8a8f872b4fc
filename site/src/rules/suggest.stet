// Places pallets for the contractor. It only proposes: each still goes through the plan's own rule.
import ./access { is_allowed, is_served }
import ./coverage { Tree }
import ./geometry { Point }
import ./orchard { Orchard, Weather }
import ./plan { Plan, has_same_settings }
import ./tally { share_of }
import ./verge

spec fn is_short(plan: Plan, block: Int) -> Bool {
  0 <= block < plan.orchard.blocks.size
    and share_of(plan, block) * plan.hives_per_pallet < plan.orchard.blocks[block].order
}

spec fn has_room(plan: Plan, at: Point) -> Bool {
  plan.drops.has(at) or every drop, _ in plan.drops { not drop.is_within(verge.drop_room, at) }
}

spec fn are_places_by_block(places: [List<Point>], orchard: Orchard, weather: Weather) -> Bool {
  places.size == orchard.blocks.size and every block, own in places {
    every at in own {
      tally.block_served(orchard.blocks, at) == block
        and is_served(orchard, weather, at)
        and is_allowed(orchard, at)
    }
  }
}

// Sets pallets down until the orders are filled or the truck is empty. Each goes to the block
// that's furthest short, where its bees reach the most bare trees. It only uses places that a truck
// can get to in this weather.
pub fn fill_orders(edit plan: Plan, trees: [Tree], weather: Weather) {
  claim succeeds
  claim identical(plan.orchard, old plan.orchard) and has_same_settings(plan, old plan)

  // It takes nothing from a drop, and in the rain, adds nothing where it would be stranded.
  claim every at: Point { plan.pallets_at(at) >= (old plan).pallets_at(at) }
  claim every at: Point {
    is_served(plan.orchard, weather, at) or plan.pallets_at(at) == (old plan).pallets_at(at)
  }

  // Each pallet goes toward an order that wasn't filled, and no block gets one that it could do
  // without.
  claim every at: Point {
    if plan.pallets_at(at) > (old plan).pallets_at(at) {
      tally.block_served(plan.orchard.blocks, at) is some(block) and is_short(old plan, block)
    }
  }

  claim every index, block in plan.orchard.blocks {
    share_of(plan, index) == share_of(old plan, index)
      or (share_of(plan, index) - 1) * plan.hives_per_pallet < block.order
  }

  // It leaves pallets aboard only if no block that's short has a free spot.
  claim plan.aboard == 0 or every spot in verge.spots(plan.orchard, weather) {
    if tally.block_served(plan.orchard.blocks, spot) is some(block) and is_short(plan, block) {
      not has_room(plan, spot)
    }
  }

  places = places_by_block(plan, weather)
  var bare = coverage.bare_trees(trees, plan)
  while plan.aboard > 0 {
    invariant every block in 0..places.size { share_of(plan, block) >= share_of(old plan, block) }

    place = best_place(plan, places, bare) else return
    spec before = plan
    plan.set_down(place)
    prove every block in 0..places.size {
      share_of(plan, block)
        == share_of(before, block)
          + if tally.block_served(plan.orchard.blocks, place) == block { 1 } else { 0 }
    }

    bare = coverage.bare_trees(bare, plan)
  }
}

fn places_by_block(plan: Plan, weather: Weather) -> List<List<Point>> {
  claim are_places_by_block(result, plan.orchard, weather)
  claim every spot in verge.spots(plan.orchard, weather) {
    if tally.block_served(plan.orchard.blocks, spot) is some(block) { result[block].has(spot) }
  }

  drops = access.reachable(plan.orchard, weather, plan.drops.keys())
  var places = List.filled(plan.orchard.blocks.size, List<Point>())
  for at in verge.spots(plan.orchard, weather) + drops {
    if tally.block_served(plan.orchard.blocks, at) is some(block) { places[block].push(at) }
  }

  places
}

fn best_place(plan: Plan, places: [List<Point>], bare: [Tree]) -> Point? {
  proved require places.size == plan.orchard.blocks.size
  claim if result is some(at) {
    any block, own in places { own.has(at) and is_short(plan, block) }
  }

  claim if result is none {
    every block, own in places {
      not is_short(plan, block) or every at in own { not has_room(plan, at) }
    }
  }

  drops = plan.drops.keys()
  short_blocks = neediest_first(plan)
  for done, block in short_blocks {
    invariant every tried in short_blocks[..done] {
      every at in places[tried] { not has_room(plan, at) }
    }

    free = places[block].filter(at => plan.drops.has(at) or verge.is_free(drops, at))
    if free.max_by(at => newly_covered(plan, at, bare)) is some(best) { return best }
  }

  none
}

fn neediest_first(plan: Plan) -> List<Int> {
  claim every block: Int { result.has(block) == is_short(plan, block) }

  shortfalls = tally.tallies([], plan).map(block => block.shortfall())
  blocks = List.filled_by(shortfalls.size, block => block)
  blocks.filter(block => shortfalls[block] > 0).sorted_by(block => -shortfalls[block])
}

fn newly_covered(plan: Plan, at: Point, bare: [Tree]) -> Int {
  pallets = plan.pallets_at(at) + 1
  bare.count(tree => coverage.reaches(at, pallets, plan.range, tree.at))
}
