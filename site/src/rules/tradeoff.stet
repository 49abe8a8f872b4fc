// What changing one plan for another costs, in trees and in orders.
import ./coverage { Tree }
import ./plan { Plan }
import ./rain { Move }
import ./tally

pub data OrderChange { block: Text, before: Int, after: Int, order: Int }

pub data Tradeoff { lost: List<Tree>, gained: Size, covered_after: Size, orders: List<OrderChange> }

// Both plans have to be for the same orchard.
pub fn compare(trees: [Tree], before: Plan, after: Plan) -> Tradeoff {
  (bare_before, bare_after) =
    (coverage.bare_trees(trees, before), coverage.bare_trees(trees, after))
  Tradeoff {
    lost: without(bare_after, bare_before),
    gained: without(bare_before, bare_after).size,
    covered_after: trees.size - bare_after.size,
    orders: order_changes(before, after),
  }
}

fn without(trees: [Tree], others: [Tree]) -> List<Tree> {
  left_out = Set.of(others)
  trees.filter(tree => not left_out.has(tree))
}

fn order_changes(before: Plan, after: Plan) -> List<OrderChange> {
  (old_shares, new_shares) = (tally.share_out(before).by_block, tally.share_out(after).by_block)
  var changes = List<OrderChange>()
  for i, block in before.orchard.blocks {
    if old_shares[i] == new_shares[i] { continue }
    changes.push(OrderChange {
      block: block.name,
      before: old_shares[i] * before.hives_per_pallet,
      after: new_shares[i] * after.hives_per_pallet,
      order: block.order,
    })
  }

  changes
}

// How many more trees would have bees if only this move were made. It's usually negative.
pub fn gain_from(move: Move, trees: [Tree], plan: Plan) -> Int {
  to = move.to else return 0
  var after = plan
  after.move_drop(move.from, to) catch _ { panic("a rescue's moves are allowed") }

  (before_move, after_move) = (plan.pallets_at(move.from), after.pallets_at(to))
  affected = trees.filter(tree => {
    coverage.reaches(move.from, before_move, plan.range, tree.at)
      or coverage.reaches(to, after_move, plan.range, tree.at)
  })

  coverage.count_covered(affected, after) - coverage.count_covered(affected, plan)
}
