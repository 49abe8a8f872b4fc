// What changing one plan for another costs, in trees and in orders.
import ./coverage { Tree, has_bees }
import ./plan { Plan }
import ./rain { Move }
import ./tally { share_of }

part proofs/tradeoff

import ./geometry { Point }

pub data OrderChange { block: Text, before: Int, after: Int, order: Int }

pub data Tradeoff { lost: List<Tree>, gained: Size, covered_after: Size, orders: List<OrderChange> }

pub fn Tradeoff.net_gain(self) -> Int { @gained - @lost.size }

spec fn describes(change: OrderChange, before: Plan, after: Plan, index: Int) -> Bool {
  block = before.orchard.blocks.get(index) else return false
  change.block == block.name
    and change.order == block.order
    and change.before == share_of(before, index) * before.hives_per_pallet
    and change.after == share_of(after, index) * after.hives_per_pallet
}

spec fn lists_changed_orders(changes: [OrderChange], before: Plan, after: Plan) -> Bool {
  changed =
    range_list(0, before.orchard.blocks.size).filter(i => share_of(before, i) != share_of(after, i))
  changes.size == changed.size
    and every i, change in changes { describes(change, before, after, changed[i]) }
}

// Both plans have to be for the same orchard.
pub fn compare(trees: [Tree], before: Plan, after: Plan) -> Tradeoff {
  claim result.lost == trees.filter(tree => has_bees(before, tree) and not has_bees(after, tree))
  claim result.gained == trees.count(tree => has_bees(after, tree) and not has_bees(before, tree))
  claim result.covered_after == trees.count(tree => has_bees(after, tree))
  claim result.net_gain()
    == trees.count(tree => has_bees(after, tree)) - trees.count(tree => has_bees(before, tree))

  // The figures that the panel shows side by side add up.
  claim result.covered_after
    == trees.count(tree => has_bees(before, tree)) - result.lost.size + result.gained

  // Just the blocks that gain or lose pallets are listed.
  claim lists_changed_orders(result.orders, before, after)

  (bare_before, bare_after) =
    (coverage.bare_trees(trees, before), coverage.bare_trees(trees, after))
  proof bare_in_one_only(trees, after, before, bare_before)
  proof bare_in_one_only(trees, before, after, bare_after)
  Tradeoff {
    lost: without(bare_after, bare_before),
    gained: without(bare_before, bare_after).size,
    covered_after: trees.size - bare_after.size,
    orders: order_changes(before, after),
  }
}

fn without(trees: [Tree], others: [Tree]) -> List<Tree> {
  claim result == trees.filter(tree => not others.has(tree))

  left_out = Set.of(others)
  trees.filter(tree => not left_out.has(tree))
}

fn order_changes(before: Plan, after: Plan) -> List<OrderChange> {
  claim lists_changed_orders(result, before, after)

  (old_shares, new_shares) = (tally.share_out(before).by_block, tally.share_out(after).by_block)
  var changes = List<OrderChange>()
  for i, block in before.orchard.blocks {
    spec changed = range_list(0, i).filter(j => share_of(before, j) != share_of(after, j))

    invariant changes.size == changed.size
    invariant every j, change in changes { describes(change, before, after, changed[j]) }

    if old_shares[i] == new_shares[i] { continue }
    changes.push(OrderChange {
      block: block.name,
      before: old_shares[i] * before.hives_per_pallet,
      after: new_shares[i] * after.hives_per_pallet,
      order: block.order,
    })
  }

  changes
}

spec fn is_after(moved: Plan, plan: Plan, move: Move) -> Bool {
  moved.range == plan.range
    and every at: Point { moved.pallets_at(at) == rain.pallets_after(plan, [move], at) }
}

// How many more trees would have bees if only this move were made. It's usually negative.
pub fn gain_from(move: Move, trees: [Tree], plan: Plan) -> Int {
  claim if move.to is none { result == 0 }
  claim every moved: Plan {
    if move.to is not none and is_after(moved, plan, move) {
      result
        == trees.count(tree => has_bees(moved, tree)) - trees.count(tree => has_bees(plan, tree))
    }
  }

  to = move.to else return 0
  var after = plan
  after.move_drop(move.from, to) catch _ { panic("a rescue's moves are allowed") }

  (before_move, after_move) = (plan.pallets_at(move.from), after.pallets_at(to))
  affected = trees.filter(tree => {
    coverage.reaches(move.from, before_move, plan.range, tree.at)
      or coverage.reaches(to, after_move, plan.range, tree.at)
  })

  prove every tree in trees {
    coverage.reaches(move.from, before_move, plan.range, tree.at)
      or coverage.reaches(to, after_move, plan.range, tree.at)
      or has_bees(plan, tree) == has_bees(after, tree)
  } by {
    move_is_local(plan, after, move.from, to, tree)
  }

  proof only_changes_count(trees, plan, after, tree => {
    coverage.reaches(move.from, before_move, plan.range, tree.at)
      or coverage.reaches(to, after_move, plan.range, tree.at)
  })

  prove every moved: Plan {
    if is_after(moved, plan, move) {
      trees.count(tree => has_bees(moved, tree)) == trees.count(tree => has_bees(after, tree))
    }
  } by {
    prove every at: Point { moved.pallets_at(at) == after.pallets_at(at) }
    prove every tree in trees { has_bees(moved, tree) == has_bees(after, tree) } by {
      same_pallets_same_bees(moved, after, tree)
    }
  }

  coverage.count_covered(affected, after) - coverage.count_covered(affected, plan)
}
