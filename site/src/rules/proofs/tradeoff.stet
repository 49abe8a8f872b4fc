part of tradeoff

// Taking `others` from one plan's bare trees leaves those that only the other plan's bees reach.
proof fn bare_in_one_only(trees: [Tree], plan: Plan, other_plan: Plan, others: [Tree]) {
  require every tree in trees { others.has(tree) == not has_bees(other_plan, tree) }
  claim trees.filter(tree => not has_bees(plan, tree)).filter(tree => not others.has(tree))
    == trees.filter(tree => has_bees(other_plan, tree) and not has_bees(plan, tree))

  if trees.size > 0 {
    bare_in_one_only(trees[..trees.size - 1], plan, other_plan, others)
  }
}

// A tree that's the same in both plans can be left out of the count.
proof fn only_changes_count(
  trees: [Tree],
  before: Plan,
  after: Plan,
  is_affected: fn(Tree) -> Bool,
) {
  require every tree in trees {
    is_affected(tree) or has_bees(before, tree) == has_bees(after, tree)
  }

  spec affected = trees.filter(is_affected)
  claim affected.count(tree => has_bees(after, tree))
      - affected.count(tree => has_bees(before, tree))
    == trees.count(tree => has_bees(after, tree)) - trees.count(tree => has_bees(before, tree))

  if trees.size > 0 {
    only_changes_count(trees[..trees.size - 1], before, after, is_affected)
  }
}

proof fn same_pallets_same_bees(a: Plan, b: Plan, tree: Tree) {
  require a.range == b.range and every at: Point { a.pallets_at(at) == b.pallets_at(at) }
  claim has_bees(a, tree) == has_bees(b, tree)
}

// A move only matters to the trees that the drop reached before it, or reaches after it.
proof fn move_is_local(before: Plan, after: Plan, from: Point, to: Point, tree: Tree) {
  require before.range == after.range and after.pallets_at(to) >= before.pallets_at(to)
  require from == to or not after.drops.has(from)
  require every at: Point {
    at == from or at == to or after.drops.get(at) == before.drops.get(at)
  }

  claim coverage.reaches(from, before.pallets_at(from), before.range, tree.at)
    or coverage.reaches(to, after.pallets_at(to), before.range, tree.at)
    or has_bees(before, tree) == has_bees(after, tree)

  coverage.more_pallets_reach_as_far(
    to,
    before.pallets_at(to),
    after.pallets_at(to),
    before.range,
    tree.at,
  )
}
