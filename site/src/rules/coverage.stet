// Which trees the bees will work.
import ./geometry { Point, map_height, map_width }
import ./orchard { Orchard }
import ./outline
import ./plan { Pallets, Plan, Range }

pub const tree_spacing = 10

// Nothing is planted this close to the middle of a track, or of a house.
const track_clearing = 9
const house_clearing = 22

pub data Tree { at: Point, block: Int }

// The trees in reading order. All the blocks share one grid, so where two of them overlap, a tree
// is only counted once, for the later block.
pub fn plant(orchard: Orchard) -> List<Tree> {
  var trees = List<Tree>()
  for y in tree_spacing / 2..map_height by tree_spacing {
    for x in tree_spacing / 2..map_width by tree_spacing {
      at = Point(x, y)
      block = orchard.blocks.find_last_where(it => outline.contains(it.corners, at)) else continue
      if not is_cleared(orchard, at) { trees.push(Tree { at, block }) }
    }
  }

  trees
}

fn is_cleared(orchard: Orchard, at: Point) -> Bool {
  orchard.tracks.any(track => track.is_within(track_clearing, at))
    or orchard.houses.any(house => house.at.is_within(house_clearing, at))
}

// The foraging model. One pallet's bees work a circle whose radius is `range`, and each further
// pallet at the drop adds that much ground again. So four pallets reach twice as far as one.
pub fn reaches(drop: Point, pallets: Pallets, range: Range, tree: Point) -> Bool {
  drop.squared_distance(tree) <= range * range * pallets
}

// Stacking pallets never takes the bees from a tree.
pub proof fn more_pallets_reach_as_far(
  drop: Point,
  fewer: Pallets,
  more: Pallets,
  range: Range,
  tree: Point,
) {
  require fewer <= more
  claim if reaches(drop, fewer, range, tree) { reaches(drop, more, range, tree) }
}

pub fn radius(pallets: Pallets, range: Range) -> F64 { F64(range) * F64(pallets).sqrt() }

pub spec fn has_bees(plan: Plan, tree: Tree) -> Bool {
  any at, pallets in plan.drops { reaches(at, pallets, plan.range, tree.at) }
}

// The trees that no bees reach.
pub fn bare_trees(trees: [Tree], plan: Plan) -> List<Tree> {
  claim every tree in trees {
    result.has(tree)
      == every at, pallets in plan.drops { not reaches(at, pallets, plan.range, tree.at) }
  }

  claim result == trees.filter(tree => not has_bees(plan, tree))

  trees.filter(
    tree => not plan.drops.any((at, pallets) => reaches(at, pallets, plan.range, tree.at))
  )
}

pub fn count_covered(trees: [Tree], plan: Plan) -> Size {
  claim result == trees.count(tree => has_bees(plan, tree))

  trees.size - bare_trees(trees, plan).size
}

// This rounds down, so that it never says 100 while a tree is left out.
pub fn percent(covered: Size, trees: Size) -> Int {
  claim if covered < trees { result < 100 }
  claim if trees > 0 { result * trees <= covered * 100 < (result + 1) * trees }

  if trees == 0 { 0 } else { covered * 100 / trees }
}
