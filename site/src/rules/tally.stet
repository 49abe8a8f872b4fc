// Each block's hives, against the grower's order.
import ./coverage { Tree }
import ./geometry { Point }
import ./orchard { Block }
import ./outline
import ./plan { Plan }

// A drop that's further than this from every block counts toward no order.
pub const block_margin = 50

pub data Tally { name: Text, hives: Int, order: Int, trees: Size, covered: Size }

pub fn Tally.shortfall(self) -> Int { max(@order - @hives, 0) }

spec fn gap(block: Block, at: Point) -> Int { outline.squared_distance(block.corners, at) }

// The block whose order a drop counts toward: the nearest, or the later of two that are as near.
pub fn block_served(blocks: [Block], at: Point) -> Size? {
  claim if result is some(index) { index < blocks.size }
  claim (result is none) == every block in blocks { gap(block, at) > block_margin * block_margin }
  claim if result is some(index) {
    every other, block in blocks {
      gap(blocks[index], at) < gap(block, at)
        or (gap(blocks[index], at) == gap(block, at) and index >= other)
    }
  }

  distances = blocks.map(block => outline.squared_distance(block.corners, at))
  least = try distances.min()
  if least > block_margin * block_margin { return none }
  distances.find_last_where(distance => distance == least)
}

// The first test only saves time, by ruling most places out without measuring to every block.
pub fn serves(blocks: [Block], at: Point, block: Size) -> Bool {
  claim result == (block_served(blocks, at) == block)

  outline.squared_distance(blocks[block].corners, at) <= block_margin * block_margin
    and block_served(blocks, at) == block
}

pub fn name_of_block_served(blocks: [Block], at: Point) -> Text {
  if block_served(blocks, at) is some(index) { blocks[index].name } else { "No block" }
}

// The pallets that count toward a block's order.
pub spec fn share_of(plan: Plan, block: Int) -> Int {
  plan.drops.entry_list().sum(drop => {
    if block_served(plan.orchard.blocks, drop.key) is some(index) and index == block {
      Int(drop.value)
    } else {
      0
    }
  })
}

pub data Shares { by_block: List<Int>, elsewhere: Int }

// Shares the placed pallets out among the blocks.
pub fn share_out(plan: Plan) -> Shares {
  // No pallet is left out, and none is counted toward two orders.
  claim result.by_block.sum() + result.elsewhere == plan.drops.values().sum()
  claim result.by_block.size == plan.orchard.blocks.size
  claim every block, pallets in result.by_block { pallets == share_of(plan, block) }

  var by_block = List.filled(plan.orchard.blocks.size, 0), elsewhere = 0
  for at, pallets in plan.drops {
    match block_served(plan.orchard.blocks, at) {
      some(index) => by_block[index] += pallets
      none => elsewhere += pallets
    }
  }

  Shares { by_block, elsewhere }
}

pub fn tallies(trees: [Tree], plan: Plan) -> List<Tally> {
  claim result.size == plan.orchard.blocks.size
  claim every index, block in plan.orchard.blocks {
    result[index].hives == share_of(plan, index) * plan.hives_per_pallet
      and result[index].order == block.order
  }

  shares = share_out(plan)
  List.filled_by(plan.orchard.blocks.size, index => {
    own_trees = trees.filter(tree => tree.block == index)
    Tally {
      name: plan.orchard.blocks[index].name,
      hives: shares.by_block[index] * plan.hives_per_pallet,
      order: plan.orchard.blocks[index].order,
      trees: own_trees.size,
      covered: coverage.count_covered(own_trees, plan),
    }
  })
}
