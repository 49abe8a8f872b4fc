// The figures that follow from the plan. During a drag, they show what letting go would do.
import ../rules/coverage
import ../rules/tally
import ./hand

pub live plan = hand.preview
pub live orchard = @plan.orchard
pub live trees = coverage.plant(@orchard)
pub live bare_trees = coverage.bare_trees(@trees, @plan)
pub live covered = @trees.size - @bare_trees.size
pub live tallies = tally.tallies(@trees, @plan)
