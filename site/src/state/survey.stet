// The figures that follow from the plan.
import ../rules/coverage
import ../rules/tally
import ./document

pub live plan = document.current
pub live orchard = @plan.orchard
pub live trees = coverage.plant(@orchard)
pub live bare_trees = coverage.bare_trees(@trees, @plan)
pub live covered = @trees.size - @bare_trees.size
pub live tallies = tally.tallies(@trees, @plan)
