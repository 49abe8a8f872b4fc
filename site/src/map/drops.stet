// The pallets on the map, and how far their bees fly.
import ../rules/coverage
import ../rules/geometry { Point }
import ../rules/plan { Plan }
import ./paths

// A pallet seen from above, centered on the origin. It has no count until it's at a drop.
pub view Pallet(count: Int? = none) {
  if count is some(pallets) and pallets > 1 {
    <rect class="boards" x="-7" y="-7" width="20" height="20" rx="2.5"/>
  }
  <rect class="boards" x="-10" y="-10" width="20" height="20" rx="2.5"/>
  <rect class="hives" x="-8" y="-8" width="16" height="16" rx="1"/>
  if count is some(pallets) {
    <text class="count" class.long={pallets > 9}>"{pallets}"</text>
  } else {
    <path class="gaps" d="M0 -8V8M-8 0H8"/>
  }
}

pub view Ranges(plan: Plan) {
  for at, pallets in plan.drops key at {
    <circle class="range" cx={at.x} cy={at.y} r={coverage.radius(pallets, plan.range).round()}/>
  }
}

pub view Drops(plan: Plan) {
  for at, pallets in plan.drops key at { <Drop at={at} pallets={pallets}/> }
}

view Drop(at: Point, pallets: Int) {
  <g class="drop" transform={paths.move_to(at)}>
    <Pallet count={pallets}/>
  </g>
}
