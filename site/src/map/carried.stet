// The pallet that's on its way somewhere.
import ../rules/access
import ../rules/coverage
import ../rules/geometry { Point, map_width }
import ../rules/grips { Grip }
import ../rules/plan { Refusal }
import ../rules/words
import ../state/document
import ../state/hand
import ../state/tools
import ./drops { Pallet }
import ./paths

live carried: Grip? = if hand.grip is none and tools.tool == :pallet {
  :from_truck
} else {
  hand.grip
}

// Shows where the pallet would land, or why it can't.
pub view Landing() {
  plan = document.current
  grip = @carried else return

  if grip is not :from_truck | :drop(_) { return }

  at = grip.landing(plan, hand.pointer else return)

  <g class="landing" transform={paths.move_to(at)}>
    if grip == :from_truck and plan.aboard == 0 {
      <Refused at={at} refusal={:too_few_aboard}/>
    } else if access.obstacle(plan.orchard, at) is some(obstacle) {
      <Refused at={at} refusal={:blocked(obstacle)}/>
    } else {
      pallets = if hand.grip is none {
        plan.pallets_at(at) + 1
      } else {
        hand.preview.pallets_at(at)
      }
      <circle class="reach" r={coverage.radius(pallets, plan.range)}/>
      if not hand.preview.drops.has(at) { <g class="faint"><Pallet/></g> }
    }
  </g>
}

view Refused(at: Point, refusal: Refusal) {
  // The note is kept on the map.
  live x = Int(at.x).clamp(130, map_width - 130) - at.x
  live y = if at.y < 50 { 32 } else { -32 }

  <g class="faint"><Pallet/></g>
  <path class="cross" d="M-12 -12L12 12M12 -12L-12 12"/>
  <rect class="note" x={@x - 125} y={@y - 12} width="250" height="24" rx="12"/>
  <text class="refusal" x={@x} y={@y}>{words.reason(refusal)}</text>
}

// Follows the pointer between the truck and the map.
pub view InHand() {
  if hand.grip is not none and hand.pointer is none {
    <svg
      class="in-hand"
      viewBox="-14 -14 28 28"
      aria-hidden="true"
      style.left="{hand.drag.pointer.x}px"
      style.top="{hand.drag.pointer.y}px"
    >
      <Pallet/>
    </svg>
  }
}
