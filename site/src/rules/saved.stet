// A plan as it's kept in the browser or in a file, where anyone could have changed it.
import json { Json }
import ./geometry { Point }
import ./orchard { Orchard }
import ./plan { HivesPerPallet, Pallets, Plan, Range }

pub data SavedDrop { at: Point, pallets: Pallets } where pallets >= 1

pub data SavedPlan is Json {
  orchard: Orchard,
  load: Pallets,
  hives_per_pallet: HivesPerPallet,
  range: Range,
  drops: List<SavedDrop>,
}

pub fn SavedPlan.new(plan: Plan) -> SavedPlan {
  SavedPlan {
    orchard: plan.orchard,
    load: plan.load,
    hives_per_pallet: plan.hives_per_pallet,
    range: plan.range,
    drops: plan.drops.map((at, pallets) => SavedDrop { at, pallets }),
  }
}

// Sets each drop down afresh, so this fails if the saved plan breaks a rule.
pub fn SavedPlan.restore(self) -> Plan {
  var plan = Plan(@orchard, @load)
  (plan.hives_per_pallet, plan.range) = (@hives_per_pallet, @range)
  for drop in @drops { plan.set_down(drop.at, drop.pallets) }

  plan
}

// Reads a plan from JSON, if it's one that can be restored.
pub fn parse(text: Str) -> SavedPlan? {
  saved = try json.try_decode<SavedPlan>(text)
  _ = saved.restore() catch _ { return none }
  saved
}
