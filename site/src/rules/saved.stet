// A plan as it's kept in the browser or in a file, where anyone could have changed it.
import json { Json }
import ./access { is_allowed }
import ./geometry { Point }
import ./names
import ./orchard { Orchard }
import ./plan { HivesPerPallet, Pallets, Plan, Range, TripLimit }

pub data SavedDrop { at: Point, pallets: Pallets } where pallets >= 1

pub data SavedPlan is Json {
  orchard: Orchard,
  load: Pallets,
  hives_per_pallet: HivesPerPallet,
  range: Range,
  pallets_per_trip: TripLimit? = none,
  drops: List<SavedDrop>,
}

// This includes the order of the drops, which the rain report's letters follow.
spec fn is_record_of(saved: SavedPlan, plan: Plan) -> Bool {
  identical(saved.orchard, plan.orchard)
    and (saved.load, saved.hives_per_pallet, saved.range)
      == (plan.load, plan.hives_per_pallet, plan.range)
    and saved.pallets_per_trip == plan.pallets_per_trip
    and saved.drops.map(drop => drop.at) == plan.drops.keys()
    and saved.drops.map(drop => drop.pallets) == plan.drops.values()
}

pub fn SavedPlan.new(plan: Plan) -> SavedPlan {
  claim is_record_of(result, plan)

  SavedPlan {
    orchard: plan.orchard,
    load: plan.load,
    hives_per_pallet: plan.hives_per_pallet,
    range: plan.range,
    pallets_per_trip: plan.pallets_per_trip,
    drops: plan.drops.map((at, pallets) => SavedDrop { at, pallets }),
  }
}

// An earlier version of the page allowed these, so they mustn't cost the contractor her plan.
pub fn SavedPlan.pallets_on_tracks(self) -> Int { on_tracks(@orchard, @drops) }

fn on_tracks(orchard: Orchard, drops: [SavedDrop]) -> Int {
  drops.sum(drop => if orchard.has_track_at(drop.at) { Int(drop.pallets) } else { 0 })
}

// Sets each drop down afresh, so this fails if the saved plan breaks a rule. Pallets that it has on
// a track stay on the truck, and its blank names are filled in.
pub fn SavedPlan.restore(self) -> Plan {
  // A plan that was saved is never refused, and comes back the same.
  claim every original: Plan {
    if is_record_of(self, original) { succeeds and identical(result, original) }
  }

  // Even a file that was edited by hand is opened with all its other drops, or not at all.
  claim if succeeds {
    result.load == @load
      and result.placed() + @pallets_on_tracks() == @drops.sum(it => Int(it.pallets))
  }

  proof maps_go_by_entries()
  var plan = @with_all_aboard()
  (plan.hives_per_pallet, plan.range) = (@hives_per_pallet, @range)
  plan.pallets_per_trip = @pallets_per_trip
  prove every original: Plan {
    if is_record_of(self, original) { identical(plan.orchard, original.orchard) }
  }

  for done, drop in @drops {
    invariant every original: Plan {
      if is_record_of(self, original) {
        plan.drops.keys() == original.drops.keys()[..done]
          and plan.drops.values() == original.drops.values()[..done]
      }
    }

    invariant plan.placed() + on_tracks(@orchard, @drops[..done])
      == @drops[..done].sum(it => Int(it.pallets))

    prove every original: Plan {
      if is_record_of(self, original) {
        not @orchard.has_track_at(drop.at) and plan.aboard >= drop.pallets
      }
    } by {
      prove original.drops.values()[..done + 1].sum() <= original.drops.values().sum()
      prove original.drops.values()[..done + 1].sum() == plan.drops.values().sum() + drop.pallets
    }

    prove every original: Plan {
      if is_record_of(self, original) {
        drop.at == original.drops.keys()[done] and not plan.drops.has(drop.at)
      }
    }

    prove every original: Plan {
      if is_record_of(self, original) { is_allowed(plan.orchard, drop.at) }
    }

    if not @orchard.has_track_at(drop.at) { plan.set_down(drop.at, drop.pallets) }
  }

  prove every original: Plan {
    if is_record_of(self, original) { identical(plan.drops, original.drops) }
  } by {
    prove plan.drops.entry_list() == original.drops.entry_list()
  }

  plan
}

// This is kept out of `restore`, since a Plan's rules may not rest on `maps_go_by_entries`.
fn SavedPlan.with_all_aboard(self) -> Plan { Plan(names.fill_blanks(@orchard), @load) }

// Reads a plan from JSON, if it's one that can be restored.
pub fn parse(text: Str) -> SavedPlan? {
  claim every written: SavedPlan {
    every original: Plan {
      if is_record_of(written, original) and json.spells(text, written) { result == written }
    }
  }

  saved = try json.try_decode<SavedPlan>(text)
  _ = saved.restore() catch _ { return none }
  saved
}
