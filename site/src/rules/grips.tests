import json
import ./coverage
import ./delivery { Delivery }
import ./fixtures { small_orchard, straight }
import ./plan { Refusal }
import ./rain
import ./sample
import ./saved { SavedPlan }
import ./suggest
import ./tradeoff

// A u8 picks one of the pieces that are on the map at the time.
type Gesture =
  | from_truck(Point)
  | draw(Shape, from: Point, to: Point)
  | drag(piece: u8, handle: u8, to: Point)
  | add_gate(Point)
  | add_house(Point)
  | remove(piece: u8)

fn pick(plan: Plan, number: u8) -> Piece? {
  all = pieces.all(plan)
  if all.is_empty() { none } else { all[number % all.size] }
}

fn make(edit plan: Plan, gesture: Gesture) {
  match gesture {
    :from_truck(to) => _ = Grip.from_truck.let_go(edit plan, to)
    :draw(shape, from, to) => _ = Grip.pen(shape, from).let_go(edit plan, to)
    :drag(piece, handle, to) => {
      grip: Grip = match pick(plan, piece) else return {
        :drop(at) => :drop(at)
        :feature(feature) => :handle(Handle { feature, index: handle % 4 })
      }

      _ = grip.let_go(edit plan, to)
    }
    :add_gate(at) => plan.change_orchard(it => _ = sketch.add_gate(edit it, at))
    :add_house(at) => plan.change_orchard(it => _ = sketch.add_house(edit it, at))
    :remove(piece) => pieces.remove(edit plan, pick(plan, piece) else return)
  }
}

test "after any sketching, a plan can be saved, rescued from rain and driven" (
  gestures: [Gesture; 12],
) {
  set_time_limit(120s)
  var plan = sample.sample_plan()
  for gesture in gestures {
    before = copy plan
    make(edit plan, gesture) catch _ { expect plan == before }
  }

  expect saved.parse(json.encode(SavedPlan(plan))) is some(stored) and stored.restore() == plan

  rescue = rain.rescue(plan)
  expect rain.stranded(rescue.after).is_empty() or verge.spots(plan.orchard, :rain).is_empty()

  // The claims about these only cover calls that return, so this checks that they do.
  trees = coverage.plant(plan.orchard)
  for move in rescue.moves { _ = tradeoff.gain_from(move, trees, plan) }
  _ = tradeoff.compare(trees, plan, rescue.after)
  var filled = copy plan
  suggest.fill_orders(edit filled, trees, :rain)
  expect rain.stranded(filled) == rain.stranded(plan)

  // The truck keeps to the tracks, and pulls up beside each drop.
  delivery = Delivery(plan)
  var truck_at: Point? = none
  for i, drive in delivery.drives {
    for step in drive.steps() {
      expect plan.orchard.tracks.any(track => track.is_within(5, step.point_at(0.5)))
    }

    if drive.runs.last() is some(run) { truck_at = run.last() }
    if delivery.stops.get(i) is some(stop) {
      expect truck_at is some(at) and at.is_within(21, stop.at)
    }
  }
}

test "a pallet that's let go in a narrow fork isn't left in the middle of a track" {
  var orchard = small_orchard()
  orchard.tracks.push(straight("Fork", :dirt, Point(300, 300), Point(600, 240)))
  var plan = Plan(orchard, 1)
  expect Grip.from_truck.let_go(edit plan, Point(380, 295)) fails Refusal.blocked(:on_track)
}

test "a track that's drawn through a drop sends it back to the truck" {
  var plan = Plan(small_orchard(), 1)
  plan.set_down(Point(250, 284))
  _ = Grip.pen(:track(:dirt), Point(250, 300)).let_go(edit plan, Point(250, 100))
  expect plan.aboard == 1
}
