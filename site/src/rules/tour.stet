// Puts stops in an order that makes a short round trip. It's a good order, but not always the best.

// A saving that's smaller than this is only rounding.
const least_saving = 0.01

// `costs[a][b]` is the cost between two places, either way. The last place is where the trip starts
// and ends, and the result has each of the others.
pub fn order(costs: [List<F64>]) -> List<Int> {
  require costs.size >= 1
  claim is_permutation(result, range_list(0, costs.size - 1))

  var stops = List.filled_by(costs.size - 1, stop => Int(stop))
  visit_nearest_first(edit stops, costs)
  while untangle(edit stops, costs) {}

  stops
}

// The place at a position of the trip, which is its start for one that's before or after the stops.
fn place(stops: [Int], position: Int) -> Int {
  if 0 <= position < stops.size { stops[position] } else { stops.size }
}

fn visit_nearest_first(edit stops: List<Int>, costs: [List<F64>]) {
  claim is_permutation(stops, old stops)

  for next in 0..stops.size {
    from_here = costs[place(stops, next - 1)]
    for later in next + 1..stops.size {
      if from_here[stops[later]] < from_here[stops[next]] { stops.swap(next, later) }
    }
  }
}

// Reverses each run of stops that's cheaper the other way round, and says whether there were any.
fn untangle(edit stops: List<Int>, costs: [List<F64>]) -> Bool {
  claim is_permutation(stops, old stops)

  var has_changed = false
  for first in 0..stops.size {
    for last in first + 1..stops.size {
      (before, after) = (place(stops, first - 1), place(stops, last + 1))
      as_it_is = costs[before][stops[first]] + costs[stops[last]][after]
      reversed = costs[before][stops[last]] + costs[stops[first]][after]
      if reversed < as_it_is - least_saving {
        for step in 0..(last - first + 1) / 2 { stops.swap(first + step, last - step) }
        has_changed = true
      }
    }
  }

  has_changed
}

test "a trip that would cross itself is untangled" {
  // Always going to the nearest place would give 0, 1, 2, 3, which is 132 long. This is 123.
  places = [(10.0, 0.0), (10.0, 11.0), (0.0, 30.0), (40.0, 0.0), (0.0, 0.0)]
  costs = places.map(a => places.map(b => (a.0 - b.0).hypot(a.1 - b.1)))
  expect order(costs) == [0, 3, 1, 2]
  expect order([[0.0]]).is_empty()
}
