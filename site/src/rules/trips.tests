fn rows(pallets: [Pallets], limit: TripLimit) -> List<List<(Int, Int, Int, Int)>> {
  split(pallets, limit)
    .map(lifts => lifts.map(it => (Int(it.stop), it.pallets, it.aboard, it.left_for_later)))
}

test "a trip that fills partway through a drop leaves the rest for the next" {
  expect rows([4, 3], 3) == [[(0, 3, 3, 1)], [(0, 1, 1, 0), (1, 2, 3, 1)], [(1, 1, 1, 0)]]
}

test "a trip that fills just as a drop is cleared doesn't call at the next" {
  expect rows([4, 3], 4) == [[(0, 4, 4, 0)], [(1, 3, 3, 0)]]
  expect rows([4, 3], 7) == [[(0, 4, 4, 0), (1, 3, 7, 0)]]
}

test "with nothing to collect, there's no trip" { expect rows([], 5).is_empty() }

test "the trips are those of lining the pallets up, and taking a truckful at a time" (
  pallets: [Pallets; 6],
  limit: TripLimit,
) {
  var line = List<Size>()
  for stop, count in pallets { line.grow_by(count, stop) }

  trips = split(pallets, limit)
  expect trips.size == line.size.ceil_div(limit)
  for i, lifts in trips {
    end = min((i + 1) * limit, line.size)
    var truck = List<Size>()
    for lift in lifts {
      truck.grow_by(lift.pallets, lift.stop)
      expect lift.pallets >= 1 and lift.aboard == truck.size
      expect lift.left_for_later == line[end..].count(stop => stop == lift.stop)
    }

    expect truck == line[i * limit..end]
  }
}
