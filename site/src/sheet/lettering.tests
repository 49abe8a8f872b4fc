import ../rules/drawn { drawn_plan }
import ../rules/fixtures { straight }
import ../rules/orchard { Gate }
import ../rules/sample

fn lane(y: geometry.Southing) -> Orchard {
  Orchard {
    tracks: [straight("Lane", :dirt, Point(400, y), Point(0, y))],
    gates: [Gate { name: "West gate", at: Point(0, y) }],
  }
}

test "a name takes the side that has no drops, or else goes behind them" {
  (north, south) =
    (List.filled_by(20, i => Point(i * 20, 284)), List.filled_by(20, i => Point(i * 20, 316)))
  expect place(lane(300), north, [])[0].middle == Point(200, 318)
  expect place(lane(300), south, [])[0].middle == Point(200, 282)
  expect place(lane(300), north + south, [])[0].middle == Point(200, 338)
}

test "the name of a track along the map's edge is on the inside" {
  expect place(lane(0), [], [])[0].middle == Point(200, 18)
  expect place(lane(600), [], [])[0].middle == Point(200, 582)
}

test "the sample's names hide no track, and so none of the route" {
  plan = sample.sample_plan()
  straights = plan.orchard.tracks.flat_map(track => track.segments())
  for name in place(plan.orchard, plan.drops.keys(), []) {
    expect straights.all(it => not it.meets(name.line(), 16))
  }
}

test "on any drawn orchard, each track's name is close to it, and on the map" (seed: u32) {
  plan = drawn_plan(seed)
  names = place(plan.orchard, plan.drops.keys(), [])
  expect names.size == plan.orchard.tracks.size
  for i, track in plan.orchard.tracks {
    expect names[i].text.starts_with(track.name)
    line = names[i].line()
    margin = min(to_edge(line.from), to_edge(line.to))
    expect margin >= 7

    // Only a name that was pushed in from the map's edge can be further off than a row of pallets.
    reach = if margin > 10 { 40 } else { 53 + (line.length() / 2.0).to_int_clamped(0, 200) }
    expect track.is_within(reach, names[i].middle)
  }
}

fn to_edge(at: Point) -> Int {
  min(min(Int(at.x), map_width - at.x), min(Int(at.y), map_height - at.y))
}
