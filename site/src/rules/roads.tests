import ./fixtures { small_orchard, straight }
import ./orchard { Gate }

fn drive(orchard: Orchard, from: Point, to: Point) -> F64 {
  roads = Roads(orchard, :dry, [from, to])
  roads.ways_from(roads.halts[0]).costs[roads.halts[1]]
}

test "a drive turns at a crossing in the middle of two tracks" {
  var orchard = small_orchard()
  orchard.tracks.push(straight("Crossing", :dirt, Point(250, 100), Point(250, 500)))
  expect drive(orchard, Point(700, 316), Point(266, 120)) == 450.0 + 180.0
}

test "a drive takes a shortcut, but not by the public road" {
  var orchard = small_orchard()
  orchard.gates.push(Gate { name: "North gate", at: Point(400, 0) })
  orchard.tracks.push(straight("North", :dirt, Point(400, 300), Point(400, 0)))
  expect drive(orchard, Point(0, 316), Point(416, 0)) == 700.0
  orchard.tracks.push(straight("Shortcut", :dirt, Point(0, 300), Point(400, 0)))
  expect drive(orchard, Point(0, 316), Point(416, 0)) == 500.0
}

test "whatever is sketched, the truck has a way to every drop that's allowed" (
  lines: [Segment; 6],
) {
  orchard = Orchard {
    tracks: lines.map(line => straight("Track", :dirt, line.from, line.to)),
    gates: [Gate { name: "Gate", at: lines[0].point_at(0.3, right: 4.0) }],
  }

  drops = lines.map(line => line.point_at(0.6, right: 16.0))
  roads = Roads(orchard, :dry, drops.filter(at => access.can_reach(orchard, :dry, at)))
  ways = roads.ways_from(public_road)
  expect not roads.halts.is_empty()
  expect roads.halts.all(halt => ways.path_to(halt)[0] == public_road)
}
