import ./drawn { drawn_plan }

const file = `{"orchard":{"name":"Quince Hill","blocks":[],`
  + `"tracks":[{"name":"Lane","surface":"dirt","points":[{"x":0,"y":50},{"x":300,"y":50}]}],`
  + `"gates":[{"name":"Gate","at":{"x":0,"y":50}}],"houses":[]},`
  + `"load":9,"hives_per_pallet":6,"range":45,`
  + `"drops":[{"at":{"x":200,"y":66},"pallets":3},{"at":{"x":100,"y":66},"pallets":2}]}`

fn opened(text: Str) -> Plan { (parse(text) else panic("the file was refused")).restore() }

test "a file is read, and written again just as it was" {
  plan = opened(file)
  expect (plan.load, plan.aboard, plan.hives_per_pallet, plan.range) == (9, 4, 6, 45)
  expect plan.drops.keys() == [Point(200, 66), Point(100, 66)] and plan.drops.values() == [3, 2]
  expect json.encode(SavedPlan(plan)) == file
}

test "a file is refused if it has part of a pallet, too many, or a drop that breaks the rule" {
  (good, bad) = each(
    (`"pallets":3`, `"pallets":2.5`),
    (`"pallets":3`, `"pallets":0`),
    (`"load":9`, `"load":4`),
    (`"x":200,"y":66`, `"x":200,"y":71`),
    (`"at":{"x":0,"y":50}`, `"at":{"x":0,"y":57}`),
  )
  expect parse(file.replace(good, bad)) is none
}

fn with_limit(limit: Str) -> Text {
  file.replace(`"drops"`, `"pallets_per_trip":` + limit + `,"drops"`)
}

test "a file keeps its pallets per trip, and an older one has no limit" {
  limit = each(1, 5, 200)
  plan = opened(with_limit("{limit}"))
  expect plan.pallets_per_trip == limit and json.encode(SavedPlan(plan)) == with_limit("{limit}")
  expect opened(file).pallets_per_trip is none
}

test "a file is refused if its pallets per trip isn't a whole number from 1 to 200" {
  expect parse(with_limit(each("0", "201", "2.5"))) is none
}

test "a place that a file lists twice gets the pallets of both" {
  expect opened(file.replace(`"x":200`, `"x":100`)).drops.values() == [5]
}

test "any drawn plan that was saved with blank names opens with all its drops" (seed: u32) {
  plan = drawn_plan(seed)
  var older = SavedPlan(plan)
  for edit track in older.orchard.tracks { track.name = "" }
  for edit gate in older.orchard.gates { gate.name = " " }
  for edit house in older.orchard.houses { house.name = "\t" }

  // The drawing tools number each kind from 1 too.
  expect opened(json.encode(older)) == plan
}

test "a file keeps a gate's lock, and an older one has none" {
  locked = file.replace(
    `}}],"houses"`,
    `}},{"name":"Back","at":{"x":300,"y":50},"is_locked":true}],"houses"`,
  )
  plan = opened(locked)
  expect plan.orchard.gates.map(gate => gate.is_locked) == [false, true]
  expect json.encode(SavedPlan(plan)) == locked
  expect opened(file).orchard.gates.map(gate => gate.is_locked) == [false]
}
