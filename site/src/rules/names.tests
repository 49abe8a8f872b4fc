import ./fixtures { small_orchard }

expect numbered("Gate", ["", "Gate 2", " ", "Gate 1", "\t", "Gate 5"])
  == ["Gate 3", "Gate 2", "Gate 4", "Gate 1", "Gate 6", "Gate 5"]

test "each blank name, in order, gets the lowest number that no other has" (picks: List<u8>) {
  choices: List<Text> = ["", "\u{a0} ", "Gate 1", "Gate 2", "Gate 4", "Gate 03", "Back gate"]
  given = picks.map(pick => choices[pick % choices.size])
  var expected = copy given
  for i, name in given {
    if not name.is_blank() { continue }
    expected[i] =
      List.filled_by(given.size, n => "Gate {n + 1}").filter(it => not expected.has(it))[0]
  }

  expect numbered("Gate", given) == expected
}

test "each kind is numbered by itself, and the title is left blank" {
  var orchard = Orchard { ..small_orchard(), name: "" }
  (orchard.blocks[0].name, orchard.blocks[1].name, orchard.tracks[2].name) = ("Track 1", "", " ")
  (orchard.gates[0].name, orchard.houses[0].name) = ("\n", "\u{3000}")
  filled = fill_blanks(orchard)
  (orchard.blocks[1].name, orchard.tracks[2].name) = ("Block 1", "Track 1")
  (orchard.gates[0].name, orchard.houses[0].name) = ("Gate 1", "House 1")
  expect filled == orchard
}
