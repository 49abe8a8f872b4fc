// The names of blocks, tracks, gates and houses.
import ./orchard { Block, Gate, House, Orchard, Track }

pub type Name = Text where not it.is_blank()

// The orchard's own title may be blank.
pub spec fn is_named(orchard: Orchard) -> Bool {
  (every block in orchard.blocks { not block.name.is_blank() })
    and (every track in orchard.tracks { not track.name.is_blank() })
    and (every gate in orchard.gates { not gate.name.is_blank() })
    and (every house in orchard.houses { not house.name.is_blank() })
}

// Gives each blank name its kind and a number, as in "Track 2".
pub fn fill_blanks(orchard: Orchard) -> Orchard {
  claim is_named(result)
  claim if is_named(orchard) { identical(result, orchard) }

  blocks = numbered("Block", orchard.blocks.map(it => it.name))
  tracks = numbered("Track", orchard.tracks.map(it => it.name))
  gates = numbered("Gate", orchard.gates.map(it => it.name))
  houses = numbered("House", orchard.houses.map(it => it.name))
  Orchard {
    ..orchard,
    blocks: List.filled_by(blocks.size, i => Block { ..orchard.blocks[i], name: blocks[i] }),
    tracks: List.filled_by(tracks.size, i => Track { ..orchard.tracks[i], name: tracks[i] }),
    gates: List.filled_by(gates.size, i => Gate { ..orchard.gates[i], name: gates[i] }),
    houses: List.filled_by(houses.size, i => House { ..orchard.houses[i], name: houses[i] }),
  }
}

// Each blank in turn gets the lowest number that's free.
fn numbered(kind: Name, names: [Text]) -> List<Text> {
  claim result.size == names.size
  claim every i, name in result {
    not name.is_blank() and (names[i].is_blank() or name == names[i])
  }

  // The driver can't mistake a name that was made up for any other.
  claim every i, name in result {
    if names[i].is_blank() {
      every j, other in result { i == j or name != other }
    }
  }

  var filled: List<Text> = names, number = 1
  for i, name in names {
    if not name.is_blank() { continue }
    while filled.has("{kind} {number}") { number += 1 }

    filled[i] = "{kind} {number}"
  }

  filled
}
