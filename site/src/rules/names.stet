// The names of blocks, tracks, gates and houses.
import ./orchard { Orchard }

// The orchard's own title may be blank.
pub spec fn is_named(orchard: Orchard) -> Bool {
  (every block in orchard.blocks { not block.name.is_blank() })
    and (every track in orchard.tracks { not track.name.is_blank() })
    and (every gate in orchard.gates { not gate.name.is_blank() })
    and (every house in orchard.houses { not house.name.is_blank() })
}
