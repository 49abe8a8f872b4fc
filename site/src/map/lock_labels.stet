// Where a locked gate's label goes. It's much longer than a name, and all of it has to be read.
import ../rules/geometry { Point, map_height, map_width }
import ../rules/orchard { Orchard }
import ./areas { Area, square }
import ./labels

// From the gate to the baseline: below or above it, behind a row of pallets, and clear of a corner.
const steps_south = [22, -18, 44, -38, 62, -60]

// The scale, the compass, and the corner that the zoom buttons cover.
const furniture = [
  Area { left: 36, top: map_height - 34, right: 162, bottom: map_height - 13 },
  Area { left: map_width - 30, top: 6, right: map_width - 14, bottom: 47 },
  Area { left: map_width - 140, top: map_height - 54, right: map_width, bottom: map_height },
]

pub data LockLabel { text: Text, gate: Point, area: Area }

// Puts each label on the map, at the first of the places by its gate where it overlaps least.
pub fn place(orchard: Orchard, drops: [Point]) -> List<LockLabel> {
  var taken = marks(orchard, drops), placed = List<LockLabel>()
  for gate in orchard.gates {
    if not gate.is_locked { continue }
    text = "{gate.name} · locked"
    area = steps_south
        .map(south => areas.caption(text, gate.at.x, gate.at.y + south))
        .filter(it => it.top >= 0 and it.bottom <= map_height)
        .min_by(it => taken.count(other => it.overlaps(other)))
      else panic("there's room above or below every gate")
    taken.push(area)
    placed.push(LockLabel { text, gate: gate.at, area })
  }

  placed
}

// What a label should keep off.
fn marks(orchard: Orchard, drops: [Point]) -> List<Area> {
  drops.map(at => square(at, 13))
    + orchard.gates.map(gate => square(gate.at, 10))
    + orchard.houses.map(house => square(house.at, 13))
    + labels.captions(orchard)
    + furniture
}
