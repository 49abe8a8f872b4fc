// Where a locked gate's label goes. It's much longer than a name, and all of it has to be read.
import ../rules/geometry { Point, map_height, map_width }
import ../rules/orchard { Orchard }
import ./labels

const margin = 4

// How far the letters reach above and below the line that they stand on.
const ascent = 11
const descent = 4

// From the gate to that line: below or above it, behind a row of pallets, and clear of a corner.
const steps_south = [22, -18, 44, -38, 62, -60]

pub data Area { left: Int, top: Int, right: Int, bottom: Int }

// The scale, the compass, and the corner that the zoom buttons cover.
const furniture = [
  Area { left: 36, top: map_height - 34, right: 162, bottom: map_height - 13 },
  Area { left: map_width - 30, top: 6, right: map_width - 14, bottom: 47 },
  Area { left: map_width - 140, top: map_height - 54, right: map_width, bottom: map_height },
]

pub data LockLabel { text: Text, area: Area }

// Puts each label on the map, at the first of the places by its gate where it overlaps least.
pub fn place(orchard: Orchard, drops: [Point]) -> List<LockLabel> {
  var taken = marks(orchard, drops), placed = List<LockLabel>()
  for gate in orchard.gates {
    if not gate.is_locked { continue }
    text = "{gate.name} · locked"
    area = steps_south
        .map(south => area_of(text, gate.at.x, gate.at.y + south).kept_between_edges())
        .filter(it => it.top >= 0 and it.bottom <= map_height)
        .min_by(it => taken.count(other => it.overlaps(other)))
      else panic("there's room above or below every gate")
    taken.push(area)
    placed.push(LockLabel { text, area })
  }

  placed
}

// What a label should keep off.
fn marks(orchard: Orchard, drops: [Point]) -> List<Area> {
  var areas = drops.map(at => square(at, 13))
  areas.extend(furniture)
  for gate in orchard.gates {
    areas.push(square(gate.at, 10))
    name_at = labels.gate_name_place(gate.at)
    if not gate.is_locked { areas.push(area_of(gate.name, name_at.x, name_at.y)) }
  }

  for house in orchard.houses {
    areas.push(square(house.at, 13))
    areas.push(area_of(house.name, house.at.x, house.at.y + 25))
  }

  areas
}

fn square(middle: Point, half: Int) -> Area {
  Area {
    left: middle.x - half,
    top: middle.y - half,
    right: middle.x + half,
    bottom: middle.y + half,
  }
}

fn area_of(text: Str, middle: Int, baseline: Int) -> Area {
  var width = 0
  for letter in text.chars { width += most_width(letter) }

  Area {
    left: middle - width / 2,
    top: baseline - ascent,
    right: middle + width / 2,
    bottom: baseline + descent,
  }
}

// At the size that scenery.css gives. The font is whichever the device has, so these are generous.
table most_width(letter: Char) -> Int {
  'M' or 'W' or 'm' or 'w' or '@' or '%' => 12
  'A'..='Z'                              => 10
  ' '..='~'                              => 7
  else                                   => 16
}

fn Area.kept_between_edges(self) -> Area {
  east = max(margin - @left, min(map_width - margin - @right, 0))
  Area { ..self, left: @left + east, right: @right + east }
}

fn Area.overlaps(self, other: Area) -> Bool {
  @left < other.right and other.left < @right and @top < other.bottom and other.top < @bottom
}

pub type Anchor = start | middle | end

// The words may not fill their area, so at the map's edge they're set against that, by their gate.
pub fn LockLabel.anchor(self) -> (Anchor, Int) {
  if @area.left == margin { return (:start, @area.left) }
  if @area.right == map_width - margin { return (:end, @area.right) }
  (:middle, (@area.left + @area.right) / 2)
}

pub fn LockLabel.baseline(self) -> Int { @area.bottom - descent }
