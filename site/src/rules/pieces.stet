// The things on the map that can be picked out.
import ./geometry { Meters, Point }
import ./names { Name }
import ./orchard { Orchard }
import ./outline
import ./plan { Plan, has_same_settings }

// A part of the orchard, by its place in its list.
pub type Feature = block(Size) | track(Size) | gate(Size) | house(Size)
pub type Piece = drop(Point) | feature(Feature)

pub fn all(plan: Plan) -> List<Piece> {
  orchard = plan.orchard
  features = List.filled_by(orchard.tracks.size, i => Feature.track(i))
    + List.filled_by(orchard.blocks.size, i => Feature.block(i))
    + List.filled_by(orchard.gates.size, i => Feature.gate(i))
    + List.filled_by(orchard.houses.size, i => Feature.house(i))
  drops = plan.drops.keys().sorted_by(at => (at.x, at.y))
  drops.map(at => Piece.drop(at)) + features.map(feature => Piece.feature(feature))
}

// What's at a point, give or take `reach`. Small things come before the large ones under them.
pub fn piece_at(plan: Plan, point: Point, reach: Meters) -> Piece? {
  if plan.drops.keys().min_by(at => at.squared_distance(point)) is some(at)
      and at.is_within(reach, point) {
    return :drop(at)
  }

  :feature(try feature_at(plan.orchard, point, reach))
}

fn feature_at(orchard: Orchard, point: Point, reach: Meters) -> Feature? {
  if orchard.gates.find_last_where(it => it.at.is_within(reach, point)) is some(i) {
    return :gate(i)
  }

  if orchard.houses.find_last_where(it => it.at.is_within(reach, point)) is some(i) {
    return :house(i)
  }

  if orchard.tracks.find_last_where(it => it.is_within(reach, point)) is some(i) {
    return :track(i)
  }

  :block(try orchard.blocks.find_last_where(it => outline.contains(it.corners, point)))
}

// It's none if the orchard has no such feature.
pub fn Feature.name_in(self, orchard: Orchard) -> Text? {
  match self {
    :block(i) => orchard.blocks.get(i)?.name
    :track(i) => orchard.tracks.get(i)?.name
    :gate(i) => orchard.gates.get(i)?.name
    :house(i) => orchard.houses.get(i)?.name
  }
}

pub fn Feature.rename(self, edit orchard: Orchard, name: Name) {
  match self {
    :block(i) => orchard.blocks[i].name = name
    :track(i) => orchard.tracks[i].name = name
    :gate(i) => orchard.gates[i].name = name
    :house(i) => orchard.houses[i].name = name
  }
}

pub fn Feature.remove(self, edit orchard: Orchard) {
  match self {
    :block(i) => _ = orchard.blocks.remove(i)
    :track(i) => _ = orchard.tracks.remove(i)
    :gate(i) => _ = orchard.gates.remove(i)
    :house(i) => _ = orchard.houses.remove(i)
  }
}

pub fn remove(edit plan: Plan, piece: Piece) {
  claim has_same_settings(plan, old plan)
  claim if piece is :drop(removed) {
    identical(plan.orchard, old plan.orchard) and every at: Point {
      plan.pallets_at(at) == if at == removed { 0 } else { (old plan).pallets_at(at) }
    }
  }

  match piece {
    :drop(at) => plan.pick_up(at)
    :feature(feature) => plan.change_orchard(orchard => feature.remove(edit orchard))
  }
}
