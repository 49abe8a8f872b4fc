// The mark on the selected piece, and its handles.
import ../rules/geometry { Point }
import ../rules/reshape
import ../state/hand
import ../state/survey
import ../state/tools
import ./paths

pub view Selection() {
  piece = tools.selection else return
  orchard = survey.orchard

  match piece {
    :drop(at) => if hand.grip is none { <Ring at={at}/> }
    :feature(:gate(i)) => if orchard.gates.get(i) is some(gate) { <Ring at={gate.at}/> }
    :feature(:house(i)) => if orchard.houses.get(i) is some(house) { <Ring at={house.at}/> }
    :feature(:block(i)) => if orchard.blocks.get(i) is some(block) {
      <path class="halo" d={paths.ring(block.corners)}/>
    }
    :feature(:track(i)) => if orchard.tracks.get(i) is some(track) {
      <path class="halo broad" d={paths.line(track.points)}/>
    }
  }
  if piece is :feature(feature) {
    for i, at in reshape.handles(orchard, feature) key i {
      <circle class="handle" cx={at.x} cy={at.y} r="5"/>
    }
  }
}

view Ring(at: Point) { <circle class="halo" cx={at.x} cy={at.y} r="20"/> }
