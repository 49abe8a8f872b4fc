// The mark on the selected piece.
import ../state/hand
import ../state/tools

pub view Selection() {
  piece = tools.selection else return

  match piece {
    :drop(at) => if hand.grip is none { <circle class="halo" cx={at.x} cy={at.y} r="20"/> }
  }
}
