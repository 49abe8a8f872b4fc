// Where to put the words on a map.
import ../rules/coverage { Tree }
import ../rules/geometry { Point }
import ../rules/orchard { Orchard }
import ../rules/outline

// For each block, the tree that's furthest from its edges and from the tracks, where the pallets
// go.
pub fn plaque_places(orchard: Orchard, trees: [Tree]) -> List<Point?> {
  tracks = orchard.tracks.flat_map(track => track.segments())

  // One tree in four is plenty to choose from.
  candidates = trees.filter(tree => tree.at.x % 20 == 5 and tree.at.y % 20 == 5)
  List.filled_by(orchard.blocks.size, index => {
    corners = orchard.blocks[index].corners
    var lines = outline.sides(corners)
    lines.extend(tracks)
    places = candidates.filter(tree => tree.block == index).map(tree => tree.at)
    if places.is_empty() { return outline.middle(corners) }
    places.max_by(place => lines.map(line => line.squared_distance(place)).min() else 0)
  })
}
