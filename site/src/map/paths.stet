// Shapes written as SVG attributes.
import ../rules/coverage { Tree, tree_spacing }
import ../rules/geometry { Point, Segment }

pub fn line(points: [Point]) -> Text {
  if points.is_empty() { return "" }
  "M" + points.map(point => "{point.x} {point.y}").join("L")
}

pub fn ring(points: [Point]) -> Text {
  if points.is_empty() { "" } else { line(points) + "Z" }
}

pub fn move_to(point: Point) -> Text { "translate({point.x} {point.y})" }

// The segment's direction, in degrees clockwise from east.
pub fn heading(segment: Segment) -> F64 {
  F64(segment.to.y - segment.from.y).atan2(F64(segment.to.x - segment.from.x)).to_degrees().round()
}

// A line through each unbroken row of trees, from the edge of the first one's ground to the edge of
// the last's. A dotted stroke then draws the trees, and a wide one hatches their ground, so that
// thousands of trees take one element.
pub fn rows(trees: [Tree]) -> Text {
  var path = "", start = 0
  for i, tree in trees {
    if trees.get(i + 1) is some(next) and is_next_in_row(tree.at, next.at) { continue }
    path.add("M{trees[start].at.x - tree_spacing / 2} {tree.at.y}h{(i + 1 - start) * tree_spacing}")
    start = i + 1
  }

  path
}

fn is_next_in_row(tree: Point, next: Point) -> Bool {
  next.y == tree.y and next.x == tree.x + tree_spacing
}

test "a row of trees ends at a gap, and at the end of the line" {
  trees = [(5, 5), (15, 5), (35, 5), (45, 15)].map(((x, y)) => Tree { at: Point(x, y), block: 0 })
  expect rows(trees) == "M0 5h20M30 5h10M40 15h10"
  expect rows([]) == ""
}
