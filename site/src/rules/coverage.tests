import ./fixtures { rectangle, small_orchard, straight }
import ./orchard { Block }

expect percent(999, 1000) == 99 and percent(0, 0) == 0

test "a hectare has 100 trees, less those that a track clears" {
  var orchard = small_orchard()
  expect plant(orchard).size == 200
  orchard.tracks.push(straight("Row", :dirt, Point(150, 100), Point(150, 300)))
  expect plant(orchard).size == 180
}

test "blocks that overlap don't share trees" {
  var orchard = small_orchard()
  orchard.blocks.push(rectangle("Plums", Point(170, 180), Point(270, 280), 0))
  expect [0, 1, 2].map(block => plant(orchard).count(it => it.block == block)) == [70, 100, 100]
}

test "the notch of an L-shaped block has no trees, whichever way round it's drawn" {
  corners = [(0, 0), (50, 0), (50, 20), (20, 20), (20, 50), (0, 50)].map(((x, y)) => Point(x, y))
  block = Block {
    name: "L",
    corners: if each(true, false) { corners } else { corners.reversed() },
    order: 0,
  }

  expect plant(Orchard { blocks: [block] }).size == 16
}

test "four pallets reach twice as far as one" {
  expect reaches(Point(0, 0), 1, 50, Point(30, 40))
    and not reaches(Point(0, 0), 1, 50, Point(31, 40))
  expect reaches(Point(0, 0), 4, 50, Point(100, 0))
    and not reaches(Point(0, 0), 4, 50, Point(101, 0))
  expect radius(4, 50) == 100.0
}

test "a drop covers the trees in its circle" {
  var plan = Plan(small_orchard(), 1)
  plan.range = 30
  plan.set_down(Point(150, 286))

  // The rows that are 11 m and 21 m away have six trees in range, and four.
  expect count_covered(plant(plan.orchard), plan) == 10
}

test "a house clears the trees around it" {
  var orchard = small_orchard()
  orchard.houses[0].at = Point(150, 230)
  expect plant(orchard).size == 200 - 16
}
