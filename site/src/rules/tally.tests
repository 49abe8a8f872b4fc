import ./fixtures { rectangle, small_orchard }

test "a drop counts toward the nearest block, unless that's over 50 m away" {
  blocks = small_orchard().blocks
  expect block_served(blocks, Point(250, 280)) == 0
  expect block_served(blocks, Point(251, 280)) is none
  expect block_served(blocks, Point(450, 230)) == 1
  expect block_served([], Point(450, 230)) is none
}

// These are 60 m apart, on either side of the small orchard's front track.
const north = rectangle("North", Point(150, 170), Point(250, 270), 8)
const south = rectangle("South", Point(150, 330), Point(250, 430), 8)

test "of two blocks within 50 m, the nearer gets the drop, whichever was drawn first" {
  blocks = each([north, south], [south, north])
  expect name_of_block_served(blocks, Point(200, 299)) == "North"
  expect name_of_block_served(blocks, Point(200, 301)) == "South"
}

test "of two blocks that are equally near, the later gets the drop" {
  // The second point is just 50 m from a corner of each.
  midway = each(Point(200, 300), Point(290, 300))
  expect name_of_block_served([north, south], midway) == "South"
  expect name_of_block_served([south, north], midway) == "North"
}

test "a block is as near as its edge, wherever its middle and its corners are" {
  wide = rectangle("Wide", Point(0, 330), Point(900, 600), 8)
  expect name_of_block_served([wide, north], Point(200, 301)) == "Wide"

  // The wedge's long side runs through (200, 150), and these are 50 m and 51.4 m from that.
  wedge = Block { name: "Wedge", corners: [Point(0, 0), Point(400, 0), Point(0, 300)], order: 8 }
  expect name_of_block_served([wedge], Point(230, 190)) == "Wedge"
  expect name_of_block_served([wedge], Point(231, 191)) == "No block"
}

test "every side of a block counts, including the one that closes it" {
  beside = each(Point(200, 120), Point(300, 220), Point(200, 320), Point(100, 220))
  expect block_served([north], beside) == 0
}

test "a drop inside two blocks counts toward the later, as the trees there do" {
  overlapping = rectangle("Overlapping", Point(195, 170), Point(300, 270), 8)
  expect name_of_block_served([north, overlapping], Point(200, 220)) == "Overlapping"
  expect name_of_block_served([overlapping, north], Point(200, 220)) == "North"
}

test "each drop between two blocks is in just one of their tallies" {
  var orchard = small_orchard()
  orchard.blocks = [north, south]
  orchard.tracks[0].points = [Point(0, 300), Point(184, 284), Point(184, 316)]
  var plan = Plan(orchard, 7)
  plan.set_down(Point(200, 284), 1)
  plan.set_down(Point(200, 300), 2)
  plan.set_down(Point(200, 316), 4)
  expect tallies([], plan).map(block => block.hives) == [4, 24]
}

test "each block tallies its own hives and trees" {
  var plan = Plan(small_orchard(), 9)
  (plan.range, plan.hives_per_pallet) = (30, 6)
  plan.set_down(Point(150, 286))
  plan.set_down(Point(700, 286), 2)
  expect share_out(plan).elsewhere == 2
  expect tallies(coverage.plant(plan.orchard), plan) == [
    Tally { name: "Apples", hives: 6, order: 8, trees: 100, covered: 10 },
    Tally { name: "Pears", hives: 0, order: 4, trees: 100, covered: 0 },
  ]
}
