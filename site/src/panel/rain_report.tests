import test_tabs { BrowserTab, css }
import ../rules/drawn { drawn_plan }
import ../rules/fixtures
import ../rules/geometry { Point }
import ../rules/orchard { Gate }
import ../steps { balance, has_drop, open_small, stored_plan }

with test_tabs

// One drop is on the front gravel, one on the dirt, and one of two pallets on the gravel beyond it.
const drops = [Point(150, 286), Point(450, 286), Point(700, 286), Point(700, 286)]

test "rain shows what's stranded, and what moving it would cost" {
  tab = open_small(drops)
  tab.click("Rain at pickup")
  expect tab.texts(css("#stranded")) == ["3 pallets at 2 drops would be stranded."]
  expect tab.texts(css(".raining li b")) == ["1 pallet · Pears", "2 pallets · No block"]
  expect tab.texts(css(".raining li small"))
    == ["This move alone costs 10 trees", "This move alone costs no coverage"]
  expect tab.has_text(css("#cost"), "from 10% to 5%. Bees leave 10 trees and reach 0 more.")
  expect tab.texts(css(".order-change")) == ["Pears goes from 4 to 0 of its 4 hives."]
}

test "the map marks the closed tracks, the stranded drops and the trees at stake" {
  tab = open_small(drops)
  tab.click("Rain at pickup")
  expect tab.attribute(css(".closed.dirt"), "d") == "M300 300L600 300"
  expect tab.attribute(css(".closed.gravel"), "d") == "M600 300L800 300"
  expect tab.attribute(css(".stranded", text: "B"), "transform") == "translate(700 286)"
  expect tab.count(css(".refuge[transform='translate(300 284)']")) == 2
  expect tab.attribute(css(".lost-trees"), "d") == "M430 265h40M420 275h60"
}

test "switching the rain on and off moves nothing" {
  tab = open_small(drops)
  before = stored_plan(tab)
  for stranded in [2, 0, 2, 0] {
    tab.click("Rain at pickup")
    expect tab.count(css(".stranded")) == stranded
    expect drops.all(at => has_drop(tab, at)) and balance(tab) == "4 placed + 2 aboard = 6"
    expect stored_plan(tab) == before and tab.is_disabled("Undo")
  }
}

test "moving to gravel gives the coverage that was foretold" {
  tab = open_small(drops)
  tab.click("Rain at pickup")
  tab.click("Move B to gravel")
  expect tab.texts(css("#stranded")) == ["1 pallet at 1 drop would be stranded."]
  tab.click("Move all to gravel")
  expect tab.texts(css("#stranded")) == ["Nothing would be stranded."]
  expect tab.texts(css("#coverage")) == ["10 of 200 trees · 5%"]
  expect has_drop(tab, Point(300, 284)) and balance(tab) == "4 placed + 2 aboard = 6"
}

test "moving them all lets go of the selection, and is one step to undo" {
  tab = open_small(drops)
  for key in ["r", "n", "n"] { tab.press(key) }

  expect tab.is_visible("Back on the truck")
  tab.click("Move all to gravel")
  expect not tab.is_visible("Back on the truck")
  tab.click("Undo")
  expect drops.all(at => has_drop(tab, at)) and tab.is_disabled("Undo")
}

test "an orchard whose gate is on dirt has nowhere to move to" {
  var plan = steps.small_plan(drops), orchard = copy plan.orchard
  orchard.tracks[0].surface = :dirt
  plan.redraw(orchard)
  tab = steps.open_plan(plan)
  tab.click("Rain at pickup")
  expect tab.texts(css("#stranded")) == ["4 pallets at 3 drops would be stranded."]
  expect tab.has_text(css("#cost"), "nowhere to move them")
    and tab.count(css(".raining button, #together")) == 0
}

test "the trees that a move reaches are set against those that it gives up" {
  tab = open_small([Point(450, 286)])
  tab.type("Foraging range", "120")
  tab.click("Rain at pickup")

  // From the end of the gravel, midway between the blocks, the bees reach 8 trees of each.
  expect tab.has_text(css("#cost"), "from 50% to 8%. Bees leave 92 trees and reach 8 more.")
  expect tab.texts(css(".raining li small")) == ["This move alone costs 84 trees"]
}

test "each drop ends up where its own arrow points, whether it's moved alone or with the rest" {
  var plan = steps.small_plan([Point(400, 284), Point(500, 316), Point(500, 316)])
  plan.change_orchard(it => it.gates.push(Gate { name: "East gate", at: Point(800, 300) }))
  tab = steps.open_plan(plan)
  tab.click("Rain at pickup")
  for (place, turn) in [("300 284", 180), ("600 316", 0)] {
    arrow = css(".refuge[transform='translate({place})'] path")
    expect tab.attribute(arrow, "transform") == "rotate({turn})"
  }

  for name in each<List<Text>>(["all"], ["B", "A"], ["A", "A"]) {
    tab.click("Move {name} to gravel")
  }

  expect has_drop(tab, Point(300, 284)) and balance(tab) == "3 placed + 3 aboard = 6"
  expect tab.texts(css(".drop[transform='translate(600 316)']")) == ["2"]
}

const overlap = " Their bees overlap, so the single moves don't add up to this."

expect [1, 0, -1200].map(gain => joint_effect(gain))
  == ["gain 1 tree", "cost no coverage", "cost 1,200 trees"]

test "the sample's moves cost more together than singly, and the panel says why" {
  tab = test_tabs.open_tab("/")
  tab.click("Rain at pickup")
  expect tab.texts(css(".raining li small"))
    == ["gains 17", "gains 25", "costs 257", "costs 127"].map(it => "This move alone {it} trees")
  expect tab.texts(css("#together")) == ["Together, the 4 moves cost 634 trees.{overlap}"]
  expect covered(tab) == 1764
  tab.click("Move all to gravel")
  expect covered(tab) == 1130
}

test "one move has no figure together, and moves that add up have no word of overlap" {
  tab = steps.open_stored(steps.nameless_plan)
  tab.click("Rain at pickup")
  expect tab.texts(css(".raining li small")) == ["This move alone costs 111 trees"]
  expect tab.count(css("#together")) == 0
  tab.click(css(".order"))
  for button in ["Delete", "Pallet"] { tab.click(button) }

  steps.click_at(tab, Point(416, 200))
  expect tab.texts(css("#together")) == ["Together, the 2 moves cost no coverage."]
}

test "on a drawn orchard, the figure together is what moving them all does" {
  var plan = drawn_plan(u32(each(0..24)))
  plan.change_orchard(
    it => it.blocks.push(fixtures.rectangle("Apples", Point(150, 100), Point(750, 500), 40))
  )
  tab = steps.open_plan(plan)
  tab.click("Rain at pickup")
  (singles, together) = (tab.texts(css(".raining li small")), tab.texts(css("#together")))
  expect together.is_empty() == (singles.size < 2)
  said = together.first() else return
  expect said.starts_with("Together, the {singles.size} moves ")
  expect said.ends_with(overlap) == (gain_in(said) != singles.sum(single => gain_in(single)))
  before = covered(tab)
  tab.click("Move all to gravel")
  expect covered(tab) - before == gain_in(said)
}

test "the moves can't all be made while the figures are for a drop that's still held" {
  tab = open_small(drops)
  for key in ["r", "n", "n", "m", "alt+right"] { tab.press(key) }

  expect tab.is_disabled("Move all to gravel")
  tab.press(each("escape", "alt+enter"))
  expect tab.is_enabled("Move all to gravel")
}

fn numbers_in(text: Str) -> List<Int> {
  text.replace(",", "").split(' ').list().filter_map(word => word.to_int())
}

fn covered(tab: BrowserTab) -> Int { numbers_in(tab.texts(css("#coverage"))[0])[0] }

fn gain_in(sentence: Str) -> Int {
  if sentence.contains("no coverage") { return 0 }
  trees = numbers_in(sentence).last() else panic("the sentence has no figure")
  if sentence.contains("gain") { trees } else { -trees }
}

test "a move to gravel keeps clear of a pallet that's still stranded" {
  tab = test_tabs.open_tab("/")
  tab.click("Pallet")
  steps.click_at(tab, Point(315, 276))
  tab.click("Rain at pickup")
  expect tab.attribute(css(".stranded", text: "B"), "transform") == "translate(310 100)"
  expect tab.count(css(".refuge[transform='translate(340 283)']")) == 1
  expect tab.texts(css(".raining li small"))[1] == "This move alone costs 17 trees"
  (button, single, covered) = each(
    ("Move B to gravel", Point(314, 276), "1,775"),
    ("Move all to gravel", Point(311, 284), "1,136"),
  )
  tab.click(button)
  expect (count_at(tab, Point(340, 283)), count_at(tab, single)) == (["2"], ["1"])
  expect tab.texts(css("#coverage"))[0].starts_with("{covered} of 2,942 trees")
}

fn count_at(tab: BrowserTab, at: Point) -> List<Text> {
  tab.texts(css(".drop[transform='translate({at.x} {at.y})']"))
}

test "on the untouched sample, nothing is in the way of the nearest gravel" {
  tab = test_tabs.open_tab("/")
  for button in ["Rain at pickup", "Move all to gravel"] { tab.click(button) }

  expect count_at(tab, Point(320, 283)) == ["2"]
  expect tab.texts(css("#coverage"))[0].starts_with("1,130 of 2,942 trees")
}
