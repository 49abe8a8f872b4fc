import test_tabs { BrowserTab, css, open_tab }
import ../steps {
  balance, carry, click_at, has_drop, open_small, point_at, stored_plan, stored_text,
}

with test_tabs

const by_apples = Point(150, 284)
const by_pears = Point(450, 284)

fn carry_from_truck(tab: BrowserTab, to: Point) {
  tab.hover(css("#truck"))
  tab.pointer_down()
  point_at(tab, to)
}

test "a pallet is dragged from the truck to the roadside, along it, and back" {
  tab = open_small()
  carry_from_truck(tab, Point(150, 270))
  expect tab.texts(css(".order .hives")) == ["4 of 8 hives", "0 of 4 hives"]
  tab.pointer_up()
  expect has_drop(tab, by_apples) and balance(tab) == "1 placed + 5 aboard = 6"

  steps.drag(tab, by_apples, Point(450, 330))
  expect has_drop(tab, Point(450, 316)) and tab.count(css(".drop")) == 1

  carry(tab, Point(450, 316), Point(800, 100))
  tab.point_at(css("#truck"), 100.0, 50.0)
  tab.pointer_up()
  expect balance(tab) == "0 placed + 6 aboard = 6"
}

test "a bad place is explained before the pallet is let go, and refused after" {
  (to, reason) = each(
    (Point(80, 320), "That's inside a house's buffer."),
    (Point(400, 500), "A drop has to be beside a track."),
  )
  tab = open_small([by_apples])
  if each(true, false) { carry_from_truck(tab, to) } else { carry(tab, by_apples, to) }
  expect tab.texts(css(".refusal")) == [reason]
  tab.pointer_up()
  expect tab.has_text(css(".toast"), reason)
  expect has_drop(tab, by_apples) and balance(tab) == "1 placed + 5 aboard = 6"
}

test "the pallet tool stacks pallets until the truck is empty" {
  tab = open_small()
  tab.click("Take a pallet from the truck")
  for _ in 0..7 { click_at(tab, Point(150, 280)) }

  expect tab.texts(css(".drop .count")) == ["6"] and balance(tab) == "6 placed + 0 aboard = 6"
  expect tab.has_text(css(".toast"), "The truck is empty.")
}

test "two drops that are brought together become one, which its buttons then change" {
  tab = open_small([by_apples, by_pears])
  steps.drag(tab, by_apples, Point(440, 280))
  tab.click("One pallet more")
  expect tab.texts(css("#inspector b, #inspector p")) == ["3 pallets", "12 hives · Pears"]
  tab.click("One pallet fewer")
  expect balance(tab) == "2 placed + 4 aboard = 6"
  tab.click("Back on the truck")
  expect balance(tab) == "0 placed + 6 aboard = 6"
}

test "a drag changes nothing if Escape ends it, or if it's let go off the map" {
  tab = open_small([by_apples])
  carry(tab, by_apples, by_pears)
  expect has_drop(tab, by_pears)
  if each(true, false) { tab.press("escape") } else { tab.point_at(css("h1"), 5.0, 5.0) }
  tab.pointer_up()
  expect has_drop(tab, by_apples) and tab.is_disabled("Undo")
}

test "a finger moves a drop, unless the touch is interrupted" {
  tab = open_small([by_apples])
  is_interrupted = each(true, false)
  tab.finger_down(css("#map"), 150.0, 284.0)
  tab.finger_move(css("#map"), 450.0, 284.0)
  if is_interrupted { tab.cancel_touch() } else { tab.finger_up() }
  expect has_drop(tab, if is_interrupted { by_apples } else { by_pears })
}

test "a drag ends if another tab changes the plan" {
  tab = open_small([by_apples])
  carry(tab, by_apples, by_pears)
  tab.store(:local, "plan", stored_text(tab).replace(`"load":6`, `"load":7`))
  tab.pointer_up()
  expect has_drop(tab, by_apples) and balance(tab) == "1 placed + 6 aboard = 7"
}

test "a pallet lands under the pointer when the map is zoomed in" {
  tab = open_small([by_pears])
  tab.click("Zoom in")
  test_tabs.wait(1s)
  steps.drag(tab, by_pears, Point(550, 320))
  expect has_drop(tab, Point(550, 316))
}

test "dragging a drop with the pallet tool moves it, and doesn't set another down" {
  tab = open_small([by_apples])
  tab.click("Pallet")
  steps.drag(tab, by_apples, by_pears)
  expect has_drop(tab, by_pears) and balance(tab) == "1 placed + 5 aboard = 6"
}

test "a drop that's let go on the truck doesn't delete a block that was picked on the way" {
  tab = open_small([by_apples])
  carry(tab, by_apples, by_pears)
  tab.press_in(css(".order", showing: "Pears"), "enter")
  tab.point_at(css("#truck"), 100.0, 50.0)
  tab.pointer_up()
  expect tab.texts(css(".order .name")) == ["Apples", "Pears"]
  expect balance(tab) == "0 placed + 6 aboard = 6"
}

type Held = new_pallet | drop | track_end

test "what a drag does depends on what's held, and not on what's selected" {
  (held, ends_on_truck) = (Held.all[each(0..Held.all.size)], each(false, true))
  var outcomes = List<Text?>()
  for picks_another in [false, true] {
    tab = open_small([by_apples])
    click_at(tab, Point(700, 300))
    match held {
      :new_pallet => carry_from_truck(tab, by_pears)
      :drop => carry(tab, by_apples, by_pears)
      :track_end => carry(tab, Point(800, 300), Point(800, 400))
    }

    if picks_another { tab.press_in(css(".order", showing: "Pears"), "enter") }
    if ends_on_truck { tab.point_at(css("#truck"), 100.0, 50.0) }
    tab.pointer_up()
    outcomes.push(stored_plan(tab))
    tab.close()
  }

  expect outcomes[0] == outcomes[1]
}
