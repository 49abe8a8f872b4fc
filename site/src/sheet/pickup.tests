// The pickup sheet, as the driver reads it.
import test_tabs { BrowserTab, css, open_tab }
import ../rules/fixtures { straight }
import ../rules/geometry { Point }
import ../rules/orchard { Gate, Orchard, Surface, Weather }
import ../rules/plan { Plan }
import ../rules/sample
import ../steps { choose, column, has_drop, open_plan, open_text, set_limit, title_block }

with test_tabs

fn show_pickup(tab: BrowserTab, weather: Weather) -> BrowserTab {
  tab.click("Pickup sheet")
  if weather == :rain { tab.click("Rain at pickup") }
  tab
}

const limit = "Pallets per trip"

// Two roads, each with its own gate, that only a dirt track joins.
fn linked_roads(surface: Surface) -> Plan {
  orchard = Orchard {
    tracks: [
      straight("North Road", surface, Point(0, 100), Point(400, 100)),
      straight("South Road", surface, Point(0, 400), Point(400, 400)),
      straight("Link", :dirt, Point(400, 100), Point(400, 400)),
    ],
    gates: [
      Gate { name: "North gate", at: Point(0, 100) },
      Gate { name: "South gate", at: Point(0, 400) },
    ],
  }

  var plan = Plan(orchard, 10)
  plan.set_down(Point(390, 118), 3)
  plan.set_down(Point(416, 250), 2)
  plan.set_down(Point(200, 416), 4)
  plan
}

fn summary(tab: BrowserTab) -> List<Text> { tab.texts(css(".summary > *, #no-trips")) }

// Each trip's heading, rows and way out.
fn trips(tab: BrowserTab) -> List<Text> {
  tab.texts(css(".trip h3, .trip tbody tr:has(.balloon), .trip .way-out"))
}

fn left_behind(tab: BrowserTab) -> List<Text> { tab.texts(css("#left-behind h3, #left-behind li")) }

fn callout(tab: BrowserTab, at: Point) -> List<Text> {
  tab.texts(css(".callout:has(.leader[d^='M{at.x} {at.y}L'])"))
}

test "a dry pickup of the sample follows the delivery, and fills the truck as it goes" {
  tab = open_tab("/")
  tab.click("Driver's sheet")
  delivery = [1, 2, 3].map(number => column(tab, number))
  _ = show_pickup(tab, :dry)
  expect tab.texts(css(".plate header > *")) == ["Plate 2", "Larkspur Bench", "Driver's copy"]
  expect summary(tab) == ["Dry pickup", "17 collected + 0 left behind = 17 placed"]
  expect title_block(tab) == ["9", "1", "2.2 km of track"] and left_behind(tab).is_empty()
  expect tab.texts(css(".trip th"))
    == ["Stop", "Drive", "Block and side", "Pick up", "Aboard", "Done"]
  expect delivery[0].size == 9 and [1, 2, 3].map(number => column(tab, number)) == delivery
  expect column(tab, 5) == ["2", "4", "6", "8", "10", "12", "14", "15", "17"]
  expect tab.texts(css(".trip h3, .way-out"))
    == ["Trip 1 of 1", "Way out. Mill Lane 91 m south → Out at Mill gate, with 17 pallets aboard."]
  expect tab.count(css(".tick-box")) == 9 and tab.count(css(".key li")) == 6
}

test "a wet pickup of the sample keeps to gravel, and lists what it leaves behind" {
  tab = show_pickup(open_tab("/"), :rain)
  expect summary(tab) == ["Wet pickup, gravel only", "9 collected + 8 left behind = 17 placed"]
  expect title_block(tab) == ["5", "1", "0.8 km of track"]
  expect trips(tab) == [
    "Trip 1 of 1",
    "1 In at West gate → Packhouse Road 87 m east Gala, on the left 2 2",
    "2 Packhouse Road 321 m east Bartlett, on the right 2 4",
    "3 Packhouse Road 68 m east Fuji, on the left 2 6",
    "4 Packhouse Road 92 m east → Mill Lane 81 m south Pink Lady, on the left 1 7",
    "5 Mill Lane 91 m south Bartlett, on the right 2 9",
    "Way out. Mill Lane 91 m south → Out at Mill gate, with 9 pallets aboard.",
  ]
  expect left_behind(tab) == [
    "Left behind",
    "A Gala, 2 pallets",
    "B Fuji, 2 pallets",
    "C Bing, 2 pallets",
    "D Honeycrisp, 2 pallets",
  ]

  tab.click("Map")
  tab.click("Move all to gravel")
  tab.click("Pickup sheet")
  expect summary(tab) == ["Wet pickup, gravel only", "17 collected + 0 left behind = 17 placed"]
  expect left_behind(tab).is_empty()
}

test "in the rain, the truck takes the public road between gravel that only dirt joins" {
  tab = show_pickup(open_plan(linked_roads(:gravel)), :dry)
  expect column(tab, 4) == ["4", "2", "3"] and column(tab, 2)[2] == "Link 132 m north"
  tab.click("Rain at pickup")
  expect summary(tab)[1] == "7 collected + 2 left behind = 9 placed"
  expect trips(tab) == [
    "Trip 1 of 1",
    "1 In at South gate → South Road 200 m east No block, on the right 4 4",
    "2 South Road 200 m west → Out at South gate → In at North gate → North Road 390 m east No block, on the right 3 7",
    "Way out. North Road 390 m west → Out at North gate, with 7 pallets aboard.",
  ]
  expect [Point(200, 416), Point(390, 118), Point(416, 250)].flat_map(at => callout(tab, at))
    == ["1", "2", "A"]
  expect tab.texts(css(".callout:has(rect)")) == ["A"]
}

test "if every drop is stranded there's no trip, and each has its letter from the rain report" {
  tab = show_pickup(open_plan(linked_roads(:dirt)), :rain)
  expect summary(tab)[1..]
    == ["0 collected + 9 left behind = 9 placed", "Nothing can be reached in the rain."]
  expect trips(tab).is_empty() and title_block(tab) == ["0", "0", "0.0 km of track"]
  expect left_behind(tab)[1..]
    == ["A No block, 3 pallets", "B No block, 2 pallets", "C No block, 4 pallets"]
  drops = [Point(390, 118), Point(416, 250), Point(200, 416)]
  expect drops.flat_map(at => callout(tab, at)) == ["A", "B", "C"]
  tab.click("Map")
  expect drops.flat_map(at => tab.texts(css(".stranded[transform='translate({at.x} {at.y})']")))
    == ["A", "B", "C"]
}

fn notes(tab: BrowserTab) -> List<Text> { tab.texts(css(".notes p")) }

test "each plate has its own caution about the rain, and the letters go on past Z" {
  orchard = Orchard {
    tracks: [
      straight("Front", :gravel, Point(0, 300), Point(100, 300)),
      straight("Back", :dirt, Point(100, 300), Point(900, 300)),
    ],
    gates: [Gate { name: "West gate", at: Point(0, 300) }],
  }

  drops = List.filled_by(28, i => Point(150 + i * 25, 284))
  var plan = Plan(orchard, 28)
  for at in drops { plan.set_down(at) }

  tab = open_plan(plan)
  tab.click("Driver's sheet")
  expect notes(tab) == [
    "Counts are in pallets. Unload from the tail. Any with no number stay aboard.",
    "Caution. A stop with a double ring can't be reached after rain.",
  ]
  advice = "Counts are in pallets. Start each trip empty."
  expect notes(show_pickup(tab, :dry)) == [advice]
  tab.click("Rain at pickup")
  expect notes(tab) == [advice, "Caution. A drop with a letter can't be reached in the rain."]

  letters =
    "A B C D E F G H I J K L M N O P Q R S T U V W X Y Z AA AB".words().list().map(it => copy it)
  expect drops.flat_map(at => callout(tab, at)) == letters
  expect left_behind(tab)[1..] == letters.map(letter => "{letter} No block, 1 pallet")
  tab.click("Map")
  expect tab.texts(css(".raining .letter")) == letters
}

test "an empty map has nothing to collect, wet or dry" {
  tab = show_pickup(open_plan(Plan(Orchard {}, 24)), each(Weather.dry, Weather.rain))
  expect summary(tab)[1..]
    == ["0 collected + 0 left behind = 0 placed", "There's nothing to collect."]
  expect trips(tab).is_empty() and left_behind(tab).is_empty()
}

test "a limit that the whole pickup fits in changes nothing" {
  tab = show_pickup(open_tab("/"), :dry)
  unlimited = tab.texts(css(".plate"))
  set_limit(tab, each("17", "200"))
  expect not tab.is_disabled("Undo") and tab.texts(css(".plate")) == unlimited
}

test "a lower limit adds trips, but no stops" {
  tab = show_pickup(open_tab("/"), :dry)
  set_limit(tab, "16")
  expect trips(tab)[9..] == [
    "9 Mill Lane 91 m south Bartlett, on the right 1 Leave 1 for later 16",
    "Way out. Mill Lane 91 m south → Out at Mill gate, with 16 pallets aboard.",
    "Trip 2 of 2",
    "9 In at Mill gate → Mill Lane 91 m north Bartlett, on the left 1 1",
    "Way out. Mill Lane 91 m south → Out at Mill gate, with 1 pallet aboard.",
  ]
  set_limit(tab, "1")
  expect title_block(tab)[..2] == ["9", "17"] and tab.count(css(".trip")) == 17
  expect tab.texts(css(".callout")) == List.filled_by(9, i => "{i + 1}")
}

const wet_trips_of_five: List<Text> = [
  "Trip 1 of 2",
  "1 In at West gate → Packhouse Road 87 m east Gala, on the left 2 2",
  "2 Packhouse Road 321 m east Bartlett, on the right 2 4",
  "3 Packhouse Road 68 m east Fuji, on the left 1 Leave 1 for later 5",
  "Way out. Packhouse Road 92 m east → Mill Lane 263 m south → Out at Mill gate, with 5 pallets aboard.",
  "Trip 2 of 2",
  "3 In at Mill gate → Mill Lane 263 m north → Packhouse Road 92 m west Fuji, on the right 1 1",
  "4 Packhouse Road 92 m east → Mill Lane 81 m south Pink Lady, on the left 1 2",
  "5 Mill Lane 91 m south Bartlett, on the right 2 4",
  "Way out. Mill Lane 91 m south → Out at Mill gate, with 4 pallets aboard.",
]

test "the next trip starts at the drop where the truck filled, and the delivery is as it was" {
  tab = open_tab("/")
  tab.click("Driver's sheet")
  delivery = tab.texts(css(".plate"))
  set_limit(show_pickup(tab, :rain), "5")
  expect title_block(tab) == ["5", "2", "1.5 km of track"] and trips(tab) == wet_trips_of_five
  tab.click("Driver's sheet")
  expect tab.texts(css(".plate")) == delivery
  expect column(tab, 5) == ["22", "20", "18", "16", "14", "12", "10", "9", "7"]
}

test "each trip comes in by the gate for its own first stop, and is on the map" {
  tab = show_pickup(open_plan(linked_roads(:gravel)), :rain)
  set_limit(tab, "4")
  expect trips(tab) == [
    "Trip 1 of 2",
    "1 In at South gate → South Road 200 m east No block, on the right 4 4",
    "Way out. South Road 200 m west → Out at South gate, with 4 pallets aboard.",
    "Trip 2 of 2",
    "2 In at North gate → North Road 390 m east No block, on the right 3 3",
    "Way out. North Road 390 m west → Out at North gate, with 3 pallets aboard.",
  ]
  ways = ["M0 400L200 400", "M200 400L0 400", "M0 100L390 100", "M390 100L0 100"]
  expect ways.all(way => tab.count(css(".way[d='{way}']")) == 1)
  expect tab.count(css("figure > svg .way")) == 4

  set_limit(tab, "3")
  expect title_block(tab) == ["2", "3", "2.4 km of track"]
  expect column(tab, 1) == ["1", "1", "2", "2"] and column(tab, 5) == ["3", "1", "3", "1"]
  expect column(tab, 4) == ["3 Leave 1 for later", "1", "2 Leave 1 for later", "1"]
}

test "a limit that isn't a whole number from 1 to 200 is refused, and a change is one step to undo" {
  tab = show_pickup(open_tab("/"), :dry)
  expect tab.value(limit) == "" and not tab.is_visible("Dismiss")
  set_limit(tab, "5")
  tab.type(limit, each("0", "201", "2.5", "-1"))
  key = each("enter", "tab")
  tab.press(key)
  expect tab.is_focused(limit) == (key == "enter")
  expect tab.has_text(css("body"), "Pallets per trip: ") and tab.is_visible("Dismiss")
  expect tab.value(limit) == "5" and title_block(tab)[1] == "4"
  tab.click("Undo")
  expect tab.value(limit) == "" and title_block(tab)[1] == "1" and tab.is_disabled("Undo")
  tab.click("Redo")
  expect tab.value(limit) == "5" and title_block(tab)[1] == "4"
}

test "the limit outlasts other edits, a reload and a file, until it's emptied" {
  tab = show_pickup(open_tab("/"), :dry)
  set_limit(tab, "5")
  tab.click("Map")
  tab.type("Pallets in the load", "30")
  tab.press("enter")
  tab.click("Fill the orders for me")
  tab.reload()
  expect show_pickup(tab, :dry).value(limit) == "5"

  choose(tab, "Save to a file")
  choose(tab, each("Start an empty map", "Open the sample orchard"))
  expect tab.value(limit) == ""
  open_text(tab, tab.downloads()[0].text())
  expect tab.value(limit) == "5" and title_block(tab)[1] == "5"
  set_limit(tab, "")
  expect tab.texts(css(".trip h3")) == ["Trip 1 of 1"]
}

test "a plan that was saved before there was a limit opens with all its drops, and none" {
  tab = show_pickup(steps.open_stored(steps.nameless_plan), :dry)
  expect tab.value(limit) == "" and column(tab, 4) == ["2", "3"]
}

test "printing gives the pickup's plate alone, with a limit that has just been typed" {
  tab = show_pickup(open_tab("/"), :rain)
  tab.type(limit, "5")
  expect [limit, "Rain at pickup", "Print", "Undo"].all(control => tab.is_visible(control))
  tab.set_printing(true)
  expect trips(tab) == wet_trips_of_five and tab.count(css(".plate")) == 1
  expect [limit, "Rain at pickup", "Print", "Undo"].all(control => not tab.is_visible(control))

  tab.set_printing(false)
  tab.click("Map")
  expect tab.is_checked("Rain at pickup") and tab.count(css(".drop")) == 9
  expect sample.sample_plan().drops.all((at, _) => has_drop(tab, at))
  tab.set_printing(true)
  expect tab.texts(css(".plate header > *"))[0] == "Plate 1" and column(tab, 1).size == 9
}

test "the sample's pickup fits on one page, of Letter or A4" {
  // These are in pixels, inside the margins.
  (width, height) = each((740, 980), (718, 1046))
  (weather, pallets) = each((Weather.dry, ""), (Weather.rain, "5"))
  tab = show_pickup(open_tab("/"), weather)
  set_limit(tab, pallets)
  tab.resize(width, height)
  tab.set_printing(true)
  expect tab.bounding_box(css(".plate")).height <= F64(height)
}

test "the largest load, a pallet at a time, has every one of its trips on the sheet" {
  set_time_limit(120s)
  var plan = Plan(steps.small_plan([]).orchard, 200)
  for i in 0..200 { plan.set_down(Point(200 + i * 3, 284)) }

  tab = show_pickup(open_plan(plan), :dry)
  numbers = List.filled_by(200, i => "{i + 1}")
  expect column(tab, 5) == numbers
  set_limit(tab, "1")
  expect column(tab, 1) == numbers and column(tab, 5) == List.filled(200, "1")
  expect tab.texts(css(".trip h3")) == numbers.map(number => "Trip {number} of 200")
}
