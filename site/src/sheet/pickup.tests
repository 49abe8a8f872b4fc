// The pickup sheet, as the driver reads it.
import test_tabs { BrowserTab, css, open_tab }
import ../rules/fixtures { straight }
import ../rules/geometry { Point }
import ../rules/orchard { Gate, Orchard, Surface, Weather }
import ../rules/plan { Plan }
import ../steps { open_plan }

with test_tabs

fn show_pickup(tab: BrowserTab, weather: Weather) -> BrowserTab {
  tab.click("Pickup sheet")
  if weather == :rain { tab.click("Rain at pickup") }
  tab
}

// Two roads, each with its own gate, that only a dirt track joins.
fn two_roads(surface: Surface) -> Plan {
  orchard = Orchard {
    tracks: [
      straight("North Road", surface, Point(0, 100), Point(400, 100)),
      straight("South Road", surface, Point(0, 400), Point(400, 400)),
      straight("Link", :dirt, Point(400, 100), Point(400, 400)),
    ],
    gates: [
      Gate { name: "North gate", at: Point(0, 100) },
      Gate { name: "South gate", at: Point(0, 400) },
    ],
  }

  var plan = Plan(orchard, 10)
  plan.set_down(Point(390, 118), 3)
  plan.set_down(Point(416, 250), 2)
  plan.set_down(Point(200, 416), 4)
  plan
}

fn summary(tab: BrowserTab) -> List<Text> { tab.texts(css(".summary > *, #no-trips")) }

// The numbers of stops and trips, and the distance.
fn title_block(tab: BrowserTab) -> List<Text> { tab.texts(css(".plate dd"))[..3] }

// Each trip's heading, rows and way out.
fn trips(tab: BrowserTab) -> List<Text> {
  tab.texts(css(".trip h3, .trip tbody tr:has(.balloon), .trip .way-out"))
}

fn column(tab: BrowserTab, number: Int) -> List<Text> {
  tab.texts(css(".plate tr:has(.balloon) > :nth-child({number})"))
}

fn left_behind(tab: BrowserTab) -> List<Text> { tab.texts(css("#left-behind h3, #left-behind li")) }

fn callout(tab: BrowserTab, at: Point) -> List<Text> {
  tab.texts(css(".callout:has(.leader[d^='M{at.x} {at.y}L'])"))
}

test "a dry pickup of the sample follows the delivery, and fills the truck as it goes" {
  tab = open_tab("/")
  tab.click("Driver's sheet")
  delivery = [1, 2, 3].map(number => column(tab, number))
  _ = show_pickup(tab, :dry)
  expect tab.texts(css(".plate header > *")) == ["Plate 2", "Larkspur Bench", "Driver's copy"]
  expect summary(tab) == ["Dry pickup", "17 collected + 0 left behind = 17 placed"]
  expect title_block(tab) == ["9", "1", "2.2 km of track"] and left_behind(tab).is_empty()
  expect tab.texts(css(".trip th"))
    == ["Stop", "Drive", "Block and side", "Pick up", "Aboard", "Done"]
  expect delivery[0].size == 9 and [1, 2, 3].map(number => column(tab, number)) == delivery
  expect column(tab, 5) == ["2", "4", "6", "8", "10", "12", "14", "15", "17"]
  expect tab.texts(css(".trip h3, .way-out"))
    == ["Trip 1 of 1", "Way out. Mill Lane 91 m south → Out at Mill gate, with 17 pallets aboard."]
  expect tab.count(css(".tick-box")) == 9 and tab.count(css(".key li")) == 6
}

test "a wet pickup of the sample keeps to gravel, and lists what it leaves behind" {
  tab = show_pickup(open_tab("/"), :rain)
  expect summary(tab) == ["Wet pickup, gravel only", "9 collected + 8 left behind = 17 placed"]
  expect title_block(tab) == ["5", "1", "0.8 km of track"]
  expect trips(tab) == [
    "Trip 1 of 1",
    "1 In at West gate → Packhouse Road 87 m east Gala, on the left 2 2",
    "2 Packhouse Road 321 m east Bartlett, on the right 2 4",
    "3 Packhouse Road 68 m east Fuji, on the left 2 6",
    "4 Packhouse Road 92 m east → Mill Lane 81 m south Pink Lady, on the left 1 7",
    "5 Mill Lane 91 m south Bartlett, on the right 2 9",
    "Way out. Mill Lane 91 m south → Out at Mill gate, with 9 pallets aboard.",
  ]
  expect left_behind(tab) == [
    "Left behind",
    "A Gala, 2 pallets",
    "B Fuji, 2 pallets",
    "C Bing, 2 pallets",
    "D Honeycrisp, 2 pallets",
  ]

  tab.click("Map")
  tab.click("Move all to gravel")
  tab.click("Pickup sheet")
  expect summary(tab) == ["Wet pickup, gravel only", "17 collected + 0 left behind = 17 placed"]
  expect left_behind(tab).is_empty()
}

test "in the rain, the truck takes the public road between gravel that only dirt joins" {
  tab = show_pickup(open_plan(two_roads(:gravel)), :dry)
  expect column(tab, 4) == ["4", "2", "3"] and column(tab, 2)[2] == "Link 132 m north"
  tab.click("Rain at pickup")
  expect summary(tab)[1] == "7 collected + 2 left behind = 9 placed"
  expect trips(tab) == [
    "Trip 1 of 1",
    "1 In at South gate → South Road 200 m east No block, on the right 4 4",
    "2 South Road 200 m west → Out at South gate → In at North gate → North Road 390 m east No block, on the right 3 7",
    "Way out. North Road 390 m west → Out at North gate, with 7 pallets aboard.",
  ]
  expect [Point(200, 416), Point(390, 118), Point(416, 250)].flat_map(at => callout(tab, at))
    == ["1", "2", "A"]
  expect tab.texts(css(".callout:has(rect)")) == ["A"]
}

test "if every drop is stranded there's no trip, and each has its letter from the rain report" {
  tab = show_pickup(open_plan(two_roads(:dirt)), :rain)
  expect summary(tab)[1..]
    == ["0 collected + 9 left behind = 9 placed", "Nothing can be reached in the rain."]
  expect trips(tab).is_empty() and title_block(tab) == ["0", "0", "0.0 km of track"]
  expect left_behind(tab)[1..]
    == ["A No block, 3 pallets", "B No block, 2 pallets", "C No block, 4 pallets"]
  drops = [Point(390, 118), Point(416, 250), Point(200, 416)]
  expect drops.flat_map(at => callout(tab, at)) == ["A", "B", "C"]
  tab.click("Map")
  expect drops.flat_map(at => tab.texts(css(".stranded[transform='translate({at.x} {at.y})']")))
    == ["A", "B", "C"]
}

test "an empty map has nothing to collect, wet or dry" {
  tab = show_pickup(open_plan(Plan(Orchard {}, 24)), each(Weather.dry, Weather.rain))
  expect summary(tab)[1..]
    == ["0 collected + 0 left behind = 0 placed", "There's nothing to collect."]
  expect trips(tab).is_empty() and left_behind(tab).is_empty()
}
