// The made-up orchard that the page opens with. Its plan is left unfinished, to be played with.
import ./geometry { Easting, Point, Southing }
import ./orchard { Block, Gate, House, Orchard, Order, Surface, Track }
import ./plan { Pallets, Plan }
import ./verge

const drops: List<(Easting, Southing, Pallets)> = [
  (110, 310, 2), (275, 130, 2), (310, 100, 2), (500, 285, 2), (730, 140, 2),
  (430, 312, 2), (583, 480, 2), (298, 490, 2), (610, 390, 1),
]

pub fn sample_plan() -> Plan {
  var plan = Plan(sample_orchard(), 24)
  for (x, y, pallets) in drops {
    plan.set_down(verge.landing(plan.orchard, [], Point(x, y)), pallets) catch _ {
      panic("the sample's drops are all allowed")
    }
  }

  plan
}

fn sample_orchard() -> Orchard {
  Orchard {
    name: "Larkspur Bench",
    blocks: [
      block("Gala", 16, [(48, 70), (274, 48), (264, 160), (275, 279), (148, 298), (40, 305)]),
      block("Fuji", 20, [(324, 48), (556, 40), (572, 284), (451, 272), (322, 275), (312, 160)]),
      block("Bing", 16, [(578, 40), (860, 68), (868, 232), (745, 236), (675, 266), (594, 284)]),
      block("Honeycrisp", 12, [
        (178, 343), (280, 327), (294, 430), (282, 548), (42, 548), (42, 488), (178, 478),
      ]),
      block("Bartlett", 20, [
        (328, 323), (449, 320), (568, 332), (576, 440), (564, 548), (330, 548), (342, 430),
      ]),
      block("Pink Lady", 12, [
        (616, 329), (688, 313), (755, 276), (868, 262), (868, 408), (730, 440), (712, 548),
        (612, 548), (624, 440),
      ]),
    ],
    tracks: [
      track("Packhouse Road", :gravel, [(24, 330), (150, 322), (300, 300), (450, 296), (590, 310)]),
      track("Mill Lane", :gravel, [(590, 310), (600, 440), (585, 572)]),
      track("Ridge Track", :dirt, [(300, 300), (288, 160), (300, 44)]),
      track("Sump Track", :dirt, [(300, 300), (318, 430), (306, 550)]),
      track("Creek Crossing", :dirt, [(590, 310), (680, 290), (740, 255)]),
      track("Pump Spur", :gravel, [(740, 255), (748, 160), (738, 90)]),
    ],
    gates: [
      Gate { name: "West gate", at: Point(24, 330) },
      Gate { name: "Mill gate", at: Point(585, 572) },
    ],
    houses: [
      House { name: "Farmhouse", at: Point(96, 398), buffer: 72 },
      House { name: "Pickers' cabins", at: Point(806, 506), buffer: 68 },
    ],
  }
}

fn block(name: Str, order: Order, corners: [(Easting, Southing)]) -> Block {
  Block { name, order, corners: corners.map(((x, y)) => Point(x, y)) }
}

fn track(name: Str, surface: Surface, points: [(Easting, Southing)]) -> Track {
  Track { name, surface, points: points.map(((x, y)) => Point(x, y)) }
}
