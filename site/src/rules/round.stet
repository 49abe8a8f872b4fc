// The round that both sheets share: in at a gate, a stop at each drop, and out again.
import ./geometry { Point }
import ./orchard { Orchard, Weather }
import ./roads { Roads, Ways, public_road }
import ./route { Drive, keeps_off_wet_dirt, needs_no_key }
import ./tour

// Some drops in the order to visit them, and the ways between them.
pub type Round {
  pub readonly stops: List<Point>,
  pub readonly roads: Roads,
  // The nodes where the truck pulls up, and last of all the public road.
  places: List<Size>,
  // The ways from each of those places.
  ways: List<Ways>,
  // The place that each stop is at.
  order: List<Int>,
}

// A truck has to be able to reach each drop in this weather.
pub fn Round.new(orchard: Orchard, weather: Weather, drops: [Point]) -> Round {
  claim is_permutation(result.stops, drops)
  claim identical(result.roads.orchard, orchard) and result.roads.weather == weather

  // Sorting makes the route depend on where the drops are, and not on which was made first.
  sorted = drops.sorted_by(at => (at.x, at.y))
  roads = Roads(orchard, weather, sorted)
  places = List.filled_by(sorted.size + 1, i => roads.halts.get(i) else public_road)
  ways = places.map(node => roads.ways_from(node))
  order = tour.order(ways.map(from => places.map(node => from.costs[node])))
  Round { stops: arranged(sorted, order), roads, places, ways, order }
}

// The shortest drive to each of these stops in turn, in from any unlocked gate, and then one out to
// any.
pub fn Round.drives(self, stops: [Size]) -> List<Drive> {
  claim result.size == stops.size + 1
  claim every drive in result { keeps_off_wet_dirt(drive, @roads.orchard, @roads.weather) }
  claim every drive in result { needs_no_key(drive, @roads.orchard) }

  outside = @places.size - 1
  trip = [outside] + stops.map(stop => @order[stop]) + [outside]
  paths = List.filled_by(stops.size + 1, i => @ways[trip[i]].path_to(@places[trip[i + 1]]))
  paths.map(path => Drive.along(path, @roads))
}

fn arranged(drops: [Point], order: [Int]) -> List<Point> {
  proved require is_permutation(order, range_list(0, drops.size))
  claim is_permutation(result, drops)

  order.map(i => drops[i])
}
