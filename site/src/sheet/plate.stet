// The driver's sheet, laid out like a plate in a workshop manual.
import icons { Icon }
import ../map/truck { Berth, Truck }
import ../rules/plan { Plan }
import ../rules/rain
import ../rules/route { Route }
import ../rules/words
import ../state/survey
import ./figure { Figure, Key }
import ./schedule { Schedule }

pub view DriversSheet() {
  <main class="drawing-board">
    <button class="primary print" on.click={Window.print()}>
      <Icon name={icons.printer}/>"Print"
    </button>
    <Plate plan={survey.plan}/>
  </main>
}

view Plate(plan: Plan) {
  live route = Route(plan)
  live stranded = rain.stranded(plan)

  <article class="plate light">
    <header>
      <span>"Plate 1"</span>
      <h2>
        if plan.orchard.name.is_blank() { "Hive drops" } else { {plan.orchard.name} }
      </h2>
      <span>"Driver's copy"</span>
    </header>
    <figure>
      <Figure route={@route} stranded={@stranded}/>
      <figcaption class="keyed">
        <p><b>"Fig. 1. "</b>"Location of hive drops, numbered in order of delivery."</p>
        <Key/>
      </figcaption>
    </figure>
    <div class="details">
      <figure>
        <Truck berths={berths(plan, @route)} label="The load, with each pallet's stop"/>
        <figcaption><b>"Fig. 2. "</b>"The load, marked by stop."</figcaption>
      </figure>
      <Notes has_stranded={not @stranded.is_empty()}/>
      <TitleBlock plan={plan} route={@route}/>
    </div>
    <Schedule route={@route} blocks={plan.orchard.blocks} stranded={@stranded}/>
    if not @route.stops.is_empty() and @route.drives.last() is some(way_out) {
      <p id="way-out">
        <b>"Way out. "</b>"{words.directions(way_out)}, with {words.pallets(plan.aboard)} aboard."
      </p>
    }
  </article>
}

// The spares ride next to the cab, and the first stop's pallets at the tail.
fn berths(plan: Plan, route: Route) -> List<Berth> {
  var deck = List.filled(plan.aboard, Berth.hives)
  for i, stop in reverse route.stops { deck.grow_by(stop.pallets, :numbered(i + 1)) }

  deck
}

view Notes(has_stranded: Bool) {
  <div class="notes">
    <h3>"Notes"</h3>
    <p>"Counts are in pallets. Unload from the tail. Any with no number stay aboard."</p>
    if has_stranded {
      <p><b>"Caution. "</b>"A stop with a double ring can't be reached after rain."</p>
    }
  </div>
}

view TitleBlock(plan: Plan, route: Route) {
  <dl>
    <dt>"Load"</dt>
    <dd>"{words.pallets(plan.load)}, {words.hives(plan.load * plan.hives_per_pallet)}"</dd>
    <dt>"Stops"</dt><dd>"{route.stops.size}"</dd>
    <dt>"Round"</dt><dd>"{(route.meters() / 1000.0).to_fixed(1)} km of track"</dd>
    <dt>"Night of"</dt><dd></dd>
    <dt>"Driver"</dt><dd></dd>
  </dl>
}
