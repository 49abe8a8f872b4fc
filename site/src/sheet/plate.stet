// The driver's two sheets, each laid out like a plate in a workshop manual.
import icons { Icon }
import page
import ../map/truck { Berth, Truck }
import ../panel/rain_switch { RainSwitch }
import ../rules/delivery { Delivery }
import ../rules/geometry { Point }
import ../rules/orchard { Weather }
import ../rules/pickup { Pickup }
import ../rules/plan { Plan }
import ../rules/rain
import ../rules/route { Drive }
import ../rules/tally
import ../rules/words
import ../state/document
import ../state/survey
import ../state/weather
import ./figure { Figure, Key, Mark }
import ./schedule { Schedule }

// A larger load is stacked over four high, and needs the plate's whole width for its numbers.
const largest_small_load = 48

pub view DeliverySheet() {
  <main class="drawing-board">
    <div class="controls"><PrintButton/></div>
    <DeliveryPlate plan={survey.plan}/>
  </main>
}

pub view PickupSheet() {
  <main class="drawing-board">
    <div class="controls">
      <label><RainSwitch/>"Rain at pickup"</label>
      <TripLimitField/>
      <PrintButton/>
    </div>
    <PickupPlate plan={survey.plan} sky={weather.sky}/>
  </main>
}

view TripLimitField() {
  var refusals = 0

  // A refused number would stay until the field was left. A new key puts the limit back at once.
  fn enter() {
    if not page.exists("#pallets-per-trip:invalid") { return }
    @refusals += 1
    Window.focus("pallets-per-trip")
  }

  <label>
    "Pallets per trip"
    <input
      id="pallets-per-trip"
      key={@refusals}
      type="number"
      min="1"
      max="200"
      placeholder="No limit"
      value={document.current.pallets_per_trip}
      on.change={document.change(it => it.pallets_per_trip = value)}
      on.keyup.enter={enter()}
    />
  </label>
}

view PrintButton() {
  <button class="primary print" on.click={Window.print()}>
    <Icon name={icons.printer}/>"Print"
  </button>
}

view Plate(number: Int, title: Str, children: view()) {
  <article class="plate light">
    <header>
      <span>"Plate {number}"</span>
      <h2>
        if title.is_blank() { "Hive drops" } else { {title} }
      </h2>
      <span>"Driver's copy"</span>
    </header>
    children()
  </article>
}

view KeyedFigure(drives: List<Drive>, marks: List<Mark>, job: Str) {
  <figure>
    <Figure drives={drives} marks={marks}/>
    <figcaption class="keyed">
      <p><b>"Fig. 1. "</b>"Location of hive drops, numbered in order of {job}."</p>
      <Key/>
    </figcaption>
  </figure>
}

view WayOut(drive: Drive, aboard: Int, ...p) {
  <p class="way-out" ...>
    <b>"Way out. "</b>"{words.directions(drive)}, with {words.pallets(aboard)} aboard."
  </p>
}

view DeliveryPlate(plan: Plan) {
  live delivery = Delivery(plan)
  live stranded = rain.stranded(plan)

  <Plate number={1} title={plan.orchard.name}>
    <KeyedFigure
      drives={@delivery.drives}
      marks={delivery_marks(@delivery, @stranded)}
      job="delivery"
    />
    <div class="details" class.large-load={plan.load > largest_small_load}>
      <figure>
        <Truck berths={berths(plan, @delivery)} label="The load, with each pallet's stop"/>
        <figcaption><b>"Fig. 2. "</b>"The load, marked by stop."</figcaption>
      </figure>
      <Notes has_stranded={not @stranded.is_empty()}/>
      <TitleBlock plan={plan} delivery={@delivery}/>
    </div>
    <Schedule
      job={:delivery}
      lines={schedule.delivery_lines(@delivery, plan.orchard.blocks, @stranded)}
      label="Stops"
    />
    if not @delivery.stops.is_empty() and @delivery.drives.last() is some(way_out) {
      <WayOut id="way-out" drive={way_out} aboard={plan.aboard}/>
    }
  </Plate>
}

fn delivery_marks(delivery: Delivery, stranded: [Point]) -> List<Mark> {
  List.filled_by(delivery.stops.size, i => {
    at = delivery.stops[i].at
    Mark { at, text: "{i + 1}", balloon: if stranded.has(at) { :double_ring } else { :ring } }
  })
}

// The spares ride next to the cab, and the first stop's pallets at the tail.
fn berths(plan: Plan, delivery: Delivery) -> List<Berth> {
  var deck = List.filled(plan.aboard, Berth.hives)
  for i, stop in reverse delivery.stops { deck.grow_by(stop.pallets, :numbered(i + 1)) }

  deck
}

view Notes(has_stranded: Bool) {
  <div class="notes">
    <h3>"Notes"</h3>
    <p>"Counts are in pallets. Unload from the tail. Any with no number stay aboard."</p>
    if has_stranded {
      <p><b>"Caution. "</b>"A stop with a double ring can't be reached after rain."</p>
    }
  </div>
}

view TitleBlock(plan: Plan, delivery: Delivery) {
  <dl>
    <dt>"Load"</dt>
    <dd>"{words.pallets(plan.load)}, {words.hives(plan.load * plan.hives_per_pallet)}"</dd>
    <dt>"Stops"</dt><dd>"{delivery.stops.size}"</dd>
    <dt>"Round"</dt><dd>{words.km_of_track(route.length(delivery.drives))}</dd>
    <Blanks/>
  </dl>
}

// These are filled in by hand.
view Blanks() {
  <dt>"Night of"</dt><dd></dd>
  <dt>"Driver"</dt><dd></dd>
}

view PickupPlate(plan: Plan, sky: Weather) {
  live round = Pickup(plan, sky)

  <Plate number={2} title={plan.orchard.name}>
    <KeyedFigure drives={@round.drives()} marks={pickup_marks(@round)} job="pickup"/>
    <div class="details">
      <div class="summary">
        <h3>
          if sky == :rain { "Wet pickup, gravel only" } else { "Dry pickup" }
        </h3>
        <p id="pickup-balance">
          "{@round.collected()} collected + {@round.uncollected()} left behind = {plan.placed()} placed"
        </p>
      </div>
      <div class="notes">
        <h3>"Notes"</h3>
        <p>"Counts are in pallets. Start each trip empty."</p>
        if not @round.left_behind.is_empty() {
          <p><b>"Caution. "</b>"A drop with a letter can't be reached in the rain."</p>
        }
      </div>
      <dl>
        <dt>"Stops"</dt><dd>"{@round.stops.size}"</dd>
        <dt>"Trips"</dt><dd>"{@round.trips.size}"</dd>
        <dt>"Distance"</dt><dd>{words.km_of_track(route.length(@round.drives()))}</dd>
        <Blanks/>
      </dl>
    </div>
    if plan.drops.is_empty() {
      <p id="no-trips">"There's nothing to collect."</p>
    } else if @round.stops.is_empty() {
      <p id="no-trips">"Nothing can be reached in the rain."</p>
    }
    for i, trip in @round.trips key i {
      heading = "Trip {i + 1} of {@round.trips.size}"
      <section class="trip">
        <h3>{heading}</h3>
        <Schedule
          job={:pickup}
          lines={schedule.trip_lines(trip, plan.orchard.blocks, @round.stops)}
          label={heading}
        />
        <WayOut drive={trip.drives[trip.lifts.size]} aboard={trip.pallets()}/>
      </section>
    }
    if not @round.left_behind.is_empty() {
      <section id="left-behind">
        <h3>"Left behind"</h3>
        <ul>
          for i, drop in @round.left_behind key drop.at {
            <li>
              <b class="letter">{words.letter(i)}</b>
              " {tally.name_of_block_served(plan.orchard.blocks, drop.at)}, {words.pallets(drop.pallets)}"
            </li>
          }
        </ul>
      </section>
    }
  </Plate>
}

fn pickup_marks(round: Pickup) -> List<Mark> {
  stops = List.filled_by(round.stops.size, i => Mark {
    at: round.stops[i],
    text: "{i + 1}",
    balloon: :ring,
  })

  stops + List.filled_by(round.left_behind.size, i => {
    Mark { at: round.left_behind[i].at, text: words.letter(i), balloon: :square }
  })
}
