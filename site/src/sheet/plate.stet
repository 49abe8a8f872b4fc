// The driver's two sheets, each laid out like a plate in a workshop manual.
import icons { Icon }
import page
import ../map/truck { Berth, Truck }
import ../panel/rain_switch { RainSwitch }
import ../rules/delivery { Delivery }
import ../rules/geometry { Point }
import ../rules/orchard { Block, Weather }
import ../rules/pickup { LeftBehind, Pickup }
import ../rules/plan { Plan }
import ../rules/rain
import ../rules/route { Drive }
import ../rules/tally
import ../rules/words
import ../state/document
import ../state/survey
import ../state/weather
import ./figure { Figure, Key, Mark }
import ./schedule { Job, Schedule }

// A larger load is stacked over four high, and needs the plate's whole width for its numbers.
const largest_small_load = 48

pub view DeliverySheet() {
  <main class="drawing-board">
    <div class="controls"><PrintButton/></div>
    <DeliveryPlate plan={survey.plan}/>
  </main>
}

pub view PickupSheet() {
  <main class="drawing-board">
    <div class="controls">
      <label><RainSwitch/>"Rain at pickup"</label>
      <TripLimitField/>
      <PrintButton/>
    </div>
    <PickupPlate plan={survey.plan} sky={weather.sky}/>
  </main>
}

view TripLimitField() {
  var refusals = 0

  // A refused number would stay until the field was left. A new key puts the limit back at once.
  fn enter() {
    if not page.exists("#pallets-per-trip:invalid") { return }
    @refusals += 1
    Window.focus("pallets-per-trip")
  }

  <label>
    "Pallets per trip"
    <input
      id="pallets-per-trip"
      key={@refusals}
      type="number"
      min="1"
      max="200"
      placeholder="No limit"
      value={document.current.pallets_per_trip}
      on.change={document.change(it => it.pallets_per_trip = value)}
      on.keyup.enter={enter()}
    />
  </label>
}

view PrintButton() {
  <button class="primary print" on.click={Window.print()}>
    <Icon name={icons.printer}/>"Print"
  </button>
}

view Plate(number: Int, title: Str, children: view()) {
  <article class="plate light">
    <header>
      <span>"Plate {number}"</span>
      <h2>
        if title.is_blank() { "Hive drops" } else { {title} }
      </h2>
      <span>"Driver's copy"</span>
    </header>
    children()
  </article>
}

view KeyedFigure(drives: List<Drive>, marks: List<Mark>, job: Job) {
  <figure>
    <Figure drives={drives} marks={marks}/>
    <figcaption class="keyed">
      <p><b>"Fig. 1. "</b>"Location of hive drops, numbered in order of {job.name}."</p>
      <Key/>
    </figcaption>
  </figure>
}

view Notes(advice: Str, caution: Str, needs_caution: Bool) {
  <div class="notes">
    <h3>"Notes"</h3>
    <p>"Counts are in pallets. {advice}"</p>
    if needs_caution {
      <p><b>"Caution. "</b>{caution}</p>
    }
  </div>
}

// The last two lines are filled in by hand.
view TitleBlock(children: view()) {
  <dl>
    children()
    <dt>"Night of"</dt><dd></dd>
    <dt>"Driver"</dt><dd></dd>
  </dl>
}

view WayOut(drive: Drive, aboard: Int, ...p) {
  <p class="way-out" ...>
    <b>"Way out. "</b>"{words.directions(drive)}, with {words.pallets(aboard)} aboard."
  </p>
}

view DeliveryPlate(plan: Plan) {
  live delivery = Delivery(plan)
  live stranded = rain.stranded(plan)

  <Plate number={1} title={plan.orchard.name}>
    <KeyedFigure
      drives={@delivery.drives}
      marks={delivery_marks(@delivery, @stranded)}
      job={:delivery}
    />
    <div class="details" class.large-load={plan.load > largest_small_load}>
      <figure>
        <Truck berths={berths(plan, @delivery)} label="The load, with each pallet's stop"/>
        <figcaption><b>"Fig. 2. "</b>"The load, marked by stop."</figcaption>
      </figure>
      <Notes
        advice="Unload from the tail. Any with no number stay aboard."
        caution="A stop with a double ring can't be reached after rain."
        needs_caution={not @stranded.is_empty()}
      />
      <TitleBlock>
        <dt>"Load"</dt>
        <dd>"{words.pallets(plan.load)}, {words.hives(plan.load * plan.hives_per_pallet)}"</dd>
        <dt>"Stops"</dt><dd>"{@delivery.stops.size}"</dd>
        <dt>"Round"</dt><dd>{words.km_of_track(route.length(@delivery.drives))}</dd>
      </TitleBlock>
    </div>
    <Schedule
      job={:delivery}
      lines={schedule.delivery_lines(@delivery, plan.orchard.blocks, @stranded)}
      label="Stops"
    />
    if not @delivery.stops.is_empty() and @delivery.drives.last() is some(way_out) {
      <WayOut id="way-out" drive={way_out} aboard={plan.aboard}/>
    }
  </Plate>
}

fn delivery_marks(delivery: Delivery, stranded: [Point]) -> List<Mark> {
  List.filled_by(delivery.stops.size, i => {
    at = delivery.stops[i].at
    Mark { at, text: "{i + 1}", balloon: if stranded.has(at) { :double_ring } else { :ring } }
  })
}

// The spares ride next to the cab, and the first stop's pallets at the tail.
fn berths(plan: Plan, delivery: Delivery) -> List<Berth> {
  var deck = List.filled(plan.aboard, Berth.hives)
  for i, stop in reverse delivery.stops { deck.grow_by(stop.pallets, :numbered(i + 1)) }

  deck
}

view PickupPlate(plan: Plan, sky: Weather) {
  live pickup = Pickup(plan, sky)
  live drives = @pickup.drives()

  <Plate number={2} title={plan.orchard.name}>
    <KeyedFigure drives={@drives} marks={pickup_marks(@pickup)} job={:pickup}/>
    <div class="details">
      <Balance pickup={@pickup} placed={plan.placed()} sky={sky}/>
      <Notes
        advice="Start each trip empty."
        caution="A drop with a letter can't be reached in the rain."
        needs_caution={not @pickup.left_behind.is_empty()}
      />
      <TitleBlock>
        <dt>"Stops"</dt><dd>"{@pickup.stops.size}"</dd>
        <dt>"Trips"</dt><dd>"{@pickup.trips.size}"</dd>
        <dt>"Distance"</dt><dd>{words.km_of_track(route.length(@drives))}</dd>
      </TitleBlock>
    </div>
    <Trips pickup={@pickup} blocks={plan.orchard.blocks}/>
    if not @pickup.left_behind.is_empty() {
      <LeftBehindList drops={@pickup.left_behind} blocks={plan.orchard.blocks}/>
    }
  </Plate>
}

fn pickup_marks(pickup: Pickup) -> List<Mark> {
  stops = List.filled_by(pickup.stops.size, i => Mark {
    at: pickup.stops[i],
    text: "{i + 1}",
    balloon: :ring,
  })

  stops + List.filled_by(pickup.left_behind.size, i => {
    Mark { at: pickup.left_behind[i].at, text: words.letter(i), balloon: :square }
  })
}

view Balance(pickup: Pickup, placed: Int, sky: Weather) {
  <div class="summary">
    <h3>
      if sky == :rain { "Wet pickup, gravel only" } else { "Dry pickup" }
    </h3>
    <p id="pickup-balance">
      "{pickup.collected()} collected + {pickup.uncollected()} left behind = {placed} placed"
    </p>
  </div>
}

view Trips(pickup: Pickup, blocks: List<Block>) {
  if pickup.stops.is_empty() {
    <p id="no-trips">
      if pickup.left_behind.is_empty() {
        "There's nothing to collect."
      } else {
        "Nothing can be reached in the rain."
      }
    </p>
  }
  for i, trip in pickup.trips key i {
    heading = "Trip {i + 1} of {pickup.trips.size}"
    <section class="trip">
      <h3>{heading}</h3>
      <Schedule
        job={:pickup}
        lines={schedule.trip_lines(trip, blocks, pickup.stops)}
        label={heading}
      />
      <WayOut drive={trip.drives[trip.lifts.size]} aboard={trip.pallets()}/>
    </section>
  }
}

view LeftBehindList(drops: List<LeftBehind>, blocks: List<Block>) {
  <section id="left-behind">
    <h3>"Left behind"</h3>
    <ul>
      for i, drop in drops key drop.at {
        <li>
          <b class="letter">{words.letter(i)}</b>
          " {tally.name_of_block_served(blocks, drop.at)}, {words.pallets(drop.pallets)}"
        </li>
      }
    </ul>
  </section>
}
