// The truck, and what's on it.
import ../map/truck { Berth, Truck }
import ../rules/words
import ../state/document
import ../state/hand
import ../state/survey
import ../state/tools

pub view Load() {
  live plan = survey.plan
  live berths =
    List.filled_by(@plan.load, i => if i < @plan.aboard { Berth.hives } else { Berth.vacant })

  <section aria-label="Truck">
    <header>
      <h2>"Truck"</h2>
      <p id="balance">
        <b>"{@plan.placed()}"</b>
        " placed + "
        <b>"{@plan.aboard}"</b>
        " aboard = "
        <b>"{@plan.load}"</b>
      </p>
    </header>
    <button
      id="truck"
      class="plain"
      class.target={hand.is_over_truck}
      aria-label="Take a pallet from the truck"
      on.pointerdown={hand.press_truck(event)}
      on.click={tools.choose(:pallet)}
    >
      <Truck berths={@berths} label="A truck with {words.pallets(@plan.aboard)} aboard"/>
    </button>
    <div class="fields">
      <label>
        "Pallets in the load"
        <input
          type="number"
          min="0"
          max="200"
          value={@plan.load}
          on.change={document.change(it => it.set_load(value))}
        />
      </label>
      <label>
        "Hives per pallet"
        <input
          type="number"
          min="1"
          max="8"
          value={@plan.hives_per_pallet}
          on.change={document.change(it => it.hives_per_pallet = value)}
        />
      </label>
    </div>
  </section>
}
