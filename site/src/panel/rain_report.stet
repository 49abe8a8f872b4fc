// The rain switch, the drops that it strands, and what moving them would cost.
import icons { Icon }
import ../rules/coverage
import ../rules/rain { Move }
import ../rules/tally
import ../rules/tradeoff
import ../rules/words
import ../state/document
import ../state/survey
import ../state/tools
import ../state/weather
import ./rain_switch { RainSwitch }

pub view RainReport() {
  live is_raining = weather.sky == :rain

  <section aria-label="Pickup" class.raining={@is_raining} tabindex="-1">
    <header>
      <h2><Icon name={icons.cloud_rain}/><label for="rain">"Rain at pickup"</label></h2>
      <RainSwitch/>
    </header>
    if not @is_raining {
      <p class="note">"Close the dirt tracks, and see what would be stranded."</p>
    } else if weather.rescue.moves.is_empty() {
      <p id="stranded" class="safe">"Nothing would be stranded."</p>
    } else {
      <Stranded/>
    }
  </section>
}

view Stranded() {
  live moves = weather.rescue.moves
  live pallets = @moves.sum(move => Int(survey.plan.pallets_at(move.from)))
  live gains = @moves.map(move => tradeoff.gain_from(move, survey.trees, survey.plan))
  live movable = @moves.count(move => move.to is not none)

  <p id="stranded">
    "{words.pallets(@pallets)} at {@moves.size.with_noun("drop", "drops")} would be stranded."
  </p>
  <ul>
    for i, move in @moves key move.from {
      <StrandedDrop letter={words.letter(i)} move={move} gain={@gains[i]}/>
    }
  </ul>
  if @movable == 0 {
    gate = if survey.orchard.has_locked_gate() { "an unlocked gate" } else { "a gate" }
    <p id="cost">
      "There's no room beside gravel that leads to {gate}, so there's nowhere to move them."
    </p>
  } else {
    if @movable >= 2 {
      <Together moves={@movable} sum_of_singles={@gains.sum()}/>
    }
    <Cost/>
    // While something is held, the figures are for a plan that doesn't exist yet.
    <button disabled={survey.plan != document.current} on.click={move_all()}>
      "Move all to gravel"
    </button>
  }
}

// The drop that's selected may be one of those that move.
fn move_all() {
  rescued = rain.rescue(document.current)
  document.change(it => it = rescued.after)
  tools.deselect()
}

view StrandedDrop(letter: Str, move: Move, gain: Int) {
  live plan = survey.plan

  <li>
    <span class="letter">{letter}</span>
    <div>
      <b>
        "{words.pallets(@plan.pallets_at(move.from))} · {tally.name_of_block_served(@plan.orchard.blocks, move.from)}"
      </b>
      if move.to is not none {
        <small>{effect(gain)}</small>
      }
    </div>
    if move.to is some(to) {
      <button
        class="small"
        aria-label="Move {letter} to gravel"
        on.click={if document.change(it => it.move_drop(move.from, to)) { tools.select(:drop(to)) }}
      >
        "Move"
      </button>
    }
  </li>
}

fn effect(gain: Int) -> Text {
  if gain == 0 { return "This move alone costs no coverage" }
  "This move alone {if gain < 0 { "costs" } else { "gains" }} {words.trees(gain.abs())}"
}

view Together(moves: Int, sum_of_singles: Int) {
  live gain = weather.cost.net_gain()

  <p id="together">
    "Together, the {moves} moves {joint_effect(@gain)}."
    if @gain != sum_of_singles {
      " Their bees overlap, so the single moves don't add up to this."
    }
  </p>
}

fn joint_effect(gain: Int) -> Text {
  if gain == 0 { return "cost no coverage" }
  "{if gain < 0 { "cost" } else { "gain" }} {words.trees(gain.abs())}"
}

view Cost() {
  live cost = weather.cost
  live before = coverage.percent(survey.covered, survey.trees.size)
  live after = coverage.percent(@cost.covered_after, survey.trees.size)

  <p id="cost">
    "With every pallet on gravel, coverage goes from "
    <b>"{@before}% to {@after}%"</b>
    ". Bees leave "
    <span class="lost">{words.trees(@cost.lost.size)}</span>
    " and reach {@cost.gained.with_commas()} more."
  </p>
  for i, change in @cost.orders key i {
    <p class="note order-change">
      "{change.block} goes from {change.before} to {change.after} of its {words.hives(change.order)}."
    </p>
  }
}
