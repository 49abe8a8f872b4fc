// Each block's hives against the grower's order.
import icons { Icon }
import widgets/toasts
import ../rules/coverage
import ../rules/pieces { Piece }
import ../rules/suggest
import ../rules/tally { Tally }
import ../rules/words
import ../state/document
import ../state/survey
import ../state/tools
import ../state/weather

pub view Orders() {
  live ordered = survey.tallies.sum(it => it.order)
  live loaded = survey.plan.load * survey.plan.hives_per_pallet
  live elsewhere = tally.share_out(survey.plan).elsewhere * survey.plan.hives_per_pallet

  <section aria-label="Orders">
    <header>
      <h2>"Orders"</h2>
      <p id="ordered">"{words.hives(@ordered)} ordered, {@loaded} loaded"</p>
    </header>
    if survey.tallies.is_empty() {
      <p class="note">"Draw a block of trees, and its order will be here."</p>
    }
    <ul>
      for i, block in survey.tallies key i {
        <li><Order block={block} piece={:feature(:block(i))}/></li>
      }
    </ul>
    if @elsewhere > 0 {
      <p id="elsewhere" class="note">
        "Not counted: {words.hives(@elsewhere)} over {tally.block_margin} m from any block."
      </p>
    }
    if survey.plan.aboard > 0 and survey.tallies.any(block => block.shortfall() > 0) {
      <button on.click={fill_orders()}>
        <Icon name={icons.wand_sparkles}/>
        if weather.sky == :rain {
          "Fill the orders, on gravel only"
        } else {
          "Fill the orders for me"
        }
      </button>
    }
  </section>
}

fn fill_orders() {
  (trees, sky, aboard) = (survey.trees, weather.sky, document.current.aboard)
  document.change(it => suggest.fill_orders(edit it, trees, sky))
  if document.current.aboard == aboard {
    toasts.show("The truck can't get to any block that's short.")
  } else {
    toasts.show("Set down {words.pallets(aboard - document.current.aboard)}.")
  }
}

view Order(block: Tally, piece: Piece) {
  live filled = if block.shortfall() == 0 { 100 } else { block.hives * 100 / block.order }

  <button
    class="order plain"
    class.short={block.shortfall() > 0}
    aria-pressed={tools.selection == piece}
    on.click={tools.select(piece)}
  >
    <b class="name">{block.name}</b>
    <span class="hives">"{block.hives} of {block.order} hives"</span>
    <span class="verdict">{verdict(block)}</span>
    <span class="bar"><span style.width="{@filled}%"></span></span>
    <small>"{coverage.percent(block.covered, block.trees)}% covered"</small>
  </button>
}

fn verdict(block: Tally) -> Text {
  if block.shortfall() > 0 { return "{block.shortfall()} short" }
  if block.hives > block.order { "{block.hives - block.order} over" } else { "Filled" }
}
