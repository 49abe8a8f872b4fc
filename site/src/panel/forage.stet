// How much of the orchard has bees, and the range that this assumes.
import ../rules/coverage
import ../rules/words
import ../state/document
import ../state/survey

pub view Forage() {
  live range = survey.plan.range

  <section aria-label="Coverage">
    <header>
      <h2>"Coverage"</h2>
      <p id="coverage">
        "{survey.covered.with_commas()} of {words.trees(survey.trees.size)} · "
        <b>"{coverage.percent(survey.covered, survey.trees.size)}%"</b>
      </p>
    </header>
    <input
      type="range"
      aria-label="Foraging range"
      min="30"
      max="200"
      step="5"
      value={@range}
      on.input={document.adjust(it => it.range = value)}
      on.change={document.finish_adjusting()}
    />
    <p id="range" class="note">
      "One pallet's bees forage " <b>"{@range} m"</b> ". Use less if it's cold."
      <br/>
      "Two together reach {coverage.radius(2, @range).to_fixed(0)} m, "
      "and four {coverage.radius(4, @range).to_fixed(0)} m."
    </p>
  </section>
}
