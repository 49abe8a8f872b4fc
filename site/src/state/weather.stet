// The rain switch, and what it reveals. The switch is no part of the plan.
import ../rules/orchard { Weather }
import ../rules/rain { Rescue }
import ../rules/tradeoff
import ./document
import ./survey
import ./tools

pub var sky = Weather.dry

pub live rescue = if @sky == :rain {
  rain.rescue(survey.plan)
} else {
  Rescue { moves: [], after: survey.plan }
}

pub live cost = tradeoff.compare(survey.trees, survey.plan, @rescue.after)

pub fn toggle() {
  // Every edit of the plan is saved, so this makes none. Nor does it discard a half-drawn shape.
  claim never uses document.save
  claim never uses tools.choose

  @sky = if @sky == :dry { :rain } else { :dry }
}
