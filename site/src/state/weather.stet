// The rain switch, and what it reveals. The switch is no part of the plan, and this file doesn't
// import the one that changes the plan.
import ../rules/orchard { Weather }
import ../rules/rain { Rescue }
import ../rules/tradeoff
import ./survey

pub var sky = Weather.dry

pub live rescue = if @sky == :rain {
  rain.rescue(survey.plan)
} else {
  Rescue { moves: [], after: survey.plan }
}

pub live cost = tradeoff.compare(survey.trees, survey.plan, @rescue.after)

pub fn toggle() {
  @sky = if @sky == :dry { :rain } else { :dry }
}
