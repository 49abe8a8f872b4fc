// The map that the contractor works on.
import browser
import extra/zoomable { Zoomable }
import ../rules/geometry { map_height, map_width }
import ../state/fingers
import ../state/hand
import ../state/survey
import ../state/tools
import ../state/weather
import ./carried { Landing }
import ./draft { Crosshair, Draft }
import ./drops
import ./lock_labels
import ./scenery
import ./selection { Selection }
import ./wet

pub view Board() {
  <div id="board" on.mount={fingers.watch(element)}>
    <Zoomable label="Orchard map" most={4.0} fills={true}>
      <svg
        id="map"
        viewBox="0 0 {map_width} {map_height}"
        role="presentation"
        class.drawing={tools.tool != :select}
        on.pointerdown={press(event)}
        on.pointermove={hand.hover(event)}
        on.pointerup={fingers.lift_from_map(event)}
        on.pointerleave={hand.leave()}
        on.click={hand.click(event.client_x, event.client_y)}
      >
        <scenery.Blocks orchard={survey.orchard}/>
        <drops.Ranges plan={survey.plan}/>
        <scenery.Trees trees={survey.trees} bare={survey.bare_trees}/>
        <wet.LostTrees/>
        <scenery.Tracks orchard={survey.orchard} weather={weather.sky}/>
        <scenery.Landmarks orchard={survey.orchard}/>
        <scenery.ScaleAndCompass/>
        <scenery.Plaques orchard={survey.orchard} trees={survey.trees} tallies={survey.tallies}/>
        <drops.Drops plan={survey.plan}/>
        <wet.Strandings/>
        <Selection/>
        <scenery.LockLabels locks={lock_labels.place(survey.orchard, survey.plan.drops.keys())}/>
        <Draft/>
        <Landing/>
        <Crosshair/>
      </svg>
    </Zoomable>
    if weather.sky == :rain { <wet.Shower/> }
  </div>
}

fn press(event: PointerEvent) {
  if hand.make_way_for(event) and not fingers.holds_back(event) { hand.press_map(event) }
}
