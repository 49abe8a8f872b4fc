// What the map adds when it rains.
import ../rules/geometry { Segment }
import ../rules/words
import ../state/survey
import ../state/weather
import ./paths

// The trees that moving to gravel would give up.
pub view LostTrees() {
  <path class="lost-trees" d={paths.rows(weather.cost.lost)}/>
}

// Each stranded drop's letter, and an arrow to where it could go.
pub view Strandings() {
  for move in weather.rescue.moves key move.from {
    way = Segment(move.from, move.to else continue)
    <g class="refuge" transform={paths.move_to(way.to)}>
      <rect
        x="-12"
        y="-12"
        width="24"
        height="24"
        rx="4"
        class.vacant={not survey.plan.drops.has(way.to)}
      />
      if way.length() > 44.0 {
        <path
          transform="rotate({paths.heading(way)})"
          d="M{20.0 - way.length()} 0H-17m-7 -4l7 4l-7 4"
        />
      }
    </g>
  }
  for i, move in weather.rescue.moves key move.from {
    <g class="stranded" transform={paths.move_to(move.from)}>
      <circle class="ring" r="19"/>
      <circle cx="-15" cy="-15" r="9"/>
      <text x="-15" y="-15">{words.letter(i)}</text>
    </g>
  }
}

pub view Shower() { <div class="shower"></div> }
