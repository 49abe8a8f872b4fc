// The orchard's drawing. Its colors are variables, so that the sheets can draw it in ink.
import ../rules/access
import ../rules/coverage { Tree }
import ../rules/geometry { map_height, map_width }
import ../rules/orchard { Gate, House, Orchard, Surface, Track, Weather }
import ../rules/tally { Tally }
import ./areas
import ./labels
import ./lock_labels { LockLabel }
import ./paths

pub view Blocks(orchard: Orchard) {
  for i, block in orchard.blocks key i {
    <path class="block" d={paths.ring(block.corners)}/>
  }
}

// The trees that have bees are in blossom, and the rest are hatched.
pub view Trees(trees: List<Tree>, bare: List<Tree>) {
  live bare_rows = paths.rows(bare)

  <defs>
    <pattern
      id="hatch"
      width="5"
      height="5"
      patternUnits="userSpaceOnUse"
      patternTransform="rotate(45)"
    >
      <path class="hatch-line" d="M2.5 0V5"/>
    </pattern>
  </defs>
  <path class="trees" d={paths.rows(trees)}/>
  <path class="trees blossom" d={paths.rows(trees)}/>
  <path class="trees bare" d={@bare_rows}/>
  <path class="hatching" stroke="url(#hatch)" d={@bare_rows}/>
}

// All the edges are drawn before any of the surfaces, so that tracks merge where they join.
pub view Tracks(orchard: Orchard, weather: Weather, shows_names: Bool = true) {
  live connected = access.connections(orchard, weather)

  for i, track in orchard.tracks key i {
    <path class="track-edge {track.surface.name}" d={paths.line(track.points)}/>
  }
  for surface in [Surface.dirt, Surface.gravel] {
    for i, track in orchard.tracks key i {
      if track.surface == surface {
        <path
          class="track {surface.name}"
          class.closed={not @connected[i]}
          d={paths.line(track.points)}
        />
      }
    }
  }
  if shows_names {
    for i, track in orchard.tracks key i {
      <TrackName orchard={orchard} track={track} weather={weather} is_connected={@connected[i]}/>
    }
  }
}

// A short length of track through the origin, for a key.
pub view TrackSwatch(surface: Surface) {
  <path class="track-edge {surface.name}" d="M-16 0H16"/>
  <path class="track {surface.name}" d="M-16 0H16"/>
}

view TrackName(orchard: Orchard, track: Track, weather: Weather, is_connected: Bool) {
  longest = track.segments().max_by(it => it.from.squared_distance(it.to)) else return

  <text
    class="track-name"
    class.reversed={not is_connected}
    transform="{paths.move_to(longest.point_at(0.5))} rotate({labels.upright(longest)})"
  >
    {labels.track_text(orchard, track, weather, is_connected)}
  </text>
}

pub view Landmarks(orchard: Orchard) {
  for i, house in orchard.houses key i { <HouseMark house={house}/> }
  for i, gate in orchard.gates key i {
    <GateMark
      gate={gate}
      heading={orchard.closest_segment(gate.at).map(it => paths.heading(it)) else 0.0}
    />
  }
}

// Slides words that are centered on `x` just far enough to be inside the map. Only the browser
// knows how wide they are, so it does the sum: a percentage here is of their own width.
view BetweenEdges(x: Int, children: view()) {
  live west = x - areas.margin
  live east = map_width - areas.margin - x

  <g class="between-edges" style.translate="clamp(50% - {@west}px, 0px, {@east}px - 50%)">
    children()
  </g>
}

view Name(words: Str, ...text) {
  <text textLength={areas.squeezed_width(words)} lengthAdjust="spacingAndGlyphs" ...>{words}</text>
}

view HouseMark(house: House) {
  live label = labels.house_label(house.at)

  <g class="house" transform={paths.move_to(house.at)}>
    <BufferRing radius={house.buffer}/>
    <path class="walls" d="M-9 -1V10H9V-1M-2.5 10V3H2.5V10"/>
    <path class="roof" d="M-13 -1L0 -12L13 -1Z"/>
    <BetweenEdges x={house.at.x}>
      <Name class="caption" y={@label.name_south} words={house.name}/>
    </BetweenEdges>
    <BetweenEdges x={house.at.x}>
      <text class="caption buffer-size" y={@label.buffer_south}>"{house.buffer} m"</text>
    </BetweenEdges>
  </g>
}

pub view BufferRing(radius: Int) { <circle class="buffer" r={radius}/> }

view GateMark(gate: Gate, heading: F64) {
  live name_at = labels.gate_name_place(gate.at)

  <g class="gate" transform={paths.move_to(gate.at)}>
    <GateBars heading={heading}/>
    if not gate.is_locked {
      <BetweenEdges x={@name_at.x}>
        <Name
          class="caption"
          x={@name_at.x - gate.at.x}
          y={@name_at.y - gate.at.y}
          words={gate.name}
        />
      </BetweenEdges>
    }
  </g>
}

// These are apart from their gates, so that they can be drawn over the rest.
pub view LockLabels(locks: List<LockLabel>) {
  for i, label in locks key i {
    <BetweenEdges x={label.gate.x}>
      <Name class="caption locked" x={label.gate.x} y={label.area.baseline()} words={label.text}/>
    </BetweenEdges>
  }
}

pub view GateBars(heading: F64) {
  <g transform="rotate({heading})">
    <path class="walls" d="M-3 -9H3V9H-3ZL3 9M3 -9L-3 9"/>
    <path class="posts" d="M0 -10v.01M0 10v.01"/>
  </g>
}

// A block's name, and how its hives compare with the order.
pub view Plaques(orchard: Orchard, trees: List<Tree>, tallies: List<Tally>) {
  live places = labels.plaque_places(orchard, trees)

  for i, tally in tallies key i {
    middle = labels.plaque_middle(@places[i] else continue)
    detail = "{tally.hives} of {tally.order} hives"
    width = areas.plaque_width(tally.name, detail)
    <g class="plaque" transform={paths.move_to(middle)}>
      <BetweenEdges x={middle.x}>
        <rect
          x={-width / 2}
          y={-areas.plaque_height / 2}
          width={width}
          height={areas.plaque_height}
        />
        <Name class="plaque-name" y="-3" words={tally.name}/>
        <text class="plaque-detail" class.short={tally.shortfall() > 0} y="11">{detail}</text>
      </BetweenEdges>
    </g>
  }
}

pub view ScaleAndCompass() {
  <g transform="translate(42 {map_height - 18})">
    <path class="walls" d="M0 0h100v4h-100Z"/>
    <path class="solid" d="M0 0h25v4h-25ZM50 0h25v4h-25Z"/>
    <text class="caption" y="-5">"0"</text>
    <text class="caption" x="100" y="-5">"100 m"</text>
  </g>
  <g transform="translate({map_width - 22} 36)">
    <path class="walls" d="M0 -14L6 10L0 5L-6 10Z"/>
    <path class="solid" d="M0 -14L6 10L0 5Z"/>
    <text class="caption" y="-18">"N"</text>
  </g>
}
