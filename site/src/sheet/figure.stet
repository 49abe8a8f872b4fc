// The orchard in ink, with the route and a numbered callout for each stop.
import ../map/labels
import ../map/lock_labels
import ../map/paths
import ../map/scenery
import ../rules/geometry { Point, map_height, map_width }
import ../rules/route { Drive }
import ../state/survey
import ./callouts
import ./lettering

pub type Balloon = ring | double_ring | square

// A drop, and what its callout says.
pub data Mark { at: Point, text: Text, balloon: Balloon }

pub view Figure(drives: List<Drive>, marks: List<Mark>) {
  live drops = marks.map(mark => mark.at)
  live tracks = survey.orchard.tracks.flat_map(track => track.segments())
  live locks = lock_labels.place(survey.orchard, @drops)
  live labeled = labels.clearings(survey.orchard, survey.trees) + @locks.map(label => label.area)
  live captions = @labeled.flat_map(area => area.lines())
  live names = lettering.place(survey.orchard, @drops, @captions)
  live balloons =
    callouts.place(@drops, @tracks + @captions + @names.flat_map(it => it.obstacles()))

  <svg
    viewBox="0 0 {map_width} {map_height}"
    role="img"
    aria-label="The orchard, with each stop numbered"
  >
    <scenery.Blocks orchard={survey.orchard}/>
    <scenery.Trees trees={survey.trees} bare={[]}/>
    <scenery.Tracks orchard={survey.orchard} weather={:dry} shows_names={false}/>
    for i, drive in drives key i { <Way drive={drive}/> }
    <scenery.Landmarks orchard={survey.orchard}/>
    <scenery.ScaleAndCompass/>
    <scenery.Plaques orchard={survey.orchard} trees={survey.trees} tallies={survey.tallies}/>
    for i, mark in marks key mark.at { <Callout mark={mark} middle={@balloons[i]}/> }
    <scenery.LockLabels locks={@locks}/>
    // These come last, so that no line is drawn through them.
    for i, name in @names key i {
      <text class="track-name" transform="{paths.move_to(name.middle)} rotate({name.degrees})">
        {name.text}
      </text>
    }
  </svg>
}

// The arrowhead is on the last step that has room for one.
view Way(drive: Drive) {
  for i, run in drive.runs key i { <path class="way" d={paths.line(run)}/> }
  if drive.steps().last_where(step => step.length() > 14.0) is some(step) {
    <Arrowhead at={step.to} heading={paths.heading(step)}/>
  }
}

view Arrowhead(at: Point, heading: F64) {
  <path class="arrow" transform="{paths.move_to(at)} rotate({heading})" d="M2 0L-13 -4.5V4.5Z"/>
}

view Pallet(at: Point) {
  <path class="pallet" transform={paths.move_to(at)} d="M-7 -7H7V7H-7ZM0 -7V7M-7 0H7"/>
}

view Callout(mark: Mark, middle: Point) {
  <g class="callout">
    <path class="leader" d={paths.line([mark.at, middle])}/>
    <Pallet at={mark.at}/>
    if mark.balloon == :double_ring {
      <circle class="wet-ring" cx={middle.x} cy={middle.y} r="15"/>
    }
    if mark.balloon == :square {
      <rect x={middle.x - 13} y={middle.y - 11} width="26" height="22"/>
    } else {
      <circle cx={middle.x} cy={middle.y} r="12"/>
    }
    <text x={middle.x} y={middle.y}>{mark.text}</text>
  </g>
}

pub view Key() {
  <ul class="key" aria-label="Key">
    <KeyEntry label="Gravel"><scenery.TrackSwatch surface={:gravel}/></KeyEntry>
    <KeyEntry label="Dirt"><scenery.TrackSwatch surface={:dirt}/></KeyEntry>
    <KeyEntry label="Route">
      <path class="way" d="M-16 0H12"/>
      <Arrowhead at={Point(14, 0)} heading={0.0}/>
    </KeyEntry>
    <KeyEntry label="Drop"><Pallet at={Point(0, 0)}/></KeyEntry>
    <KeyEntry label="Gate"><scenery.GateBars heading={90.0}/></KeyEntry>
    <KeyEntry label="Buffer"><scenery.BufferRing radius={8}/></KeyEntry>
  </ul>
}

view KeyEntry(label: Str, children: view()) {
  <li><svg viewBox="-16 -9 32 18" aria-hidden="true">children()</svg>{label}</li>
}
