// The strip above the map, which explains the tool or changes the selected piece.
import icons { Icon }
import ./rules/geometry { Point }
import ./rules/names { Name }
import ./rules/orchard { Surface }
import ./rules/pieces { Feature }
import ./rules/tally
import ./rules/words
import ./state/document
import ./state/tools { Tool }

pub view Inspector() {
  <div id="inspector" tabindex="-1">
    match tools.selection {
      some(:drop(at)) => <DropFields at={at}/>
      some(:feature(feature)) => <FeatureFields key={feature} feature={feature}/>
      none => <ToolHelp/>
    }
  </div>
}

view ToolHelp() {
  if tools.tool == :select and document.current.orchard.tracks.is_empty() {
    <p>
      "Draw a block of trees, a track beside it, and a gate on the track. Then bring in the pallets."
    </p>
  } else {
    <p>{hint(tools.tool)}</p>
  }
  if not tools.draft.is_empty() {
    <button class="ghost" on.click={tools.choose(tools.tool)}>"Cancel"</button>
    <button class="primary" disabled={not tools.can_finish} on.click={tools.finish_draft()}>
      "Finish"
    </button>
  }
}

table hint(tool: Tool) -> Str {
  :select          => "Drag a pallet from the truck to the roadside, or click anything on the map to change it."
  :pallet          => "Click beside a track to set a pallet down, or on a drop to add to it."
  :block           => "Drag out a rectangle, or click each corner and then the first one again."
  :gravel or :dirt => "Drag a straight track, or click each bend and double-click the end. Tracks join where they touch."
  :gate            => "Click a track where it meets the public road."
  :house           => "Click where the house stands. No drop can be inside its buffer."
}

view DropFields(at: Point) {
  live plan = document.current
  live pallets = @plan.pallets_at(at)

  <h2>"Drop"</h2>
  <button
    class="icon"
    aria-label="One pallet fewer"
    disabled={@pallets <= 1}
    on.click={document.change(it => it.pick_up(at, 1))}
  >
    <Icon name={icons.minus}/>
  </button>
  <b>{words.pallets(@pallets)}</b>
  <button
    class="icon"
    aria-label="One pallet more"
    disabled={@plan.aboard == 0}
    on.click={document.change(it => it.set_down(at))}
  >
    <Icon name={icons.plus}/>
  </button>
  <p>
    "{words.hives(@pallets * @plan.hives_per_pallet)} · {tally.name_of_block_served(@plan.orchard.blocks, at)}"
  </p>
  <button on.click={tools.remove_selection()}><Icon name={icons.truck}/>"Back on the truck"</button>
}

view FeatureFields(feature: Feature) {
  name = feature.name_in(document.current.orchard) else return

  <h2>{kind(feature)}</h2>
  <NameField feature={feature} name={name}/>
  match feature {
    :block(index) => <OrderField index={index}/>
    :track(index) => <SurfaceField index={index}/>
    :house(index) => <BufferField index={index}/>
    :gate(index) => <LockField index={index}/>
  }
  <button class="ghost danger delete" on.click={tools.remove_selection()}>
    <Icon name={icons.trash_2}/>"Delete"
  </button>
}

table kind(feature: Feature) -> Str {
  :block(_) => "Block"
  :track(_) => "Track"
  :gate(_)  => "Gate"
  :house(_) => "House"
}

// The piece takes each name as it's typed. While the field is blank, the piece has the name that it
// had before, so nothing is left to put right if the field is taken away.
view NameField(feature: Feature, name: Name) {
  var typed: Text? = none
  var name_before: Name = name

  fn type_in(text: Str) {
    if @typed is none {
      // A field that was taken away never ended its step.
      document.finish_adjusting()
      @name_before = name
    }

    @typed = text
    next = Name.of(text) else @name_before
    document.adjust(it => it.change_orchard(orchard => feature.rename(edit orchard, next)))
  }

  fn finish() {
    @typed = none
    document.finish_adjusting()
  }

  <input
    class="name"
    aria-label="Name"
    maxlength="24"
    value={@typed else name}
    on.input={type_in(value)}
    on.change={finish()}
    on.blur={finish()}
  />
}

view OrderField(index: Size) {
  block = document.current.orchard.blocks.get(index) else return

  <label>
    "Hives ordered"
    <input
      type="number"
      min="0"
      max="999"
      value={block.order}
      on.change={document.change_orchard(it => it.blocks[index].order = value)}
    />
  </label>
}

view BufferField(index: Size) {
  house = document.current.orchard.houses.get(index) else return

  <label>
    "Buffer in meters"
    <input
      type="number"
      min="20"
      max="300"
      value={house.buffer}
      on.change={document.change_orchard(it => it.houses[index].buffer = value)}
    />
  </label>
}

view LockField(index: Size) {
  gate = document.current.orchard.gates.get(index) else return

  <label>
    <input
      type="checkbox"
      checked={gate.is_locked}
      on.change={document.change(it => it.set_lock(index, checked))}
    />
    "Locked at night"
  </label>
}

view SurfaceField(index: Size) {
  track = document.current.orchard.tracks.get(index) else return

  <div class="segmented" role="group" aria-label="Surface">
    for surface in Surface.all {
      <button
        aria-pressed={track.surface == surface}
        on.click={document.change_orchard(it => it.tracks[index].surface = surface)}
      >
        match surface {
          :gravel => "Gravel"
          :dirt => "Dirt"
        }
      </button>
    }
  </div>
}
