// The strip above the map, which explains the tool or changes the selected piece.
import icons { Icon }
import ./rules/geometry { Point }
import ./rules/tally
import ./rules/words
import ./state/document
import ./state/tools

pub view Inspector() {
  <div id="inspector" tabindex="-1">
    match tools.selection {
      some(:drop(at)) => <DropFields at={at}/>
      none => <p>{tools.tool.hint}</p>
    }
  </div>
}

view DropFields(at: Point) {
  live plan = document.current
  live pallets = @plan.pallets_at(at)

  <h2>"Drop"</h2>
  <button
    class="icon"
    aria-label="One pallet fewer"
    disabled={@pallets <= 1}
    on.click={document.change(it => it.pick_up(at, 1))}
  >
    <Icon name={icons.minus}/>
  </button>
  <b>{words.pallets(@pallets)}</b>
  <button
    class="icon"
    aria-label="One pallet more"
    disabled={@plan.aboard == 0}
    on.click={document.change(it => it.set_down(at))}
  >
    <Icon name={icons.plus}/>
  </button>
  <p>
    "{words.hives(@pallets * @plan.hives_per_pallet)} · {tally.name_of_block_served(@plan.orchard.blocks, at)}"
  </p>
  <button on.click={tools.remove_selection()}><Icon name={icons.truck}/>"Back on the truck"</button>
}
