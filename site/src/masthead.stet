// The bar along the top of the page.
import icons { Icon }
import ./rules/orchard { Orchard }
import ./state/document

pub view Masthead() {
  <header class="masthead">
    <h1><Icon name={icons.hexagon}/>"Hive Drop Planner"</h1>
    <input
      aria-label="Orchard's name"
      placeholder="Name the orchard"
      maxlength="40"
      value={document.current.orchard.name}
      on.input={document.adjust(it => it.redraw(Orchard { ..it.orchard, name: value }))}
      on.change={document.finish_adjusting()}
    />
    <div class="actions">
      <button
        class="ghost icon"
        aria-label="Undo"
        data-tip="Undo"
        disabled={not document.can_undo}
        on.click={document.step_back()}
      >
        <Icon name={icons.undo_2}/>
      </button>
      <button
        class="ghost icon"
        aria-label="Redo"
        data-tip="Redo"
        disabled={not document.can_redo}
        on.click={document.step_forward()}
      >
        <Icon name={icons.redo_2}/>
      </button>
    </div>
  </header>
}
