// The bar along the top of the page.
import icons { Icon }
import uploads
import widgets/dialog
import widgets/menus
import widgets/tabs
import ./keyboard
import ./state/document
import ./state/files
import ./state/screens { Screen }

pub view Masthead() {
  <header class="masthead">
    <h1><Icon name={icons.hexagon}/>"Hive Drop Planner"</h1>
    <input
      aria-label="Orchard's name"
      placeholder="Name the orchard"
      maxlength="40"
      value={document.current.orchard.name}
      on.input={document.adjust(it => it.change_orchard(orchard => orchard.name = value))}
      on.change={document.finish_adjusting()}
    />
    <tabs.Tabs
      id="screens"
      class="screens"
      aria-label="Screens"
      items={Screen.all}
      selected={screens.current}
      on.select={screens.show(value)}
    >
      view label(screen) { {screen.label} }
    </tabs.Tabs>
    <div class="actions">
      <button
        class="ghost icon"
        aria-label="Undo"
        data-tip="Undo"
        disabled={not document.can_undo}
        on.click={document.step_back()}
      >
        <Icon name={icons.undo_2}/>
      </button>
      <button
        class="ghost icon"
        aria-label="Redo"
        data-tip="Redo"
        disabled={not document.can_redo}
        on.click={document.step_forward()}
      >
        <Icon name={icons.redo_2}/>
      </button>
      <PlanMenu/>
    </div>
  </header>
}

view PlanMenu() {
  var is_opening = false

  fn open(chosen: List<File>) {
    if chosen.first() is some(file) { files.open(file) }
    @is_opening = false
  }

  <menus.Menu class="ghost" aria-label="Plan">
    view label() { "Plan" <Icon name={icons.chevron_down}/> }
    <menus.MenuItem on.click={files.start_empty()}>"Start an empty map"</menus.MenuItem>
    <menus.MenuItem on.click={files.start_sample()}>"Open the sample orchard"</menus.MenuItem>
    if document.has_last_plan {
      <menus.MenuItem on.click={files.reopen_last()}>"Reopen the last plan"</menus.MenuItem>
    }
    <menus.MenuItem on.click={@is_opening = true}>"Open a file…"</menus.MenuItem>
    <menus.MenuItem on.click={files.download()}>"Save to a file"</menus.MenuItem>
    <menus.MenuItem on.click={keyboard.show_help()}>"Keyboard shortcuts"</menus.MenuItem>
  </menus.Menu>
  if @is_opening {
    <dialog.Dialog aria-label="Open a plan" on.close={@is_opening = false}>
      <h2>"Open a plan"</h2>
      <uploads.DropZone class="empty" on.files={open(value)}>
        <p>"Drop a plan that you saved from this page."</p>
        <uploads.FileButton accept=".json" multiple={false} on.files={open(value)}>
          "Choose a file"
        </uploads.FileButton>
      </uploads.DropZone>
      <footer><button on.click={@is_opening = false}>"Cancel"</button></footer>
    </dialog.Dialog>
  }
}
