import widgets/toasts
import widgets/tooltips
import ./map/board { Board }
import ./inspector { Inspector }
import ./map/carried { InHand }
import ./state/hand
import ./toolbar { Toolbar }
import ./masthead { Masthead }
import ./panel/forage { Forage }
import ./panel/load { Load }
import ./panel/orders { Orders }

view Page() {
  <div class="app" on.keydown.escape={hand.cancel()}>
    <Masthead/>
    <Planner/>
    <toasts.ToastList/>
    <tooltips.Tooltips/>
  </div>
}

view Planner() {
  <main class="planner">
    <div class="desk">
      <Toolbar/>
      <Inspector/>
      <Board/>
    </div>
    <aside class="panel">
      <Load/>
      <Forage/>
      <Orders/>
    </aside>
    <InHand/>
  </main>
}
