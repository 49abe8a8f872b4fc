import widgets/toasts
import widgets/tooltips
import ./inspector { Inspector }
import ./map/board { Board }
import ./map/carried { InHand }
import ./masthead { Masthead }
import ./panel/forage { Forage }
import ./panel/load { Load }
import ./panel/orders { Orders }
import ./panel/pickup { Pickup }
import ./state/hand
import ./toolbar { Toolbar }

view Page() {
  <div class="app" on.keydown.escape={hand.cancel()}>
    <Masthead/>
    <Planner/>
    <toasts.ToastList/>
    <tooltips.Tooltips/>
  </div>
}

view Planner() {
  <main class="planner">
    <div class="desk">
      <Toolbar/>
      <Inspector/>
      <Board/>
    </div>
    <aside class="panel">
      <Load/>
      <Pickup/>
      <Forage/>
      <Orders/>
    </aside>
    <InHand/>
  </main>
}
