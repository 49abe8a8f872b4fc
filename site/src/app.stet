import widgets/toasts
import widgets/tooltips
import ./map/board { Board }
import ./masthead { Masthead }
import ./panel/forage { Forage }
import ./panel/load { Load }
import ./panel/orders { Orders }

view Page() {
  <div class="app">
    <Masthead/>
    <Planner/>
    <toasts.ToastList/>
    <tooltips.Tooltips/>
  </div>
}

view Planner() {
  <main class="planner">
    <div class="desk">
      <Board/>
    </div>
    <aside class="panel">
      <Load/>
      <Forage/>
      <Orders/>
    </aside>
  </main>
}
