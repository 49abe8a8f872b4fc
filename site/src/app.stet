import widgets/tabs
import widgets/toasts
import widgets/tooltips
import ./inspector { Inspector }
import ./keyboard
import ./map/board { Board }
import ./map/carried { InHand }
import ./map/legend { Legend }
import ./masthead { Masthead }
import ./panel/forage { Forage }
import ./panel/load { Load }
import ./panel/orders { Orders }
import ./panel/rain_report { RainReport }
import ./rules/plan { Plan }
import ./rules/sample
import ./rules/saved { SavedPlan }
import ./sheet/plate { DeliverySheet, PickupSheet }
import ./state/screens
import ./toolbar { Toolbar }

// A new plan has default settings, so the page only makes one to open a plan that has its own.
claim never uses Plan.new except [SavedPlan.restore, sample.sample_plan]

view Page() {
  <div class="app" on.keydown={keyboard.press(event)}>
    <Masthead/>
    <tabs.Panel id="screens" class="screen">
      match screens.current {
        :map => <Planner/>
        :delivery => <DeliverySheet/>
        :pickup => <PickupSheet/>
      }
    </tabs.Panel>
    <keyboard.Help/>
    <toasts.ToastList/>
    <tooltips.Tooltips/>
  </div>
}

view Planner() {
  <main class="planner">
    <div class="desk">
      <Toolbar/>
      <Inspector/>
      <Board/>
      <Legend/>
    </div>
    <aside class="panel">
      <Load/>
      <RainReport/>
      <Forage/>
      <Orders/>
    </aside>
    <InHand/>
  </main>
}
