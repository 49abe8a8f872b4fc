import ./map/board { Board }

view Page() {
  <div class="app">
    <header><h1>"Orchard Hive Drop Planner"</h1></header>
    <main class="workspace"><Board/></main>
  </div>
}
