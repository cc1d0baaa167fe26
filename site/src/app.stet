import ./state/desk
import ./views/bench { Bench }
import ./views/reading { Reading }
import ./views/tray_list { TrayList }

view Page() {
  <div class="app">
    <header class="masthead">
      <h1>"Pottery Rim Estimator"</h1>
    </header>
    <main class="workshop">
      <TrayList/>
      if desk.current is some(entry) {
        <Bench entry={entry}/>
        <aside class="findings" aria-label="Findings">
          <Reading entry={entry}/>
        </aside>
      }
    </main>
  </div>
}
