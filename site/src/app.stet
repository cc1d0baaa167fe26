import ./views/tray_list { TrayList }

view Page() {
  <div class="app">
    <header class="masthead">
      <h1>"Pottery Rim Estimator"</h1>
    </header>
    <main class="workshop">
      <TrayList/>
    </main>
  </div>
}
