// The screen on which fragments are measured.
import ../state/desk
import ../state/edits
import ./bench { Bench }
import ./identity { Identity }
import ./points { Points }
import ./reading { Reading }
import ./tray_list { TrayList }

pub view Workshop() {
  <div class="workshop">
    <TrayList/>
    if desk.current is some(entry) {
      <Bench entry={entry}/>
      <aside class="findings" aria-label="Findings">
        <Identity key={entry.fragment.id} fragment={entry.fragment}/>
        <Reading entry={entry}/>
      </aside>
      <Points key={entry.fragment.id} fragment={entry.fragment}/>
    } else {
      <div class="empty welcome">
        <h2>"The tray is empty"</h2>
        <p>"Add a rim fragment, and plot or type some points along its edge."</p>
        <button on.click={edits.add_fragment()}>"Add the first fragment"</button>
      </div>
    }
  </div>
}
