import icons { Icon }
import widgets/shortcuts
import widgets/toasts
import widgets/tooltips
import ./state/desk
import ./state/hand
import ./views/bench { Bench }
import ./views/error_field { ErrorField }
import ./views/identity { Identity }
import ./views/points { Points }
import ./views/reading { Reading }
import ./views/tray_list { TrayList }

type Command = undo | redo | let_go

const commands: List<shortcuts.Command<Command>> = [
  shortcuts.Command { id: :undo, label: "Undo", keys: "mod+z" },
  shortcuts.Command { id: :redo, label: "Redo", keys: "mod+shift+z" },
  shortcuts.Command { id: :let_go, label: "Abandon a drag", keys: "escape" },
]

fn run(command: Command) {
  match command {
    :undo => desk.step_back()
    :redo => desk.step_forward()
    :let_go => hand.let_go()
  }
}

view Page() {
  var listener = shortcuts.Listener()

  <div
    class="app"
    on.keydown={if @listener.press(event, commands) is some(command) { run(command) }}
  >
    <header class="masthead">
      <h1>"Pottery Rim Estimator"</h1>
      <div class="actions">
        <ErrorField/>
        <button
          class="ghost icon"
          aria-label="Undo"
          data-tip="Undo"
          disabled={not desk.can_undo}
          on.click={run(:undo)}
        >
          <Icon name={icons.undo_2}/>
        </button>
        <button
          class="ghost icon"
          aria-label="Redo"
          data-tip="Redo"
          disabled={not desk.can_redo}
          on.click={run(:redo)}
        >
          <Icon name={icons.redo_2}/>
        </button>
      </div>
    </header>
    if desk.is_unreadable {
      <p class="alert warning" role="alert">
        "The tray that was saved in this browser couldn't be read, so this is the example."
      </p>
    }
    <main class="workshop">
      <TrayList/>
      if desk.current is some(entry) {
        <Bench entry={entry}/>
        <aside class="findings" aria-label="Findings">
          <Identity key={entry.fragment.id} fragment={entry.fragment}/>
          <Reading entry={entry}/>
        </aside>
        <Points key={entry.fragment.id} fragment={entry.fragment}/>
      } else {
        <div class="empty welcome">
          <h2>"The tray is empty"</h2>
          <p>"Add a rim fragment, and plot or type some points along its edge."</p>
          <button on.click={desk.add_fragment()}>"Add the first fragment"</button>
        </div>
      }
    </main>
    <toasts.ToastList/>
    <tooltips.Tooltips/>
  </div>
}
