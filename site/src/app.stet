import icons { Icon }
import widgets/shortcuts
import widgets/tabs
import widgets/toasts
import widgets/tooltips
import ./state/desk
import ./state/downloads
import ./state/edits
import ./state/hand
import ./state/opener
import ./state/screen { Screen }
import ./state/steps
import ./state/store
import ./views/error_field { ErrorField }
import ./views/register_table { RegisterTable }
import ./views/tray_menu { OpeningQuestion, TrayMenu }
import ./views/vessels { Vessels }
import ./views/words { count_text }
import ./views/workshop { Workshop }

type Command = undo | redo | let_go

const commands: List<shortcuts.Command<Command>> = [
  shortcuts.Command { id: :undo, label: "Undo", keys: "mod+z" },
  shortcuts.Command { id: :redo, label: "Redo", keys: "mod+shift+z" },
  shortcuts.Command { id: :let_go, label: "Abandon a drag", keys: "escape" },
]

fn run(command: Command) {
  match command {
    :undo => desk.step_back()
    :redo => desk.step_forward()
    :let_go => hand.let_go()
  }
}

view Page() {
  var listener = shortcuts.Listener()

  <div
    class="app"
    on.keydown={if @listener.press(event, commands) is some(command) { run(command) }}
  >
    <Masthead/>
    if store.is_unreadable { <UnreadableWarning/> }
    if not desk.made_up.is_empty() and not desk.is_example { <ExampleWarning/> }
    <main>
      <tabs.Panel id="screens">
        match screen.shown {
          :measure => <Workshop/>
          :vessels => <Vessels/>
          :register => <RegisterTable/>
        }
      </tabs.Panel>
    </main>
    if opener.question is some(question) { <OpeningQuestion question={question}/> }
    <toasts.ToastList/>
    <tooltips.Tooltips/>
  </div>
}

view UnreadableWarning() {
  <p class="alert warning" role="alert">
    "The tray that was saved in this browser couldn't be read, so this is the example. "
    <button class="link" on.click={downloads.save_unreadable_tray()}>"Download its text"</button>
  </p>
}

view ExampleWarning() {
  <p class="alert warning" role="status">
    "This tray still has {desk.made_up.size.with_noun("made-up fragment", "made-up fragments")} from "
    "the example. The count and the Register don't set them apart from yours. "
    <button class="link" on.click={edits.remove_made_up()}>"Remove the example"</button>
  </p>
}

view Masthead() {
  <header class="masthead">
    <h1>"Pottery Rim Estimator"</h1>
    <tabs.Tabs
      id="screens"
      aria-label="Screens"
      items={Screen.all}
      selected={screen.shown}
      on.select={screen.show(value)}
    >
      view label(tab) {
        {tab.label}
        if tab == :vessels {
          " " <span class="badge primary">{count_text(desk.census)}</span>
        }
      }
    </tabs.Tabs>
    <ErrorField/>
    <div class="actions">
      <TrayMenu/>
      <button
        class="ghost icon"
        aria-label="Undo"
        data-tip="Undo"
        disabled={not steps.can_undo}
        on.click={run(:undo)}
      >
        <Icon name={icons.undo_2}/>
      </button>
      <button
        class="ghost icon"
        aria-label="Redo"
        data-tip="Redo"
        disabled={not steps.can_redo}
        on.click={run(:redo)}
      >
        <Icon name={icons.redo_2}/>
      </button>
    </div>
  </header>
}
