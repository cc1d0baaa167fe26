// Opening, saving and starting a tray. Each of these is a step that can be undone.
import browser
import icons { Icon }
import uploads
import widgets/dialog
import widgets/menus { Menu, MenuItem }
import widgets/toasts
import ../rules/points_file
import ../rules/tray { SavedTray }
import ../state/downloads
import ../state/opener { Question, some_labels }

const largest_file = 8_000_000

pub view TrayMenu() {
  <uploads.FileButton
    class="ghost"
    aria-label="Open"
    accept=".csv,.tsv,.txt,.json"
    multiple={false}
    data-tip="Open a saved tray, or a CSV of label, ware, x_mm and y_mm"
    on.files={for file in value { open(file) }}
  >
    <Icon name={icons.folder_open}/><span class="wide-only">"Open"</span>
  </uploads.FileButton>
  <Menu class="ghost">
    view label() { "Tray" <Icon name={icons.chevron_down}/> }
    <MenuItem on.click={downloads.save_tray()}>"Save to a file"</MenuItem>
    <MenuItem on.click={downloads.save_points()}>"Download the points as CSV"</MenuItem>
    <MenuItem on.click={opener.open(:empty)}>"Start an empty tray"</MenuItem>
    <MenuItem on.click={opener.open(:example)}>"Open the example"</MenuItem>
  </Menu>
}

pub view OpeningQuestion(question: Question) {
  live fragments = question.at_stake.fragments.size.with_noun("fragment", "fragments")
  live marks = question.at_stake.marks.size

  <dialog.AlertDialog
    class="confirm"
    aria-labelledby="opening-title"
    aria-describedby="opening-stake"
    on.close={opener.cancel()}
  >
    <h2 id="opening-title">
      match question.opening {
        :empty => "Start an empty tray?"
        :example => "Open the example?"
        :saved(name, _) | :points(name, _) => "Open {name}?"
      }
    </h2>
    if question.is_asked_again {
      <p class="alert warning" role="alert">"The tray has changed since you were asked."</p>
    }
    <p id="opening-stake" class="stake">
      if question.opening is :points(_, _) {
        "This would change {@fragments} of yours: {some_labels(question.at_stake.fragments)}."
      } else {
        "This replaces the whole tray, so your {@fragments}"
        if @marks > 0 { " and {@marks.with_noun("mark", "marks")}" }
        " would go."
      }
    </p>
    <p class="muted">"You can undo it, but not after a reload."</p>
    <div class="confirm-buttons">
      <button on.click={downloads.save_tray()}>"Save this tray to a file"</button>
      <button autofocus on.click={opener.cancel()}>"Cancel"</button>
      <button class="danger" on.click={opener.go_ahead()}>"Go ahead"</button>
    </div>
  </dialog.AlertDialog>
}

action open(file: File) {
  queue if running

  name = Files.name(file)
  if Files.size(file) > largest_file { return refuse(name, "It's too large to be a tray.") }
  text = await read_text(file) else return refuse(name, "It isn't a text file.")
  if text.trim().starts_with("\{") { open_saved(name, text) } else { open_points(name, text) }
}

// Excel in Japan saves a CSV as Shift_JIS, unless it's told otherwise.
fn read_text(file: File) -> Text? {
  if await Files.read_text(file) is some(text) { return text }
  bytes = try await Files.read_bytes(file)
  TextDecoder("shift_jis", fatal: true).decode(Uint8Array(bytes)) catch _ { return none }
}

fn open_saved(name: Str, text: Str) {
  saved = SavedTray.from_file(text) else return refuse(name, "It isn't a saved tray.")
  _ = saved.open() catch refusal { return refuse(name, "{refusal}") }
  opener.open(:saved(name, saved))
}

fn open_points(name: Str, text: Str) {
  listed = points_file.read(text) catch problem { return refuse(name, "{problem}") }
  opener.open(:points(name, listed))
}

fn refuse(name: Str, reason: Str) {
  toasts.show("{name} wasn't opened. {reason}", kind: :error, duration: 12s)
}
