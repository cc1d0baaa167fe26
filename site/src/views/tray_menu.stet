// Opening, saving and starting a tray. Each of these is a step that can be undone.
import browser
import icons { Icon }
import json
import uploads
import widgets/menus { Menu, MenuItem }
import widgets/toasts
import ../rules/example { example_tray }
import ../rules/points_file
import ../rules/tray { SavedTray, Tray }
import ../state/desk
import ../state/lens

const largest_file = 8_000_000

pub view TrayMenu() {
  <uploads.FileButton
    class="ghost"
    aria-label="Open"
    accept=".csv,.tsv,.txt,.json"
    multiple={false}
    data-tip="Open a saved tray, or a CSV of label, ware, x_mm and y_mm"
    on.files={for file in value { open(file) }}
  >
    <Icon name={icons.folder_open}/><span class="wide-only">"Open"</span>
  </uploads.FileButton>
  <Menu class="ghost">
    view label() { "Tray" <Icon name={icons.chevron_down}/> }
    <MenuItem on.click={download("tray.json", "application/json", json.encode(desk.tray))}>
      "Save to a file"
    </MenuItem>
    <MenuItem on.click={download("points.csv", "text/csv", points_file.write(desk.tray))}>
      "Download the points as CSV"
    </MenuItem>
    <MenuItem on.click={start_empty()}>"Start an empty tray"</MenuItem>
    <MenuItem on.click={switch_to(example_tray(), "Opened the example.")}>
      "Open the example"
    </MenuItem>
  </Menu>
}

pub fn start_empty() {
  switch_to(Tray().with_error(desk.tray.error), "Started an empty tray.")
}

fn switch_to(tray: Tray, news: Str) {
  desk.change(changed => changed = copy tray)
  lens.unpin()
  toasts.show("{news} Undo brings back the last one.")
}

fn download(name: Str, content_type: Str, text: Str) {
  Files.download(Files.from_bytes(name, content_type, text))
}

action open(file: File) {
  queue if running

  name = Files.name(file)
  if Files.size(file) > largest_file { return refuse(name, "It's too large to be a tray.") }
  text = await read_text(file) else return refuse(name, "It isn't a text file.")
  if text.trim().starts_with("\{") { open_saved(name, text) } else { open_points(name, text) }
}

// Excel in Japan saves a CSV as Shift_JIS, unless it's told otherwise.
fn read_text(file: File) -> Text? {
  if await Files.read_text(file) is some(text) { return text }
  bytes = try await Files.read_bytes(file)
  TextDecoder("shift_jis", fatal: true).decode(Uint8Array(bytes)) catch _ { return none }
}

fn open_saved(name: Str, text: Str) {
  saved = json.decode_strict<SavedTray>(text) catch _ {
    return refuse(name, "It isn't a saved tray.")
  }

  tray = saved.open()
  switch_to(tray, "Opened the tray in {name}.")
  relabeled = tray.fragments.filter(fragment => not saved.fragments.has(fragment))
  if not relabeled.is_empty() {
    labels = relabeled.first_items(5).map(fragment => fragment.label).join(", ")
    more = if relabeled.size > 5 { " and {relabeled.size - 5} more" } else { "" }
    toasts.show("A label that was used twice has been numbered: {labels}{more}.", duration: 12s)
  }
}

fn open_points(name: Str, text: Str) {
  listed = points_file.read(text) catch problem { return refuse(name, "{problem}") }
  known = listed.count(item => desk.tray.labeled(item.label) is not none)
  if not desk.change(changed => points_file.merge(edit changed, listed)) { return }
  lens.unpin()
  toasts.show(
    "Added {(listed.size - known).with_noun("fragment", "fragments")}, and updated {known}."
  )
}

fn refuse(name: Str, reason: Str) {
  toasts.show("{name} wasn't opened. {reason}", kind: :error, duration: 12s)
}
