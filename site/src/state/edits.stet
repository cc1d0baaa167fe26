// The edits that take more than a plain `desk.change`.
import widgets/toasts
import ../rules/example { is_made_up }
import ../rules/fragment { Fragment }
import ../rules/names { Name }
import ./desk
import ./drags
import ./store

// A typed ware arrives as its field is left, which is after a press on the sheet has begun a drag.
// So unlike other changes, this one lets the drag go on.
pub fn set_ware(ware: Name) {
  store.read_again()
  dragged = drags.drop(:sheet)
  desk.change_current(fragment => fragment.ware = ware)
  if dragged is some(:fragment(moved)) { drags.show(:fragment(Fragment { ..moved, ware })) }
}

// A new fragment is of the same ware as the open one, since a tray is often sorted by ware.
pub fn add_fragment() {
  ware = desk.saved_entry?.fragment.ware else "Haji"
  if desk.change(changed => _ = changed.add(changed.next_label(), ware)) {
    desk.choose(desk.tray.fragments.last()?.id)
  }
}

pub fn delete_current() {
  doomed = copy (desk.saved_entry?.fragment else return)
  at = desk.tray.fragments.find(doomed) else 0
  desk.change(changed => changed.remove(doomed.id))
  desk.choose((desk.tray.fragments.get(at) else desk.tray.fragments.last())?.id)
  toasts.show("Deleted {doomed.label}. Undo brings it back.")
}

pub fn remove_made_up() {
  desk.change(changed => {
    for fragment in copy changed.fragments {
      if is_made_up(fragment, store.example) { changed.remove(fragment.id) }
    }
  })

  toasts.show("Removed the example. Undo brings it back.")
}
