// The tray as it's saved in the browser, where other tabs can change it too.
import storage
import ../rules/example { example_tray }
import ../rules/tray { Tray }
import ./drags
import ./steps

const storage_key = "tray"

// What the page has until something is saved.
pub live example = example_tray()

live slot = storage.slot(storage_key, @example, on.outside_change: give_way())

pub live tray = @slot.value
pub live is_unreadable = @slot.is_unreadable

// A tab can miss another's save, so call this before building on the tray.
pub fn read_again() { @slot.read_again() }

pub fn save(changed: Tray) { @slot.set(changed) }

// What the browser has in place of a tray. It's none once any tab has saved over that.
pub fn unreadable_text() -> Text? {
  read_again()
  if @is_unreadable { Storage.get(:local, storage_key) } else { none }
}

// After another tab has saved, an undo or a drag here would erase its work.
fn give_way() {
  steps.forget_all()
  drags.drop_all()
}
