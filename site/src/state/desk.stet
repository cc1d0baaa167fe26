// The tray, which is saved in the browser, and the fragment that's being worked on.
import storage
import ../rules/census { Census }
import ../rules/entry { Entry }
import ../rules/example { example_tray }

live store = storage.slot("tray", example_tray())

var chosen_id: Int? = none

pub live tray = @store.value
pub live census = Census.of(@tray)

pub live current: Entry? = chosen_entry() else @census.entries.first()

fn chosen_entry() -> Entry? { @census.entry(try @chosen_id) }

pub fn choose(id: Int) { @chosen_id = id }
