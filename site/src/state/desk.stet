// The tray, which is saved in the browser, and the fragment that's being worked on.
import storage
import widgets/toasts
import ../rules/census { Census }
import ../rules/entry { Entry }
import ../rules/example { example_tray, is_made_up }
import ../rules/fragment { Fragment, Name }
import ../rules/measuring { Tolerance }
import ../rules/tray { Refusal, Tray }
import ./drags { Control }
import ./steps { Step }

pub live first_tray = example_tray()

const storage_key = "tray"

live store = storage.slot(storage_key, @first_tray, on.outside_change: forget_steps())

var chosen_id: Int? = none

pub live tray = @store.value.with_error(drags.error else @store.value.error)
pub live census = Census.of(@tray)
pub live is_unreadable = @store.is_unreadable

// The example's fragments are counted like any others, so the page has to say when they're here.
pub live made_up = @store.value.fragments.filter(fragment => is_made_up(fragment, @first_tray))
pub live is_example = 0 < @made_up.size == @tray.fragments.size

// The open fragment as it's saved, and as it's shown, which differ during a drag.
pub live saved_entry: Entry? = chosen_entry() else @census.entries.first()
pub live current: Entry? = drafted_entry() else @saved_entry

fn chosen_entry() -> Entry? { @census.entry(try @chosen_id) }
fn drafted_entry() -> Entry? { Entry(try drags.fragment, @tray.error) }

// What the browser has in place of a tray. It's none once any tab has saved over that.
pub fn unreadable_text() -> Text? {
  @store.read_again()
  if @is_unreadable { Storage.get(:local, storage_key) } else { none }
}

pub fn choose(id: Int) {
  drags.drop_all()
  @chosen_id = id
}

// Makes one step that can be undone. If the tray refuses it, this says why and returns false.
// `may_repeat` is for a change that a held key makes over and over, as steps.stet explains.
pub fn change(
  make_change: fn(edit Tray) fails Refusal,
  may_repeat: Bool = false,
) -> ignorable Bool {
  @store.read_again()
  drags.drop_all()
  var next = copy @store.value
  _ = make_change(edit next) catch refusal {
    toasts.show("{refusal}", kind: :error)
    return false
  }

  if next != @store.value {
    steps.record(present(), may_repeat)
    @store.set(next)
  }

  true
}

pub fn change_current(
  make_change: fn(edit Fragment) fails Refusal,
  may_repeat: Bool = false,
) -> ignorable Bool {
  id = @saved_entry?.fragment.id else return false
  change(changed => {
    var fragment = copy (changed.find(id) else return)
    make_change(edit fragment)
    changed.update(fragment)
  }, may_repeat: may_repeat)
}

// A typed ware arrives as its field is left, which is after a press on the sheet has begun a drag.
// So unlike other changes, this one lets the drag go on.
pub fn set_ware(ware: Name) {
  @store.read_again()
  dragged = drags.drop(:sheet)
  change_current(fragment => fragment.ware = ware)
  if dragged is some(:fragment(moved)) { drags.show(:fragment(Fragment { ..moved, ware })) }
}

// A new fragment is of the same ware as the open one, since a tray is often sorted by ware.
pub fn add_fragment() {
  ware = @saved_entry?.fragment.ware else "Haji"
  if change(changed => _ = changed.add(changed.next_label(), ware)) {
    @chosen_id = @tray.fragments.last()?.id
  }
}

pub fn delete_current() {
  doomed = copy (@saved_entry?.fragment else return)
  at = @tray.fragments.find(doomed) else 0
  change(changed => changed.remove(doomed.id))
  @chosen_id = (@tray.fragments.get(at) else @tray.fragments.last())?.id
  toasts.show("Deleted {doomed.label}. Undo brings it back.")
}

pub fn remove_made_up() {
  change(changed => {
    for fragment in copy changed.fragments {
      if is_made_up(fragment, @first_tray) { changed.remove(fragment.id) }
    }
  })

  toasts.show("Removed the example. Undo brings it back.")
}

pub fn set_error(error: Tolerance, may_repeat: Bool = false) {
  change(changed => changed.error = error, may_repeat: may_repeat)
}

// Ends a drag by saving it, as one change. It does nothing if the draft was dropped meanwhile.
pub fn keep_draft(control: Control) {
  draft = drags.drop(control) else return
  change(changed => draft.apply_to(edit changed))
}

pub fn step_back() { restore(steps.back(present()) else return) }
pub fn step_forward() { restore(steps.forward(present()) else return) }

fn present() -> Step {
  Step { tray: @store.value, chosen_id: @saved_entry?.fragment.id }
}

fn restore(step: Step) {
  drags.drop_all()
  @chosen_id = step.chosen_id
  @store.set(step.tray)
}

// After another tab has saved, an undo or a drag here would erase its work.
fn forget_steps() {
  steps.forget_all()
  drags.drop_all()
}
