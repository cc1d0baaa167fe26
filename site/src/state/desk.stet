// What the screens show, and the one way to change it. It puts together the saved tray
// (store.stet), what's being dragged (drags.stet) and the steps to undo (steps.stet).
import widgets/toasts
import ../rules/census { Census }
import ../rules/entry { Entry }
import ../rules/example { is_made_up }
import ../rules/fragment { Fragment }
import ../rules/refusal { Refusal }
import ../rules/tray { Tray }
import ./drags { Control }
import ./steps { Step }
import ./store

var chosen_id: Int? = none

pub live tray = store.tray.with_error(drags.error else store.tray.error)
pub live census = Census.of(@tray)

// The example's fragments are counted like any others, so the page has to say when they're here.
pub live made_up = store.tray.fragments.filter(fragment => is_made_up(fragment, store.example))
pub live is_example = 0 < @made_up.size == @tray.fragments.size

// The open fragment as it's saved, and as it's shown, which differ during a drag.
pub live saved_entry: Entry? = chosen_entry() else @census.entries.first()
pub live current: Entry? = drafted_entry() else @saved_entry

fn chosen_entry() -> Entry? { @census.entry(try @chosen_id) }
fn drafted_entry() -> Entry? { Entry(try drags.fragment, @tray.error) }

pub fn choose(id: Int?) {
  drags.drop_all()
  @chosen_id = id
}

// Makes one step that can be undone. If the tray refuses it, this says why and returns false.
// `may_repeat` is for a change that a held key makes over and over, as steps.stet explains.
pub fn change(
  make_change: fn(edit Tray) fails Refusal,
  may_repeat: Bool = false,
) -> ignorable Bool {
  store.read_again()
  drags.drop_all()
  var next = copy store.tray
  _ = make_change(edit next) catch refusal {
    toasts.show("{refusal}", kind: :error)
    return false
  }

  if next != store.tray {
    steps.record(present(), may_repeat)
    store.save(next)
  }

  true
}

pub fn change_current(
  make_change: fn(edit Fragment) fails Refusal,
  may_repeat: Bool = false,
) -> ignorable Bool {
  id = @saved_entry?.fragment.id else return false
  change(changed => {
    var fragment = copy (changed.find(id) else return)
    make_change(edit fragment)
    changed.update(fragment)
  }, may_repeat: may_repeat)
}

// Ends a drag by saving it, as one change. It does nothing if the draft was dropped meanwhile.
pub fn keep_draft(control: Control) {
  draft = drags.drop(control) else return
  change(changed => draft.apply_to(edit changed))
}

pub fn step_back() { restore(steps.back(present()) else return) }
pub fn step_forward() { restore(steps.forward(present()) else return) }

fn present() -> Step {
  Step { tray: store.tray, chosen_id: @saved_entry?.fragment.id }
}

fn restore(step: Step) {
  drags.drop_all()
  @chosen_id = step.chosen_id
  store.save(step.tray)
}
