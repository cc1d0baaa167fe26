// What's being dragged. A drag's draft is shown in place of what's saved, until `desk.keep_draft`
// saves it or it's dropped.
import ../rules/fragment { Fragment }
import ../rules/measuring { Tolerance }
import ../rules/tray { Tray }

pub type Control = sheet | slider

// A drag on the sheet changes the open fragment, and one on the slider changes the measuring error.
pub type Draft = fragment(Fragment) | error(Tolerance)

table control_of(draft: Draft) -> Control {
  :fragment(_) => :sheet
  :error(_)    => :slider
}

pub fn Draft.apply_to(self, edit tray: Tray) {
  match self {
    :fragment(moved) => tray.update(moved)
    :error(tried) => tray.error = tried
  }
}

// With two hands, she can drag both at once.
var drafts = Map<Control, Draft>()

pub live fragment: Fragment? = if @drafts.get(:sheet) is some(:fragment(it)) { it } else { none }
pub live error: Tolerance? = if @drafts.get(:slider) is some(:error(it)) { it } else { none }

pub fn show(take draft: Draft) { @drafts[control_of(draft)] = draft }

// Returns the draft that the control had, if any.
pub fn drop(control: Control) -> ignorable Draft? { @drafts.swap_remove(control) }

pub fn drop_all() { @drafts.clear() }
