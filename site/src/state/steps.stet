// The steps that Undo and Redo go through. This file alone decides where a step ends.
//
// Each change to the tray is one step, and a drag is one change. But a key that's held makes many
// changes, and those share a step. That step ends when:
// - a key is pressed afresh on the control,
// - the focus moves, since the key then repeats on something else,
// - the tray is changed in any other way, as by another edit, Undo or another tab.
import browser
import extra/undo { History }
import ../rules/tray { Tray }

// Undo goes back to the fragment that was open too, so that what it did can be seen.
pub data Step { tray: Tray, chosen_id: Int? }

var history = History<Step>.new(max_steps: 100)

// A slider's change doesn't say whether a key made it, so this has to.
var is_key_down = false

// Whether the last step takes in a held key's further changes.
var is_step_open = false

pub live can_undo = @history.can_undo()
pub live can_redo = @history.can_redo()

// A control calls this for a key that may change the tray, and makes that change with `may_repeat`.
pub fn hear_key(event: KeyEvent) {
  @is_key_down = true
  if not event.repeat { @is_step_open = false }
}

task follow_keys {
  document.on_keyup(_ => @is_key_down = false, capture: true)
  document.on_focusout(_ => leave_control(), capture: true)
}

fn leave_control() {
  @is_key_down = false
  @is_step_open = false
}

// Notes a change to the tray, given how things stood before it.
pub fn record(take before: Step, may_repeat: Bool) {
  is_by_key = may_repeat and @is_key_down
  if not (is_by_key and @is_step_open) { @history.record(before) }
  @is_step_open = is_by_key
}

// These return what to put in place of the present, unless there's no step to take.
pub fn back(take present: Step) -> Step? {
  if not @history.undo(edit present) { return none }
  @is_step_open = false
  present
}

pub fn forward(take present: Step) -> Step? {
  if not @history.redo(edit present) { return none }
  @is_step_open = false
  present
}

pub fn forget_all() {
  @history.clear()
  @is_step_open = false
}
