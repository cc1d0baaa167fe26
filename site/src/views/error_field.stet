// The measuring error, which applies to the whole tray.
import ../rules/measuring { Tolerance }
import ../state/desk
import ../state/drags
import ../state/steps

pub view ErrorField() {
  // An error is only a draft while the thumb is held, and each way of letting go settles it. A
  // browser sends no change if the thumb ends where it began, or if a touch is canceled.
  var is_held = false

  <div class="error-field">
    <label>
      "Measuring error ±"
      <input
        aria-label="Measuring error in mm"
        inputmode="decimal"
        value={desk.tray.error}
        on.change={set_error(value)}
      />
      "mm"
    </label>
    <input
      type="range"
      aria-label="Measuring error"
      min="0.05"
      max="2"
      step="0.05"
      value={desk.tray.error}
      on.pointerdown={@is_held = true}
      on.input={if @is_held { drags.show(:error(value)) }}
      on.pointerup={
        @is_held = false
        desk.keep_draft(:slider)
      }
      on.pointercancel={
        @is_held = false
        drags.drop(:slider)
      }
      on.keydown={steps.hear_key(event)}
      on.change={set_error(value, may_repeat: true)}
    />
  </div>
}

fn set_error(error: Tolerance, may_repeat: Bool = false) {
  desk.change(tray => tray.error = error, may_repeat: may_repeat)
}
