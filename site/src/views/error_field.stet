// The measuring error, which applies to the whole tray.
import ../state/desk

pub view ErrorField() {
  <div class="error-field">
    <label>
      "Measuring error ±"
      <input
        aria-label="Measuring error in mm"
        inputmode="decimal"
        value={desk.tray.error}
        on.change={desk.set_error(value)}
      />
      "mm"
    </label>
    <input
      type="range"
      aria-label="Measuring error"
      min="0.05"
      max="2"
      step="0.05"
      value={desk.tray.error}
      on.input={desk.try_error(value)}
      on.change={desk.set_error(value)}
    />
  </div>
}
