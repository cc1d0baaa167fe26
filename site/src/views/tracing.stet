// Plotting over a scan or a photograph.
import icons { Icon }
import uploads
import widgets/dialog { Dialog }
import widgets/toasts
import ../state/lens
import ../state/scan { Scan, Width }

pub view ScanButton() {
  var chosen: File? = none

  if scan.laid is none {
    <uploads.FileButton
      class="ghost small"
      accept="image/*"
      multiple={false}
      on.files={@chosen = value.first()}
    >
      <Icon name={icons.image}/>"Trace a scan"
    </uploads.FileButton>
  } else {
    <button class="ghost small" on.click={scan.put_away()}>
      <Icon name={icons.image_off}/>"Put the scan away"
    </button>
  }
  if @chosen is some(file) { <WidthDialog file={file} on.close={@chosen = none}/> }
}

// There's no default width, since a wrong one would put every diameter out without showing.
view WidthDialog(file: File, on.close) {
  var width: Width? = none

  fn lay() {
    scan.lay(file, @width else return)
    lens.unpin()
    on.close()
  }

  <Dialog aria-label="Trace a scan" on.close={on.close()}>
    <form on.submit={lay()}>
      <h2>"Trace a scan"</h2>
      <label>
        "Width of the whole picture, in mm"
        <input aria-label="Width of the picture" inputmode="decimal" autofocus value={edit @width}/>
        <small>"An upright A4 scan is 210 mm wide. The rim should lie flat on the glass."</small>
      </label>
      <footer>
        <button type="button" on.click={on.close()}>"Cancel"</button>
        <button class="primary" disabled={@width is none}>"Lay it on the sheet"</button>
      </footer>
    </form>
  </Dialog>
}

pub view Underlay(picture: Scan) {
  <img
    file={picture.file}
    alt="The scan"
    style.left="{lens.camera.origin.x / lens.frame.width * 100.0}%"
    style.top="{lens.camera.origin.y / lens.frame.height * 100.0}%"
    style.width="{picture.width_mm() * lens.camera.scale / lens.frame.width * 100.0}%"
    on.error={
      scan.put_away()
      toasts.show("That picture couldn't be shown. Try a PNG or a JPEG.", kind: :error)
    }
  />
}
