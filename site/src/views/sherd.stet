import ../drawing/camera { Camera, Frame }
import ../drawing/clay { Clay }
import ../geometry/arc { Arc }
import ../rules/fragment { Fragment }
import ../rules/measuring { best_arc }

pub view Sherd(rim: Arc, id: Int, camera: Camera) {
  <path class="sherd" d="{camera.path(clay.outline(rim, id))} Z"/>
  <path class="lip" d={camera.path(clay.lip(rim))}/>
}

const thumbnail = Frame { width: 64.0, height: 44.0 }

// This doesn't take the whole Entry, or sliding the measuring error would redraw every one.
pub view Thumbnail(fragment: Fragment, guide: Arc?) {
  <svg
    class="thumbnail clay-{Clay.of(fragment.ware).name}"
    viewBox="0 0 {thumbnail.width} {thumbnail.height}"
    aria-hidden="true"
  >
    if best_arc(fragment.points(), guide: guide) is some(rim) {
      camera = Camera.framing(clay.outline(rim, fragment.id), thumbnail, 3.0, least: 55.0)
      <Sherd rim={rim} id={fragment.id} camera={camera}/>
    } else {
      <path class="lost" d="M 12 28 Q 32 8 52 28"/>
    }
  </svg>
}
