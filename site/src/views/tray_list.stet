// The fragments, to pick one from.
import icons { Icon }
import ../rules/entry { Entry }
import ../state/desk
import ../state/edits
import ../state/opener
import ./sherd { Thumbnail }
import ./words { finding_text }

pub view TrayList() {
  live open_id = desk.current?.fragment.id

  task reveal_open {
    restart on @open_id

    await next_draw()
    Window.scroll_into_view("slot-{@open_id else 0}")
  }

  <section class="tray" aria-label="Tray">
    <header>
      <h2>{desk.census.entries.size.with_noun("fragment", "fragments")}</h2>
      <button class="primary small" aria-label="New fragment" on.click={edits.add_fragment()}>
        <Icon name={icons.plus}/>"New"
      </button>
    </header>
    <ul>
      for entry in desk.census.entries key entry.fragment.id {
        <Slot entry={entry} is_current={entry.fragment.id == @open_id}/>
      }
    </ul>
    if desk.is_example {
      <p class="muted">
        "These are made up. "
        <button class="link" on.click={opener.open(:empty)}>"Start your own"</button>
      </p>
    }
  </section>
}

view Slot(entry: Entry, is_current: Bool) {
  <li id="slot-{entry.fragment.id}">
    <button
      class="plain"
      aria-label="Open {entry.fragment.label}"
      aria-current={if is_current { "true" } else { "false" }}
      on.click={desk.choose(entry.fragment.id)}
    >
      <Thumbnail fragment={entry.fragment} guide={entry.fragment.guide(entry.error)}/>
      <span>
        <span class="name">
          <strong>{entry.fragment.label}</strong>" " <small>{entry.fragment.ware}</small>
        </span>
        <small class.undetermined={entry.piece is none}>{finding_text(entry)}</small>
      </span>
    </button>
  </li>
}
