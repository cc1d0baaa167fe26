// The fragments, to pick one from.
import ../rules/entry { Entry }
import ../state/desk
import ./sherd { Thumbnail }
import ./words { finding_text }

pub view TrayList() {
  <section class="tray" aria-label="Tray">
    <header>
      <h2>{desk.census.entries.size.with_noun("fragment", "fragments")}</h2>
    </header>
    <ul>
      for entry in desk.census.entries key entry.fragment.id {
        <Slot entry={entry} is_current={entry.fragment.id == desk.current?.fragment.id}/>
      }
    </ul>
  </section>
}

view Slot(entry: Entry, is_current: Bool) {
  <li>
    <button
      class="plain"
      aria-label="Open {entry.fragment.label}"
      aria-current={if is_current { "true" } else { "false" }}
      on.click={desk.choose(entry.fragment.id)}
    >
      <Thumbnail fragment={entry.fragment}/>
      <span>
        <span class="name">
          <strong>{entry.fragment.label}</strong>" " <small>{entry.fragment.ware}</small>
        </span>
        <small class.undetermined={entry.piece is none}>{finding_text(entry)}</small>
      </span>
    </button>
  </li>
}
