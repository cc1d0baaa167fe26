// Marks under their numbers, with the reason for any that's set aside.
import icons { Icon }
import ../rules/grouping { Objection }
import ../rules/ruling { Verdict }
import ../state/desk

const most_labels = 8

table objection_text(objection: Objection) -> Str {
  :two_wares          => "are of two wares"
  :no_shared_diameter => "share no diameter"
  :over_a_full_circle => "come to over a full circle"
}

pub view MarkList(verdicts: List<Verdict>, can_remove: Bool = false) {
  <ul class="mark-list" aria-label="Marks, oldest first" tabindex="0">
    // A removal would pass its row on to the next mark, with the focus and the Remove button. The
    // key draws the rows afresh instead, which double_click.stet counts on.
    for verdict in verdicts row_height 40 {
      <MarkRow key={verdicts.size} verdict={verdict} can_remove={can_remove}/>
    }
  </ul>
}

view MarkRow(verdict: Verdict, can_remove: Bool) {
  var shows_all = false
  live ids = verdict.mark.ids.first_items(
    if @shows_all { verdict.mark.ids.size } else { most_labels }
  ).list()
  live hidden = verdict.mark.ids.size - most_labels

  <li class="mark-row">
    <div>
      <p>
        <strong>"{verdict.number}. {verdict.mark.kind.label}:"</strong>
        " {@ids.map(id => Text(desk.tray.find(id)?.label else "")).join(", ")} "
        if @hidden > 0 {
          <button class="link" aria-expanded={@shows_all} on.click={@shows_all = not @shows_all}>
            if @shows_all { "Show fewer" } else { "and {@hidden} more" }
          </button>
        }
      </p>
      if verdict.objection is some(objection) {
        <p class="objection">
          "Set aside, as it would join fragments that {objection_text(objection)}."
        </p>
      }
    </div>
    if can_remove {
      <button
        class="ghost icon small"
        aria-label="Remove mark {verdict.number}"
        on.click={desk.change(tray => tray.remove_mark(verdict.number - 1, verdict.mark))}
      >
        <Icon name={icons.x}/>
      </button>
    }
  </li>
}
