// Starts a tray or opens a file, and holds it back while she's asked whether to.
import widgets/toasts
import ../rules/fragment { Fragment }
import ../rules/opening { Opening, Stake }
import ../rules/tray { SavedTray }
import ./desk
import ./lens
import ./store

// It's asked again if another tab has put more at stake than she was shown.
pub data Question { opening: Opening, at_stake: Stake, is_asked_again: Bool }

pub var question: Question? = none

pub fn open(opening: Opening) { attempt(opening, Stake {}) }

pub fn go_ahead() {
  asked = @question.take() else return
  attempt(asked.opening, asked.at_stake)
}

pub fn cancel() { @question = none }

fn attempt(opening: Opening, agreed: Stake) {
  var held_back: Stake? = none, size_before = 0
  is_allowed = desk.change(tray => {
    size_before = tray.fragments.size
    held_back = opening.carry_out(edit tray, store.example, agreed)
  })

  if held_back is some(at_stake) {
    @question = Question { opening, at_stake, is_asked_again: not agreed.fragments.is_empty() }
  } else if is_allowed {
    lens.unpin()
    announce(opening, desk.tray.fragments.size - size_before)
  }
}

fn announce(opening: Opening, added: Int) {
  way_back = "Undo brings back the last one."
  match opening {
    :empty => toasts.show("Started an empty tray. {way_back}")
    :example => toasts.show("Opened the example. {way_back}")
    :saved(name, saved) => {
      toasts.show("Opened the tray in {name}. {way_back}")
      announce_relabeled(saved)
    }
    :points(_, listed) => toasts.show(
      "Added {added.with_noun("fragment", "fragments")}, and updated {listed.size - added}."
    )
  }
}

fn announce_relabeled(saved: SavedTray) {
  relabeled = desk.tray.fragments.filter(fragment => not saved.fragments.has(fragment))
  if relabeled.is_empty() { return }
  toasts.show(
    "A label that was used twice has been numbered: {some_labels(relabeled)}.",
    duration: 12s,
  )
}

// The first five labels, and how many more there are.
pub fn some_labels(fragments: [Fragment]) -> Text {
  labels = fragments.first_items(5).map(fragment => fragment.label).join(", ")
  if fragments.size > 5 { "{labels} and {fragments.size - 5} more" } else { labels }
}
