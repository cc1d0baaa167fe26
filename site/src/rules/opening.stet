// Starting a tray or opening a file, which mustn't cost her any work until she agrees.
import ./example { is_made_up }
import ./fragment { Fragment }
import ./marks { Mark }
import ./points_file { Listed }
import ./tray { SavedTray, Tray }

// `name` is the file's.
pub type Opening =
  | empty
  | example
  | saved(name: Text, saved: SavedTray)
  | points(name: Text, listed: List<Listed>)

// What an opening would cost her.
pub data Stake { fragments: List<Fragment> = [], marks: List<Mark> = [] }

fn Stake.goes_beyond(self, agreed: Stake) -> Bool {
  @fragments.any(fragment => not agreed.fragments.has(fragment))
    or @marks.any(mark => not agreed.marks.has(mark))
}

// Does it, unless that would cost work of hers that isn't in `agreed`. Then it returns all that's
// at stake, to ask about.
pub fn Opening.carry_out(self, edit tray: Tray, example: Tray, agreed: Stake) -> Stake? {
  // Each fragment of hers is still there, just as it was, unless she has agreed to lose it.
  claim every fragment in old tray.fragments {
    tray.fragments.has(fragment) or agreed.fragments.has(fragment) or is_made_up(fragment, example)
  }

  // So is each mark, unless the tray had nothing but the example's fragments.
  claim if (old tray.fragments).any(fragment => not is_made_up(fragment, example)) {
    every mark in old tray.marks { tray.marks.has(mark) or agreed.marks.has(mark) }
  }

  // A question or a refusal changes nothing at all.
  claim if fails or result is not none { identical(tray, old tray) }

  // She's only asked about her own fragments and the tray's marks, and only if there's one of those
  // that she hasn't agreed to.
  claim if succeeds and result is some(asked) {
    asked.fragments.size > 0
      and asked.fragments.all(
        fragment => tray.fragments.has(fragment) and not is_made_up(fragment, example)
      )
      and asked.marks.all(mark => tray.marks.has(mark))
      and asked.goes_beyond(agreed)
  }

  opened = @applied_to(tray, example)
  fragments = tray.fragments.filter(fragment => {
    not (self is :points(_, _) and opened.fragments.has(fragment))
      and not is_made_up(fragment, example)
  })

  at_stake = Stake { fragments, marks: if self is :points(_, _) { [] } else { tray.marks } }
  if not at_stake.fragments.is_empty() and at_stake.goes_beyond(agreed) { return at_stake }
  tray = opened
  none
}

fn Opening.applied_to(self, tray: Tray, example: Tray) -> Tray {
  match self {
    :empty => Tray().with_error(tray.error)
    :example => example
    :saved(_, saved) => saved.open()
    :points(_, listed) => {
      var merged = copy tray
      points_file.merge(edit merged, listed)
      merged
    }
  }
}
