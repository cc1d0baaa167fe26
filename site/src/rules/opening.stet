// Starting a tray or opening a file, which mustn't cost her any work until she agrees.
import ./example { is_made_up }
import ./fragment { Fragment }
import ./points_file { Listed }
import ./tray { SavedTray, Tray }

// `name` is the file's.
pub type Opening =
  | empty
  | example
  | saved(name: Text, saved: SavedTray)
  | points(name: Text, listed: List<Listed>)

// Does it, unless that would cost a fragment of hers that isn't in `agreed`. Then it returns all of
// those that are at stake, to ask about.
pub fn Opening.carry_out(
  self,
  edit tray: Tray,
  example: Tray,
  agreed: [Fragment],
) -> List<Fragment>? {
  // Each fragment of hers is still there, just as it was, unless she has agreed to lose it.
  claim every fragment in old tray.fragments {
    tray.fragments.has(fragment) or agreed.has(fragment) or is_made_up(fragment, example)
  }

  // A question or a refusal changes nothing at all.
  claim if fails or result is not none { identical(tray, old tray) }

  // She's only asked about her own fragments, and only if there's one that she hasn't agreed to.
  claim if succeeds and result is some(asked) {
    asked.all(fragment => tray.fragments.has(fragment) and not is_made_up(fragment, example))
      and asked.any(fragment => not agreed.has(fragment))
  }

  opened = @applied_to(tray, example)
  at_stake = tray.fragments.filter(fragment => {
    not (self is :points(_, _) and opened.fragments.has(fragment))
      and not is_made_up(fragment, example)
  })

  if at_stake.any(fragment => not agreed.has(fragment)) { return at_stake }
  tray = opened
  none
}

fn Opening.applied_to(self, tray: Tray, example: Tray) -> Tray {
  match self {
    :empty => Tray().with_error(tray.error)
    :example => example
    :saved(_, saved) => saved.open()
    :points(_, listed) => {
      var merged = copy tray
      points_file.merge(edit merged, listed)
      merged
    }
  }
}
