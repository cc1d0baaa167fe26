// A tray as JSON, in the browser or in a file. This is a part of tray.stet, since opening one has
// to build a Tray from its private fields.
part of tray

import json { Json }
import ./names { numbered }

// A tray as it's written down. It may have been edited by hand, so two of its labels may clash,
// and its marks may say anything. A tray with no marks is written as it was before there were any.
pub type SavedTray {
  error: Tolerance = 0.5,
  pub readonly fragments: List<Fragment> = [],
  marks: List<Mark>? = none,
  next_id: Int = 1,
} where fragments.size <= most_fragments
  claim every fragment in @fragments { fragment.id < @next_id }
  claim every later in 0..@fragments.size {
    every earlier in 0..later { @fragments[earlier].id != @fragments[later].id }
  }

pub SavedTray is Json

// Every field has a default, so a file that doesn't list the fragments would pass for an empty
// tray. The page always lists them, even if there are none.
pub fn SavedTray.from_file(text: Str) -> SavedTray? {
  file = json.parse(text) catch _ { return none }
  if not file.at("fragments").has_value() { return none }
  json.decode_strict<SavedTray>(text) catch _ { return none }
}

pub Tray is StandIn {
  fn stand_in(self) -> SavedTray {
    SavedTray {
      error: @error,
      fragments: @fragments,
      marks: if @marks.is_empty() { none } else { @marks },
      next_id: @next_id,
    }
  }

  fn from_stand_in(take saved: SavedTray) -> Tray? {
    saved.open() catch _ { return none }
  }
}

pub Tray is Json

// Refusing a tray for its labels would lose the work in it, so a label that's taken gets a number.
pub fn SavedTray.open(self) -> Tray {
  claim succeeds == could_be_made(@marks else [], @fragments)
  claim if succeeds {
    result.error == @error
      and result.fragments.size == @fragments.size
      and result.marks == (@marks else [])
  }

  claim if succeeds {
    every at, fragment in @fragments {
      result.fragments[at] == Fragment { ..fragment, label: result.fragments[at].label }
    }
  }

  claim if succeeds and labels_differ(@fragments) { result.fragments == @fragments }

  written = Set.of(@fragments.map(fragment => name_key(fragment.label)))
  var fragments = List<Fragment>(), taken = Set<Text>()
  for done, fragment in @fragments {
    invariant every other in fragments { taken.has(name_key(other.label)) }
    invariant every key in taken {
      any other in fragments { name_key(other.label) == key }
    }

    invariant if labels_differ(@fragments) { fragments == @fragments[..done] }

    var label = copy fragment.label, number = 1
    while taken.has(name_key(label)) or (number > 1 and written.has(name_key(label))) {
      invariant if not taken.has(name_key(fragment.label)) {
        number == 1 and label == fragment.label
      }

      number += 1
      label = numbered(fragment.label, number)
    }

    _ = taken.add(name_key(label))
    fragments.push(Fragment { ..fragment, label })
  }

  made = @marks else []
  check_marks(made, fragments)
  Tray { error: @error, fragments, marks: made, next_id: @next_id }
}
