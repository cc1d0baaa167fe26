// Everything that's saved: the fragments, and the error that they were measured with.
import json { Json }
import ./fragment { Fragment, Name, Spot, in_usual_width, most_points, name_key }
import ./measuring { Tolerance }

pub const most_fragments = 500

pub type Tray {
  pub error: Tolerance = 0.5,
  pub readonly fragments: List<Fragment> = [],
  next_id: Int = 1,
} where fragments.size <= most_fragments
  claim every fragment in @fragments { fragment.id < @next_id }
  claim every later in 0..@fragments.size {
    every earlier in 0..later { @fragments[earlier].id != @fragments[later].id }
  }
  claim labels_differ(@fragments)

// No two fragments have one label, whatever its case or width.
pub spec fn labels_differ(fragments: [Fragment]) -> Bool {
  every later in 0..fragments.size {
    every earlier in 0..later {
      name_key(fragments[earlier].label) != name_key(fragments[later].label)
    }
  }
}

pub type Refusal = tray_is_full | too_many_points | label_is_taken(Text)

pub Refusal is Shown {
  fn text(self) -> LogLine {
    match self {
      :tray_is_full => "A tray holds {most_fragments} fragments at most."
      :too_many_points => "A fragment can have {most_points} points at most."
      :label_is_taken(label) => "Another fragment is already labeled {label}."
    }
  }
}

pub fn Tray.new() -> Tray { Tray {} }

pub fn Tray.with_error(self, error: Tolerance) -> Tray { Tray { ..self, error } }

pub fn Tray.find(self, id: Int) -> read Fragment? {
  @fragments.first_where(fragment => fragment.id == id)
}

pub fn Tray.labeled(self, label: Str) -> read Fragment? {
  key = name_key(label)
  @fragments.first_where(fragment => name_key(fragment.label) == key)
}

// Returns the new fragment's id.
pub fn Tray.add(edit self, label: Name, ware: Name, spots: [Spot] = []) -> Int {
  spec is_taken = any other in old @fragments { name_key(other.label) == name_key(label) }
  spec has_room = (old @fragments).size < most_fragments and spots.size <= most_points
  claim succeeds == (has_room and not is_taken)
  claim if fails {
    identical(self, old self)
  } else {
    @error == old @error
      and @fragments == old @fragments + [Fragment { id: result, label, ware, spots }]
  }

  if @fragments.size == most_fragments { fail Refusal.tray_is_full }
  if spots.size > most_points { fail Refusal.too_many_points }
  if @labeled(label) is not none { fail Refusal.label_is_taken(label) }
  id = @unused_id()
  @next_id = max(@next_id, id + 1)
  @fragments.push(Fragment { id, label, ware, spots })
  id
}

// A file that's edited by hand can have used up the ids. A full tray still leaves a small one free.
fn Tray.unused_id(self) -> Int {
  claim result < Int.max_value()
  claim every fragment in @fragments { fragment.id != result }

  if @next_id < Int.max_value() { return @next_id }
  for id in 0..=most_fragments {
    if @fragments.all(fragment => fragment.id != id) { return id }
  }

  panic("there are more ids than fragments")
}

// Puts a fragment in place of the one that has its id, if that's still here.
pub fn Tray.update(edit self, fragment: Fragment) {
  claim @error == old @error and @fragments.size == (old @fragments).size
  claim every at, other in old @fragments {
    @fragments[at] == if succeeds and other.id == fragment.id { fragment } else { other }
  }

  // It's refused only for a label that another fragment has.
  claim succeeds or any other in old @fragments {
    other.id != fragment.id and name_key(other.label) == name_key(fragment.label)
  }

  // Only a change of label can be refused, so a fragment's points can always be worked on.
  claim every other in old @fragments {
    if other.id == fragment.id and name_key(other.label) == name_key(fragment.label) { succeeds }
  }

  at = @fragments.find_where(other => other.id == fragment.id) else return
  if @labeled(fragment.label) is some(other) and other.id != fragment.id {
    fail Refusal.label_is_taken(other.label)
  }

  @fragments[at] = fragment
}

pub fn Tray.remove(edit self, id: Int) {
  claim @error == old @error
    and @fragments == (old @fragments).filter(fragment => fragment.id != id)

  _ = @fragments.remove(@fragments.find_where(fragment => fragment.id == id) else return)
}

// The label that follows the last one, as SK12-08 follows SK12-07.
pub fn Tray.next_label(self) -> Name {
  claim every fragment in @fragments { name_key(fragment.label) != name_key(result) }

  var label = counted_on(@fragments.last()?.label else "No. 0")
  while @labeled(label) is not none { label = counted_on(label) }
  label
}

// The most bytes that a Name can have.
const longest_name = 120

// A label with no closing number is taken for the first. One that outgrows a name gives up the end
// of its stem.
fn counted_on(label: Str) -> Name {
  chars = label.char_list()
  stem = label.first_chars((chars.find_last_where(char => not is_digit(char)) else -1) + 1)
  digits = in_usual_width(label[stem.size..])
  var number = if digits.is_empty() { "2" } else { plus_one(digits) }
  if chars.last() is some('０'..='９') { number = in_full_width(number) }
  kept = number.last_bytes(longest_name)
  "{stem.first_bytes(longest_name - kept.size)}{kept}"
}

fn is_digit(char: Char) -> Bool { char is '0'..='9' | '０'..='９' }

// This works on the text, which keeps its leading zeros and may be too long for an Int.
fn plus_one(digits: Str) -> Text {
  at = digits.bytes.find_last_where(digit => digit != '9') else return "1" + "0".repeat(digits.size)
  "{digits[..at]}{Char(digits[at] + 1)}{"0".repeat(digits.size - at - 1)}"
}

fn in_full_width(digits: Str) -> Text {
  digits.bytes.map(digit => "０１２３４５６７８９".char_list()[digit - '0'].text()).join("")
}

// A tray as it's written down. It may have been edited by hand, so two of its labels may clash.
pub type SavedTray {
  error: Tolerance = 0.5,
  pub readonly fragments: List<Fragment> = [],
  next_id: Int = 1,
} where fragments.size <= most_fragments
  claim every fragment in @fragments { fragment.id < @next_id }
  claim every later in 0..@fragments.size {
    every earlier in 0..later { @fragments[earlier].id != @fragments[later].id }
  }

pub SavedTray is Json

pub Tray is StandIn {
  fn stand_in(self) -> SavedTray {
    SavedTray { error: @error, fragments: @fragments, next_id: @next_id }
  }

  fn from_stand_in(take saved: SavedTray) -> Tray? { saved.open() }
}

pub Tray is Json

// Refusing a tray for its labels would lose the work in it, so a label that's taken gets a number.
pub fn SavedTray.open(self) -> Tray {
  claim result.error == @error and result.fragments.size == @fragments.size
  claim every at, fragment in @fragments {
    result.fragments[at] == Fragment { ..fragment, label: result.fragments[at].label }
  }

  claim if labels_differ(@fragments) { result.fragments == @fragments }

  written = Set.of(@fragments.map(fragment => name_key(fragment.label)))
  var fragments = List<Fragment>(), taken = Set<Text>()
  for done, fragment in @fragments {
    invariant every other in fragments { taken.has(name_key(other.label)) }
    invariant every key in taken {
      any other in fragments { name_key(other.label) == key }
    }

    invariant if labels_differ(@fragments) { fragments == @fragments[..done] }

    var label = copy fragment.label, number = 1
    while taken.has(name_key(label)) or (number > 1 and written.has(name_key(label))) {
      invariant if not taken.has(name_key(fragment.label)) {
        number == 1 and label == fragment.label
      }

      number += 1
      label = "{fragment.label.first_bytes(100)} ({number})"
    }

    _ = taken.add(name_key(label))
    fragments.push(Fragment { ..fragment, label })
  }

  Tray { error: @error, fragments, next_id: @next_id }
}
