// Everything that's saved: the fragments, the error that they were measured with, and her marks.
import ./fragment { Fragment, Spot }
import ./marks { Mark, Sorting, all_hold_in, contradiction, could_all_hold }
import ./measuring { Tolerance }
import ./names { Name, counted_on, name_key }
import ./refusal { Refusal, most_fragments, most_marks, most_points }

part saved_tray

pub type Tray {
  pub error: Tolerance = 0.5,
  pub readonly fragments: List<Fragment> = [],
  pub readonly marks: List<Mark> = [],
  next_id: Int = 1,
} where fragments.size <= most_fragments
  claim every fragment in @fragments { fragment.id < @next_id }
  claim every later in 0..@fragments.size {
    every earlier in 0..later { @fragments[earlier].id != @fragments[later].id }
  }
  claim labels_differ(@fragments)
  claim could_be_made(@marks, @fragments)

// No two fragments have one label, whatever its case or width.
pub spec fn labels_differ(fragments: [Fragment]) -> Bool {
  every later in 0..fragments.size {
    every earlier in 0..later {
      name_key(fragments[earlier].label) != name_key(fragments[later].label)
    }
  }
}

// Each mark has two or more of the tray's fragments, and none goes against the others.
pub spec fn could_be_made(made: [Mark], fragments: [Fragment]) -> Bool {
  made.size <= most_marks
    and could_all_hold(made)
    and every mark in made { is_about(mark, fragments) }
}

pub spec fn is_about(mark: Mark, fragments: [Fragment]) -> Bool {
  mark.ids.size >= 2 and mark.ids.all_distinct(id => id) and every id in mark.ids {
    any fragment in fragments { fragment.id == id }
  }
}

pub fn Tray.new() -> Tray {
  proof marks.one_sorting_is_enough([], Map())
  Tray {}
}

pub fn Tray.with_error(self, error: Tolerance) -> Tray { Tray { ..self, error } }

pub fn Tray.find(self, id: Int) -> read Fragment? {
  @fragments.first_where(fragment => fragment.id == id)
}

pub fn Tray.labeled(self, label: Str) -> read Fragment? {
  key = name_key(label)
  @fragments.first_where(fragment => name_key(fragment.label) == key)
}

// Returns the new fragment's id.
pub fn Tray.add(edit self, label: Name, ware: Name, spots: [Spot] = []) -> Int {
  spec is_taken = any other in old @fragments { name_key(other.label) == name_key(label) }
  spec has_room = (old @fragments).size < most_fragments and spots.size <= most_points
  claim succeeds == (has_room and not is_taken)
  claim if fails {
    identical(self, old self)
  } else {
    @error == old @error
      and @marks == old @marks
      and @fragments == old @fragments + [Fragment { id: result, label, ware, spots }]
  }

  if @fragments.size == most_fragments { fail Refusal.tray_is_full }
  if spots.size > most_points { fail Refusal.too_many_points }
  if @labeled(label) is not none { fail Refusal.label_is_taken(label) }
  id = @unused_id()
  @next_id = max(@next_id, id + 1)
  @fragments.push(Fragment { id, label, ware, spots })
  id
}

// A file that's edited by hand can have used up the ids. A full tray still leaves a small one free.
fn Tray.unused_id(self) -> Int {
  claim result < Int.max_value()
  claim every fragment in @fragments { fragment.id != result }

  if @next_id < Int.max_value() { return @next_id }
  for id in 0..=most_fragments {
    if @fragments.all(fragment => fragment.id != id) { return id }
  }

  panic("there are more ids than fragments")
}

// Puts a fragment in place of the one that has its id, if that's still here.
pub fn Tray.update(edit self, fragment: Fragment) {
  claim @error == old @error and @fragments.size == (old @fragments).size
  claim @marks == old @marks
  claim every at, other in old @fragments {
    @fragments[at] == if succeeds and other.id == fragment.id { fragment } else { other }
  }

  // It's refused only for a label that another fragment has.
  claim succeeds or any other in old @fragments {
    other.id != fragment.id and name_key(other.label) == name_key(fragment.label)
  }

  // Only a change of label can be refused, so a fragment's points can always be worked on.
  claim every other in old @fragments {
    if other.id == fragment.id and name_key(other.label) == name_key(fragment.label) { succeeds }
  }

  at = @fragments.find_where(other => other.id == fragment.id) else return
  if @labeled(fragment.label) is some(other) and other.id != fragment.id {
    fail Refusal.label_is_taken(other.label)
  }

  @fragments[at] = fragment
}

pub fn Tray.remove(edit self, id: Int) {
  claim @error == old @error
    and @fragments == (old @fragments).filter(fragment => fragment.id != id)
  claim @marks == without(old @marks, id)

  if @fragments.find_where(fragment => fragment.id == id) is some(at) { _ = @fragments.remove(at) }
  prove every mark in @marks {
    if mark.without(id).ids.size >= 2 { is_about(mark.without(id), @fragments) }
  }

  @marks = without(@marks, id)
}

// A mark that's left with under two fragments says nothing, so it goes.
fn without(made: [Mark], id: Int) -> List<Mark> {
  claim if could_all_hold(made) { could_all_hold(result) }

  kept = made.map(mark => mark.without(id)).filter(mark => mark.ids.size >= 2)
  prove every sorting: Sorting {
    if all_hold_in(made, sorting) { all_hold_in(kept, sorting) }
  }

  kept
}

pub fn Tray.add_mark(edit self, mark: Mark) {
  claim succeeds == could_be_made(old @marks + [mark], old @fragments)
  claim if fails { identical(self, old self) } else { @marks == old @marks + [mark] }
  claim @error == old @error and @fragments == old @fragments

  made = @marks + [mark]
  check_marks(made, @fragments)
  @marks = made
}

// Another tab may have changed the list since it was shown, so the mark has to be in its place.
pub fn Tray.remove_mark(edit self, at: Int, mark: Mark) {
  claim @marks == if (old @marks).get(at) == mark { (old @marks).without(at) } else { old @marks }
  claim @error == old @error and @fragments == old @fragments

  if @marks.get(at) == mark { _ = @marks.remove(at) }
}

fn check_marks(made: [Mark], fragments: [Fragment]) {
  claim succeeds == could_be_made(made, fragments)

  if made.size > most_marks { fail Refusal.too_many_marks }
  labels = Map.of(fragments, fragment => (fragment.id, fragment.label))

  if not made.all(mark => names_two_or_more(mark, labels)) { fail Refusal.mark_needs_fragments }
  if contradiction(made, labels.keys()) is some((one, other)) {
    fail Refusal.same_and_different(labels[one], labels[other])
  }
}

fn names_two_or_more(mark: Mark, labels: Map<Int, Name>) -> Bool {
  claim result
    == (mark.ids.size >= 2
      and mark.ids.all_distinct(id => id)
      and mark.ids.all(id => labels.has(id)))

  var seen = Set<Int>()
  for done, id in mark.ids {
    invariant every other: Int { seen.has(other) == mark.ids[..done].has(other) }

    if not labels.has(id) or not seen.add(id) { return false }
  }

  mark.ids.size >= 2
}

// The label that follows the last one, as SK12-08 follows SK12-07.
pub fn Tray.next_label(self) -> Name {
  claim every fragment in @fragments { name_key(fragment.label) != name_key(result) }

  var label = counted_on(@fragments.last()?.label else "No. 0")
  while @labeled(label) is not none { label = counted_on(label) }
  label
}
