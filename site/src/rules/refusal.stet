// How much a tray and a fragment can hold, and why a change to one may be refused.

pub const most_fragments = 500
pub const most_marks = 1000
pub const most_points = 200

pub type Refusal =
  | tray_is_full
  | too_many_points
  | label_is_taken(Text)
  | too_many_marks
  | mark_needs_fragments
  | same_and_different(Text, Text)

pub Refusal is Shown {
  fn text(self) -> LogLine {
    match self {
      :tray_is_full => "A tray holds {most_fragments} fragments at most."
      :too_many_points => "A fragment can have {most_points} points at most."
      :label_is_taken(label) => "Another fragment is already labeled {label}."
      :too_many_marks => "A tray holds {most_marks} marks at most."
      :mark_needs_fragments =>
        "A mark has to name two or more fragments, once each, and all of them in the tray."
      :same_and_different(one, other) =>
        "That would mark {one} and {other} as both the same vessel and different vessels."
    }
  }
}
