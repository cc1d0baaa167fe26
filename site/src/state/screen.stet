// Which of the page's tabs is showing.
import ./desk

pub table Screen | label: Str {
  measure        | "Measure"
  vessels        | "Vessels"
  register       | "Register"
}

pub var shown = Screen.measure

pub fn show(screen: Screen) { @shown = screen }

pub fn open_fragment(id: Int) {
  desk.choose(id)
  @shown = :measure
}
