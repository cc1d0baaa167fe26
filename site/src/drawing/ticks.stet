// Where the marks on a scale go: at each multiple of `step` between its two ends.
pub fn multiples(step: Int, from: F64, to: F64) -> List<Int> {
  first = (from / F64(step)).ceil().to_int_clamped(-100_000, 100_000)
  last = (to / F64(step)).floor().to_int_clamped(-100_000, 100_000)
  List.filled_by((last - first + 1).clamp(0, 400), at => (first + at) * step)
}

expect multiples(10, -25.0, 20.0) == [-20, -10, 0, 10, 20]
