import ../helpers { bowl }
import ./typed_points { read_spot }

fn with_own_arc() -> Fragment {
  var fragment = Fragment { id: 1, label: "A", ware: "Haji", spots: bowl }
  fragment.move(:handle(:middle), Point { y: 9.6 })
  fragment
}

test "each handle moves by itself, and leaves the points alone" {
  var fragment = with_own_arc()
  fragment.move(:handle(:start), Point { x: -31.0, y: 1.0 })
  fragment.move(:handle(:end), Point { x: 32.0, y: 2.0 })
  expect fragment.spots == bowl
  expect fragment.handles == Handles {
    start: Spot { x: -31.0, y: 1.0 },
    middle: Spot { x: 0.0, y: 9.6 },
    end: Spot { x: 32.0, y: 2.0 },
  }
}

test "a move that goes off the sheet, or puts one handle on another, is ignored" {
  var fragment = with_own_arc()
  fragment.move(each(Grip.point(0), Grip.handle(:start)), Point { x: 1000.01 })
  fragment.move(:handle(:middle), Point { x: 29.9 })
  expect fragment == with_own_arc()
}

test "an arc is forgotten once there are under three points" {
  var fragment = with_own_arc()
  fragment.add_points([Spot { x: 14.0, y: 8.0 }])
  fragment.remove_point(0)
  expect fragment.handles == with_own_arc().handles
  fragment.remove_point(0)
  expect fragment.handles is none
}

// Every character of Unicode's first two planes, which have all of its numerals and symbols.
fn characters() -> List<Char> {
  List.filled_by(0x20000, code => Char.of(u32(code))).filter_map(c => c)
}

test "only a digit of full or half width is read as one, in a name or in a coordinate" {
  set_time_limit(120s)
  digits = "0123456789０１２３４５６７８９"
  in_names = characters().filter(c => name_key("{c}").bytes.any(byte => byte.is_digit()))
  expect in_names.map(c => "{c}").join("") == digits
  in_numbers = characters().filter(c => (read_spot("1{c}1", "0", 1).x catch _ { 0.0 }) > 100.0)
  expect in_numbers.map(c => "{c}").join("") == digits
}

test "names that differ only in width or case are the same, and marked ones aren't" {
  for (one, other) in [
    ("ｶﾞｷ", "ガキ"),
    ("須恵器Ⅱ", "須恵器ii"),
    ("No.\u{a0}1", "ＮＯ．\u{3000}１"),
  ] {
    expect name_key(one) == name_key(other)
  }

  for (one, other) in [("Ⓐ", "A"), ("㋐", "ア"), ("㊤", "上"), ("Aª", "Aa")] {
    expect name_key(one) != name_key(other)
  }
}
