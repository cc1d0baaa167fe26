import ./tray { Tray }
import ./typed_points { read_spot }

// Every character of Unicode's first two planes, which have all of its numerals and symbols.
fn characters() -> List<Char> {
  List.filled_by(0x20000, code => Char.of(u32(code))).filter_map(c => c)
}

test "only a digit of full or half width is read as one, in a name or in a coordinate" {
  set_time_limit(120s)
  digits = "0123456789０１２３４５６７８９"
  in_names = characters().filter(c => name_key("{c}").bytes.any(byte => byte.is_digit()))
  expect in_names.map(c => "{c}").join("") == digits
  in_numbers = characters().filter(c => (read_spot("1{c}1", "0", 1).x catch _ { 0.0 }) > 100.0)
  expect in_numbers.map(c => "{c}").join("") == digits
}

test "names that differ only in width or case are the same, and marked ones aren't" {
  for (one, other) in [
    ("ｶﾞｷ", "ガキ"),
    ("須恵器Ⅱ", "須恵器ii"),
    ("No.\u{a0}1", "ＮＯ．\u{3000}１"),
  ] {
    expect name_key(one) == name_key(other)
  }

  for (one, other) in [("Ⓐ", "A"), ("㋐", "ア"), ("㊤", "上"), ("Aª", "Aa")] {
    expect name_key(one) != name_key(other)
  }
}

fn label_after(labels: [Name]) -> Text {
  var tray = Tray()
  for label in labels { _ = tray.add(label, "Haji") }
  tray.next_label()
}

test "a new label counts on from the last one, and skips any that are taken" {
  expect label_after([]) == "No. 1"
  expect label_after(["SK12-09"]) == "SK12-10"
  expect label_after(["A08", "A07"]) == "A09"
  expect label_after(["甕"]) == "甕2"
}

test "a label that's typed in full width counts on, in the width of its last digit" {
  expect label_after(["ＳＫ１２－０７"]) == "ＳＫ１２－０８"
  expect label_after(["土坑３－９"]) == "土坑３－１０"
  expect label_after(["P1２"]) == "P１３" and label_after(["P１2"]) == "P13"
  expect label_after(["sk12-08", "ＳＫ１２－０７"]) == "ＳＫ１２－０９"
  expect label_after(["P①"]) == "P①2" and label_after(["P①９"]) == "P①１０"
}

type Places = Int where 1 <= it <= 20

// Each digit is in full width if its place, counting from the right, is one of these.
fn written(number: Int, places: Places, wide: [Places]) -> Text {
  digits = number.zero_pad(places).char_list()
  var text = ""
  for at, digit in digits {
    is_wide = wide.any(place => place == digits.size - at)
    text.push_char(
      if is_wide {
        "０１２３４５６７８９".char_list()[digit.to_digit(10) else 0]
      } else {
        digit
      }
    )
  }

  text
}

test "any closing number goes up by one, and keeps its zeros and its last digit's width" (
  drawn: u32,
  places: Places,
  wide: List<Places>,
) {
  number = each(Int(drawn), Int(drawn) * 1000 + 999)
  stem = each(Text(""), Text("SK12-"), Text("土坑３－"), Text("①"), "x".repeat(55))
  all_wide = if wide.any(place => place == 1) {
    List.filled_by(20, at => Places(at + 1))
  } else {
    []
  }

  expect label_after([stem + written(number, places, wide)])
    == stem + written(number + 1, places, all_wide)
}

test "a label is only cut short if its next number wouldn't fit" {
  expect label_after(["甕".repeat(39) + "８"]) == "甕".repeat(39) + "９"
  expect label_after(["甕".repeat(39) + "９"]) == "甕".repeat(38) + "１０"
  expect label_after(["甕".repeat(40)]) == "甕".repeat(39) + "2"
  expect label_after(["9".repeat(120)]) == "0".repeat(120)
  expect label_after(["1".repeat(117) + "１"]) == "１".repeat(39) + "２"
}

test "any label has a next one" (label: Name) { expect label_after([label]) != label }
