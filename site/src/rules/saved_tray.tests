import json
import ../helpers { lettered, marked }

test "a saved tray reads back, unless two of its fragments have one id" {
  var tray = Tray()
  _ = tray.add("A", "Haji", spots: [Spot { x: 1.25, y: -3.0 }])
  _ = tray.add("B", "Sue")
  saved = json.encode(tray)
  expect json.try_decode<Tray>(saved) == tray
  expect json.try_decode<Tray>(saved.replace(`"id":2`, `"id":1`)) is none
}

fn saved_with(labels: [Text]) -> Text {
  fragments = List.filled_by(
    labels.size,
    at => `{"id":` + "{at}" + `,"label":` + json.encode(labels[at]) + `,"ware":"Sue"}`,
  )

  `{"fragments":[` + fragments.join(",") + `],"next_id":500}`
}

fn labels_read(labels: [Text]) -> List<Text> {
  json.decode<Tray>(saved_with(labels)).fragments.map(fragment => Text(fragment.label))
}

test "a saved label that's taken gets a number that no other fragment has" {
  expect labels_read(["A", "a", "Ａ", "B"]) == ["A", "a (2)", "Ａ (3)", "B"]
  expect labels_read(["A", "a", "A (2)"]) == ["A", "a (3)", "A (2)"]
  expect labels_read(["1", "①"]) == ["1", "①"]
  long = "甕".repeat(40)
  expect labels_read([long, long]) == [long, "甕".repeat(33) + " (2)"]
}

test "any saved label can be there twice" (label: Name) {
  read = labels_read([label, label, label])
  expect read[0] == label and Set.of(read.map(text => name_key(text))).size == 3
}

test "a tray is saved as it always has been" {
  text = `{"error":0.25,"fragments":[{"id":4,"label":"A","ware":"Sue","spots":[{"x":1.25,"y":-3.00}]}],"next_id":7}`
  expect json.encode(json.decode<Tray>(text)) == text
}

test "a saved tray can be added to whatever its ids, and still opens" (ids: Set<u8>) {
  var fragments = List<Fragment>()
  for id in ids {
    fragments.push(Fragment { id: Int(id), label: "{id}", ware: "Sue" })
  }

  var tray =
    SavedTray { fragments, next_id: each(256, Int.max_value() - 2, Int.max_value()) }.open()
  for _ in 0..5 { _ = tray.add(tray.next_label(), "Haji") }
  expect Set.of(tray.fragments.map(fragment => fragment.id)).size == ids.size + 5
  expect json.try_decode<Tray>(json.encode(tray)) == tray
}

fn saved_with_marks(written: [Text]) -> Text {
  json.encode(lettered("ABC")).replace(`"next_id"`, `"marks":[` + written.join(",") + `],"next_id"`)
}

const a_with_b = `{"kind":"same","ids":[1,2]}`

test "marks are saved in their order, and read back" {
  tray = marked(lettered("ABC"), [(:different, "BC"), (:same, "AB")])
  text = saved_with_marks([`{"kind":"different","ids":[2,3]}`, a_with_b])
  expect json.encode(tray) == text and json.decode<Tray>(text) == tray
}

test "a saved tray isn't read if it has a mark that couldn't have been made" {
  written = each(
    `{"kind":"same","ids":[]}`,
    `{"kind":"different","ids":[3]}`,
    `{"kind":"same","ids":[3,3]}`,
    `{"kind":"different","ids":[1,3,3]}`,
    `{"kind":"same","ids":[1,2,4]}`,
    `{"kind":"different","ids":[2,1]}`,
    `{"kind":"different","ids":[1,3]},{"kind":"same","ids":[2,3]}`,
    `{"kind":"alike","ids":[1,3]}`,
  )

  expect json.try_decode<Tray>(saved_with_marks([a_with_b, written])) is none
}

test "a tray holds 1,000 marks" {
  almost_full = json.decode<Tray>(saved_with_marks(List.filled(999, Text(a_with_b))))
  full = marked(almost_full, [(:same, "BC")])
  expect json.try_decode<Tray>(json.encode(full)) == full
  expect marked(full, [(:same, "AC")]) fails :too_many_marks
  expect json.try_decode<Tray>(saved_with_marks(List.filled(1001, Text(a_with_b)))) is none
}
