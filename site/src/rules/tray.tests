import ../helpers { id_of, lettered, marked }

test "no two fragments can have the same label" {
  var tray = Tray()
  _ = tray.add("SK12-01", "Haji")
  second = tray.add("SK12-02", "Haji")
  expect tray.add("sk12-01", "Sue") fails :label_is_taken(_)
  expect tray.update(Fragment {
    id: second,
    label: "ＳＫ12-01",
    ware: "Sue",
  }) fails :label_is_taken(_)

  tray.update(Fragment { id: second, label: "sk12-02", ware: "Sue" })
  expect tray.fragments.map(it => "{it.label} {it.ware}") == ["SK12-01 Haji", "sk12-02 Sue"]
}

test "a full tray takes no more" {
  var tray = Tray()
  for number in 0..most_fragments { _ = tray.add("{number}", "Haji") }
  expect tray.add("one more", "Haji") fails :tray_is_full
}

test "a mark is refused if two fragments would be both the same and different, by any chain" {
  tray = marked(lettered("ABCU"), [(:same, "AU"), (:same, "UB"), (:different, "UC")])
  expect marked(tray, [(:different, "CAB")]) fails :same_and_different("A", "B")
  expect marked(tray, [(:same, "BC")]) fails :same_and_different("U", "C")
  expect marked(tray, [(:different, "BC"), (:same, "AB"), (:same, "AB")]).marks.size == 6
}

test "a refusal can name any labels" {
  expect "{Refusal.same_and_different("No. 1", "甕２")}".contains(`"No. 1" and "甕２"`)
}

test "a mark needs two fragments" {
  expect marked(lettered("AB"), [(:same, each("", "A", "AA", "ABA"))]) fails :mark_needs_fragments
}

test "removing a fragment takes it out of its marks, and one that's left with under two goes" {
  var tray = marked(lettered("ABCU"), [(:same, "AU"), (:different, "BUC"), (:different, "AC")])
  tray.remove(id_of(tray, "U"))
  expect tray.marks == marked(lettered("ABC"), [(:different, "BC"), (:different, "AC")]).marks
}

test "a mark is only removed if it's still in the place where it was seen" {
  var tray = marked(lettered("ABC"), [(:same, "AB"), (:different, "BC")])
  second = copy tray.marks[1]
  tray.remove_mark(each(0, 2), second)
  expect tray.marks.size == 2
  tray.remove_mark(1, second)
  expect tray == marked(lettered("ABC"), [(:same, "AB")])
}
