import ../helpers { lettered, marked }
import ./census { Census }
import ./tray { Tray }

fn vessels(tray: Tray) -> List<Text> {
  Census.of(tray).groups
    .map(
      group => group.pieces.map(piece => Text(tray.find(piece.id)?.label else "")).sorted().join("")
    )
    .sorted()
}

test "fragments that are marked the same stay together, even if that takes another vessel" {
  expect vessels(lettered("ABGH")).size == 2
  expect vessels(marked(lettered("ABGH"), [(:same, "AB")])) == ["AB", "G", "H"]
  expect vessels(marked(lettered("ABGH"), [(:same, "AB"), (:same, "GH")])) == ["AB", "G", "H"]
}

test "what's marked about an undetermined fragment holds for those that are chained to it" {
  tray = lettered("ABCUVW")
  expect vessels(marked(tray, [(:same, "AU"), (:same, "UB"), (:different, "UC")]))
    == ["AB", "C", "W"]
  expect vessels(marked(tray, [(:same, "AU"), (:same, "VBC"), (:different, "UV")]))
    == ["A", "BC", "W"]

  // This first mark is set aside, so U is chained to nothing.
  expect vessels(marked(tray, [(:same, "AUW"), (:different, "UC")])) == ["ABC", "W"]
}
