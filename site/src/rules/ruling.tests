import ../helpers { id_of, lettered, marked }
import ./census { Census }
import ./fragment { Fragment }
import ./tray { Tray }

fn reasons(tray: Tray) -> List<Text> {
  Census.of(tray).verdicts.map(verdict => Text(verdict.objection?.name else ""))
}

test "a mark is set aside for what it chains with the earlier ones, until those go" {
  var tray = marked(lettered("ABCDE"), [(:same, "ABC"), (:same, "CDE")])
  expect reasons(tray) == ["", "over_a_full_circle"]
  tray.remove_mark(0, copy tray.marks[0])
  expect reasons(tray) == [""]
}

test "the reason is the first that applies, and follows each edit" {
  var tray = marked(lettered("AW"), [(:same, "AW")])
  expect reasons(tray) == ["no_shared_diameter"] and reasons(tray.with_error(1.0)) == [""]
  tray.update(Fragment { ..tray.fragments[1], ware: "Sue" })
  expect reasons(tray) == ["two_wares"] and reasons(tray.with_error(1.0)) == ["two_wares"]
  expect reasons(marked(lettered("GHW"), [(:same, "GHW")])) == ["no_shared_diameter"]
}

test "a mark that's set aside chains nothing for the later ones" {
  tray = marked(lettered("ABCW"), [(:same, "ABW"), (:same, "AC"), (:same, "CW")])
  expect reasons(tray) == ["no_shared_diameter", "", "no_shared_diameter"]
}

test "an undetermined fragment chains others, but its own ware is no objection" {
  var tray = marked(lettered("AUVW"), [(:same, "AU"), (:same, "VW"), (:same, "UV")])
  tray.update(Fragment { id: id_of(tray, "U"), label: "U", ware: "Sue" })
  expect reasons(tray) == ["", "", "no_shared_diameter"]
}
