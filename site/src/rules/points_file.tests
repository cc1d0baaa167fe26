import ../geometry/point { Point }
import ../helpers { bowl }
import ./example { example_tray }

test "what's written reads back, and merging it again changes nothing" {
  var tray = example_tray(), fresh = Tray()
  _ = tray.add("=007", "土師器, \"red\"")
  _ = tray.add("3-4", "Sue")
  merge(edit fresh, read(write(tray)))
  expect fresh == tray
  merge(edit fresh, read(write(tray)))
  expect fresh == tray
}

test "columns are found by name, and a fragment's rows needn't be together" {
  listed = read("Y_mm;X_mm;note;Ware;Label\n2;1;;Sue;A\n0;0;;Haji;B\n;;;;\n4;3;;sue;a\n")
  expect listed.map(item => item.label) == ["A", "B"]
  expect listed[0].spots == [Spot { x: 1.0, y: 2.0 }, Spot { x: 3.0, y: 4.0 }]
}

test "a bad row is named by its line" {
  top = "label,ware,x_mm,y_mm\nA,Sue,1,2\n"
  expect read("x,y\n1,2") fails Problem.no_headings
  expect read(top + ",Sue,1,2") fails Problem.unnamed(3)
  expect read(top + "A,Haji,1,2") fails Problem.two_wares(3)
  expect read(top + "A,Sue,1,") fails typed_points.Mistake.not_a_pair(3)
}

test "a known label takes the file's ware and points, and keeps its arc if the points are the same" {
  var tray = Tray()
  id = tray.add("A", "Haji", spots: bowl)
  var before = copy tray.fragments[0]
  before.move(:handle(:middle), Point { y: 9.6 })
  tray.update(before)
  expect before.handles is not none

  merge(edit tray, [Listed { label: "ａ", ware: "Sue", spots: bowl }])
  expect tray.fragments == [Fragment { ..before, ware: "Sue" }]
  merge(edit tray, [Listed { label: "a", ware: "Sue", spots: bowl.reversed() }])
  expect tray.fragments == [Fragment { id, label: "A", ware: "Sue", spots: bowl.reversed() }]
}

test "labels that differ by a circled number are different fragments" {
  listed = read("label,ware,x_mm,y_mm\nP12,Sue,1,2\nP1②,Sue,3,4\nSK-①,Sue,5,6\nSK-1,Sue,7,8\n")
  expect listed.map(item => item.label) == ["P12", "P1②", "SK-①", "SK-1"]
}

test "a file from before a fragment was plotted doesn't erase its points" {
  var tray = Tray()
  _ = tray.add("A", "Haji")
  earlier = write(tray)
  tray.update(Fragment { ..tray.fragments[0], spots: bowl })
  merge(edit tray, read(earlier))
  expect tray.fragments[0].spots == bowl
}

type Label = a | b | c
type PointCount = Int where 0 <= it <= 3

// There are few labels and points, so that a file often gives a known label the same points or
// none.
fn tray_with(counts: [(Label, PointCount)], ware: Name) -> Tray {
  var tray = Tray()
  for (label, count) in counts {
    if tray.labeled(label.name) is none { _ = tray.add(label.name, ware, spots: bowl[..count]) }
  }

  tray
}

test "a fragment's points and arc only give way to other points that the file has for it" (
  mine: List<(Label, PointCount)>,
  theirs: List<(Label, PointCount)>,
) {
  var tray = tray_with(mine, "Haji")
  for fragment in copy tray.fragments {
    var bent = copy fragment
    bent.move(:handle(:middle), Point { y: 9.6 })
    tray.update(bent)
  }

  (before, file) = (copy tray, tray_with(theirs, "Sue"))
  merge(edit tray, read(write(file)))
  for at, was in before.fragments {
    expect tray.fragments[at] == match file.labeled(was.label) {
      none => was
      some(given) if given.spots.is_empty() or given.spots == was.spots => Fragment {
        ..was,
        ware: "Sue",
      }
      some(given) => Fragment { ..was, ware: "Sue", spots: given.spots, handles: none }
    }
  }
}
