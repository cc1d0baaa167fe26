import ../helpers { gathered }

fn piece(id: Int, low: Mm, high: Mm, length: Mm, ware: Str = "haji") -> Piece {
  Piece { id, ware, band: Band { low, high }, length, reading: low }
}

fn ids(pieces: [Piece]) -> List<List<Int>> {
  gathered(pieces).map(group => group.pieces.map(member => member.id))
}

test "no pieces make no groups" { expect gathered([]).is_empty() }

test "pieces whose bands just touch share that one diameter" {
  expect ids([piece(1, 90.0, 100.0, 50.0), piece(2, 100.0, 120.0, 50.0)]) == [[1, 2]]
  expect ids([piece(1, 90.0, 100.0, 50.0), piece(2, 100.1, 120.0, 50.0)]) == [[1], [2]]
}

test "different wares stay apart" {
  expect ids([piece(1, 90.0, 100.0, 50.0), piece(2, 90.0, 100.0, 50.0, ware: "sue")]) == [[1], [2]]
}

test "a wide band doesn't chain together two that have nothing in common" {
  wide = piece(1, 90.0, 200.0, 20.0)
  expect ids([wide, piece(2, 90.0, 100.0, 50.0), piece(3, 180.0, 200.0, 50.0)]) == [[1, 2], [3]]
}

test "a group can fill its circle, and no more" {
  expect ids([piece(1, 90.0, 100.0, 200.0), piece(2, 90.0, 130.0, 114.1)]) == [[1, 2]]
  expect ids([piece(1, 90.0, 100.0, 200.0), piece(2, 90.0, 130.0, 114.2)]) == [[1], [2]]
}

test "a crowded rim is wider than its pieces' readings" {
  group = gathered([piece(1, 80.0, 110.0, 200.0), piece(2, 80.0, 130.0, 114.1)])[0]
  expect group.possible() == Band { low: 100.0, high: 110.0 }
  expect group.diameter() == 100.0 and group.share() == 100.0
}

test "a longer piece counts for more in its group's diameter" {
  long = Piece { ..piece(1, 90.0, 130.0, 90.0), reading: 100.0 }
  short = Piece { ..piece(2, 90.0, 130.0, 30.0), reading: 120.0 }
  group = gathered([long, short])[0]
  expect group.diameter() == 105.0 and group.share() == 36.3
}

fn diameter_of(low: Mm, reading: Mm, high: Mm) -> Mm {
  Group.of([Piece { ..piece(1, low, high, 1.0), reading }]).diameter()
}

test "a diameter is rounded to the nearest whole millimeter, and a half goes up" {
  expect diameter_of(90.0, 100.4, 110.0) == 100.0 and diameter_of(90.0, 100.5, 110.0) == 101.0
  expect diameter_of(100.0, 100.4, 100.4) == 100.0 and diameter_of(1990.0, 1999.5, 2000.0) == 2000.0
}

test "a diameter is rounded the other way if the nearer one is outside a band" {
  expect diameter_of(100.1, 100.1, 110.0) == 101.0 and diameter_of(90.0, 100.9, 100.9) == 100.0
  expect diameter_of(0.4, 0.4, 2.0) == 1.0
}

test "a diameter keeps its tenths if no whole one is both allowed and wide enough" {
  expect diameter_of(100.1, 100.6, 100.9) == 100.6
  expect Group.of([piece(1, 90.0, 100.9, 200.0), piece(2, 90.0, 130.0, 115.0)]).diameter() == 100.3
}

test "there's no objection to pieces that just touch, or that just fill their widest circle" {
  first = piece(1, 90.0, 100.0, 200.0)
  expect objection_to([first, piece(2, 100.0, 130.0, 114.1)]) is none and objection_to([]) is none
  expect objection_to([first, piece(2, 100.1, 130.0, 114.1)]) == :no_shared_diameter
  expect objection_to([first, piece(2, 90.0, 130.0, 114.2)]) == :over_a_full_circle
}
