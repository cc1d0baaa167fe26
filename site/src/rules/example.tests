test "a fragment is the example's for as long as it has over half of that one's points" {
  example = example_tray()
  spots = example.fragments[0].spots
  expect spots.size == 8
  (kept, expected) = each((8, true), (5, true), (4, false), (0, false))
  fragment = Fragment { id: 1, label: "SK12-01", ware: "Haji", spots: spots[..kept] }
  expect is_made_up(fragment, example) == expected
}
