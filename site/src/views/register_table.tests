import csv
import random
import test_tabs { BrowserTab, css, role, wait }
import ../helpers {
  bowl, four_marked, lettered, marked, open_mixed_tray, open_on, open_spelled_tray, open_tray,
  points_of, spots,
}
import ../rules/names { Name }

with test_tabs

fn open_register() -> BrowserTab {
  tab = open_tray([("=A1", "土師器", bowl), ("A2", "Sue", []), ("A3", "Sue, gray", bowl)])
  tab.click("Register")
  tab
}

test "the register has each fragment's figures, and opens it" {
  tab = open_register()
  rows = tab.texts(css("tbody tr"))
  expect rows[0] == "=A1 土師器 Measured 91.9 110.0 100.0 64.4 20.5 1"
  expect rows[1] == "A2 Sue Undetermined: too few points"
  expect rows[2] == "A3 Sue, gray Measured 91.9 110.0 100.0 64.4 20.5 2"
  tab.click("A3")
  expect tab.value("Label") == "A3"
}

test "the register says why a fragment is undetermined" {
  tab = open_tray([
    ("A", "Haji", spots([(0.0, 0.0), (1.0, 1.0), (2.0, 0.0)])),
    ("B", "Haji", spots([(3.9, 2.2), (13.4, 2.6), (9.8, 3.2), (4.7, 0.3)])),
    ("C", "Haji", spots([(50.0, 0.0), (0.0, 70.0), (-50.0, 0.0), (0.0, -70.0)])),
  ])

  tab.type("Measuring error", "1")
  tab.click("Register")
  expect column(tab, 3)
    == ["Undetermined: too short", "Undetermined: too bunched", "Undetermined: no circle fits"]
}

// H3 is entered fourth, but its vessel is the first.
test "the register's vessel numbers are the ones on the Vessels screen" {
  tab = open_mixed_tray()
  tab.click("Register")
  expect tab.texts(css("tbody td:nth-child(1)")) == ["H1", "S1", "H2", "H3", "S2", "Y1"]
  expect tab.texts(css("tbody td:nth-child(9)")) == ["2", "3", "2", "1", "4", ""]
  tab.click("Vessels 4")
  expect tab.texts(css(".vessel strong, .vessel button"))
    == ["Vessel 1", "H3", "Vessel 2", "H1", "H2", "Vessel 3", "S1", "Vessel 4", "S2"]
}

test "the download has the same figures, and no formula that a spreadsheet would run" {
  tab = open_register()
  tab.click("Download as CSV")
  file = tab.downloads()[0]
  expect file.body.starts_with("\u{feff}")
  expect csv.rows(file.text(), ',').map(row => row.join("|")) == [
    "label|ware|finding|error_mm|narrowest_mm|widest_mm|recorded_mm|rim_length_mm|share_percent|vessel|marks",
    "'=A1|土師器|Measured|0.50|91.9|110.0|100.0|64.4|20.5|1|",
    "A2|Sue|Undetermined: too few points|0.50|||||||",
    "A3|Sue, gray|Measured|0.50|91.9|110.0|100.0|64.4|20.5|2|",
  ]
}

fn expect_marks(tab: BrowserTab, expected: [Str]) {
  tab.click("Register")
  expect tab.texts(css("tbody td:last-child")) == expected.map(cell => Text(cell))
  tab.click("Download as CSV")
  file = tab.downloads().last() else panic("it was downloaded")
  expect csv.rows(file.text(), ',')[1..].map(row => row[10]) == expected.map(cell => Text(cell))
}

test "the last column has each fragment's marks, on the screen and in the download" {
  expect_marks(open_on(four_marked()), [
    "different 1; same 4",
    "different 3; same 4",
    "different 1; different 2",
    "different 2; different 3",
  ])
}

test "the register says which marks are set aside, and has an undetermined fragment's too" {
  tab = open_on(marked(lettered("ABCDEU"), [(:same, "ABC"), (:same, "CDE"), (:different, "UA")]))
  aside = "same 2 (set aside)"
  expect_marks(tab, [
    "same 1; different 3",
    "same 1",
    "same 1; same 2 (set aside)",
    aside,
    aside,
    "different 3",
  ])
  tab.click("Vessels 2")
  tab.click("Remove mark 1")
  expect_marks(tab, ["different 2", "", "same 1", "same 1", "same 1", "different 2"])
}

// A mark that was broken would have a box of two lines, and no line is over 24 pixels high.
fn expect_no_broken_mark(tab: BrowserTab) {
  expect tab.bounding_boxes(css(".marks > span")).all(box => box.height <= 24.0)
  expect not tab.overflows_horizontally(css("html"))
}

test "a line of marks breaks only after a semicolon, on a wide screen and on a phone" {
  tab = open_on(marked(lettered("PRW"), [(:same, "PW"), (:different, "PR")]))
  tab.resize(each(1280, 1100, 375, 320), 800)
  expect_marks(tab, ["same 1 (set aside); different 2", "different 2", "same 1 (set aside)"])
  expect tab.texts(css("tbody tr:first-child .marks > span"))
    == ["same 1 (set aside);", "different 2"]
  expect_no_broken_mark(tab)
}

test "marks that are too many for one line still wrap" {
  tab = open_on(marked(lettered("PRW"), [(:different, "PR"); 12]))
  tab.resize(each(1280, 375), 800)
  tab.click("Register")
  boxes = tab.bounding_boxes(css("tbody tr:first-child .marks > span"))
  expect boxes.size == 12 and boxes[11].y > boxes[0].y
  expect_no_broken_mark(tab)
}

fn open_filter(wares: [(Name, Name)]) -> BrowserTab {
  tab = open_tray(wares.map(((label, ware)) => (label, ware, points_of('P'))))
  tab.click("Register")
  tab.click("Filter by Ware")
  tab
}

fn choices(tab: BrowserTab) -> List<Text> { tab.texts(css("label:has([type=checkbox])")) }

fn column(tab: BrowserTab, number: Int) -> List<Text> {
  tab.texts(css("tbody td:nth-child({number})"))
}

test "the filter offers a ware once, and its rows and the download keep their own spellings" {
  tab = open_filter([("A", "Haji"), ("B", "haji"), ("S", "Sue"), ("D", "Ｈａｊｉ")])
  expect choices(tab) == ["Haji 3", "Sue 1"]
  tab.click(role(:checkbox, "Haji"))
  expect column(tab, 1) == ["A", "B", "D"] and column(tab, 2) == ["Haji", "haji", "Ｈａｊｉ"]
  tab.press("escape")
  tab.click("Download as CSV")
  expect tab.downloads()[0].text().lines()[1..] == [
    "A,Haji,Measured,0.50,95.0,106.6,100.4,78.9,25.0,1,",
    "B,haji,Measured,0.50,95.0,106.6,100.4,78.9,25.0,1,",
    "S,Sue,Measured,0.50,95.0,106.6,100.4,78.9,25.0,2,",
    "D,Ｈａｊｉ,Measured,0.50,95.0,106.6,100.4,78.9,25.0,1,",
  ]
}

// Each list is one ware's spellings, and the lists are in alphabetical order.
const spellings: List<List<Name>> = [
  ["Haji", "haji", "Ｈａｊｉ"],
  ["Sue 1", "SUE １"],
  ["Sue ①"],
  ["Sue, Ⅱ", "sue, ii"],
  ["スエ", "ｽｴ"],
]

test "each ware is offered as it's first spelled, and its choice and a search find all its rows" {
  set_time_limit(120s)
  var chance = random.new(each(0..4))
  drawn = List.filled_by(10, at => {
    names = spellings[chance.below(spellings.size)]
    (Name("F{at}"), names[chance.below(names.size)])
  })

  wares =
    spellings.map(names => drawn.filter(row => names.has(row.1))).filter(rows => rows.size > 0)
  tab = open_filter(drawn)
  expect choices(tab) == wares.map(rows => "{rows[0].1} {rows.size}")
  for rows in wares {
    box = role(:checkbox, rows[0].1)
    tab.click(box)
    expect column(tab, 1) == rows.map(row => Text(row.0))
    expect column(tab, 2) == rows.map(row => Text(row.1))
    tab.click(box)
  }

  tab.press("escape")
  for (label, ware) in drawn {
    tab.type("Search", ware)
    wait(1s)
    expect column(tab, 1).has(label)
  }
}

test "one ware's spellings sort alike" {
  tab = open_spelled_tray()
  tab.click("Register")
  tab.click(css("th button", showing: "Ware"))
  expect column(tab, 1) == ["D", "B", "C", "E", "A"]
}
