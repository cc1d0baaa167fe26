// What the page's tests share.
import codec
import json
import test_tabs { BrowserTab, css, open_blank_tab }
import ./geometry/point { Point }
import ./geometry/samples { Degrees, Diameter }
import ./rules/fragment { Fragment, Handles, Spot }
import ./rules/grouping { Group, Piece, gather }
import ./rules/marks { Chains, Kind, Mark }
import ./rules/names { Name }
import ./rules/rivals { Rivals }
import ./rules/tray { Tray }

pub fn open_tray(fragments: [(Name, Name, List<Spot>)]) -> BrowserTab {
  var tray = Tray()
  for (label, ware, spots) in fragments { _ = tray.add(label, ware, spots: spots) }
  open_on(tray)
}

pub fn open_on(tray: Tray) -> BrowserTab { load(open_blank_tab(), tray) }

pub fn open_on_phone(tray: Tray) -> BrowserTab {
  tab = open_blank_tab()
  tab.add_touch_screen()
  tab.resize(390, 844)
  load(tab, tray)
}

fn load(tab: BrowserTab, tray: Tray) -> BrowserTab {
  tab.store(:local, "tray", json.encode(tray))
  tab.visit("/")
  tab
}

// Chooses a file with the Open button.
pub fn open_file(tab: BrowserTab, name: Str, contents: [u8]) {
  tab.add_file(name, "text/plain", contents)
  tab.type(css("input[type=file][accept*=csv]"), name)
}

pub const csv_headings = "label,ware,x_mm,y_mm\n"

// A saved tray that has one label twice.
pub const clashing_tray =
  `{"fragments":[{"id":1,"label":"A","ware":"Sue"},{"id":2,"label":"a","ware":"Sue"}],"next_id":3}`

// What she's told is at stake in opening something. It's empty if nothing is being asked.
pub fn question(tab: BrowserTab) -> Text { tab.texts(css("dialog .stake")).join("") }

pub fn pick_from_menu(tab: BrowserTab, item: Str) {
  tab.click("Tray")
  tab.click(item)
}

// Chooses a file with "Trace a scan", which then asks for its width.
pub fn choose_scan(tab: BrowserTab, contents: [u8]) {
  tab.add_file("scan.png", "image/png", contents)
  tab.type(css("input[accept^=image]"), "scan.png")
}

pub fn one_pixel_png() -> List<u8> {
  codec.from_base64(
    "iVBORw0KGgoAAAANSUhEUgAAAAEAAAABCAYAAAAfFcSJAAAADUlEQVR42mNk+M9QDwADhgGAWjR9awAAAABJRU5ErkJggg=="
  ) else panic("this is base 64")
}

// What a press on the sheet can land on.
pub type Target = paper | point | handle

pub fn show_vessels(tab: BrowserTab) { tab.click(css("[role=tab]", showing: "Vessels")) }

// This is on the Vessels screen.
pub fn shown_eve(tab: BrowserTab) -> Text { tab.texts(css(".summary dd"))[2] }

pub fn spots(pairs: [(F64, F64)]) -> List<Spot> {
  pairs.map(((x, y)) => Spot.near(Point { x, y }) else panic("this is off the sheet"))
}

// A chord of 60 mm that rises 10 mm. Its circle is 100 mm across, and ±0.5 allows 91.9 to 110.
pub const bowl: List<Spot> = [
  Spot { x: -30.0, y: 0.0 },
  Spot { x: 0.0, y: 10.0 },
  Spot { x: 30.0, y: 0.0 },
]

pub fn open_bowl() -> BrowserTab { open_tray([("A1", "Haji", bowl)]) }

// The two breaks and the middle of 300 degrees of a rim of 100 mm.
pub const horseshoe: List<Spot> = [
  Spot { x: 25.0, y: -43.3 },
  Spot { x: 0.0, y: 50.0 },
  Spot { x: -25.0, y: -43.3 },
]

// A is the horseshoe, with its arc set on its points. B is 120 degrees of a rim of the same size.
pub fn horseshoe_tray() -> Tray {
  var tray = Tray()
  _ = tray.add("A", "Haji", spots: horseshoe)
  _ = tray.add("B", "Haji", spots: spots([(-43.3, 25.0), (0.0, 50.0), (43.3, 25.0)]))
  handles = Handles { start: horseshoe[0], middle: horseshoe[1], end: horseshoe[2] }
  tray.update(Fragment { ..tray.fragments[0], handles })
  tray
}

// The numbers in an attribute, such as a path or a transform.
pub fn numbers(tab: BrowserTab, selector: Str, attribute: Str) -> List<F64> {
  text = tab.attribute(css(selector), attribute) else panic("there's no such attribute")
  text.replace("(", " ").replace(")", " ").words().list().filter_map(word => word.to_float())
}

// Where a point or a knob's foot is, in the sheet's own units.
pub fn drawn_at(tab: BrowserTab, selector: Str) -> Point {
  found = numbers(tab, selector, "transform")
  Point { x: found[0], y: found[1] }
}

// How long a millimeter is drawn, going by the first point's disc of ±0.5.
pub fn scale(tab: BrowserTab) -> F64 { numbers(tab, "#point-1 .error", "r")[0] / 0.5 }

pub fn saved_tray(tab: BrowserTab) -> Tray {
  json.try_decode<Tray>(tab.stored(:local, "tray") else "") else panic("no tray is saved")
}

// Nine points on a rim, which cover this many degrees of it.
pub fn rim(diameter: F64, degrees: F64) -> List<Spot> {
  List.filled_by(9, at => {
    Spot.near(Point.toward(degrees.to_radians() * F64(at) / 8.0) * (diameter / 2.0))
      else panic("this is off the sheet")
  })
}

// The two large Haji fragments are one pot. The Sue ones are each over half a rim, so they're two.
pub fn open_mixed_tray() -> BrowserTab {
  open_tray([
    ("H1", "Haji", rim(200.0, 91.0)),
    ("S1", "Sue", rim(200.0, 200.0)),
    ("H2", "haji", rim(200.0, 46.0)),
    ("H3", "Haji", rim(100.0, 120.0)),
    ("S2", "Sue", rim(200.0, 190.0)),
    ("Y1", "Yayoi", rim(200.0, 5.0)),
  ])
}

// Five like fragments of three wares, one of which is spelled in three ways.
pub fn open_spelled_tray() -> BrowserTab {
  wares: List<(Name, Name)> = [
    ("A", "Sue"), ("B", "Ｈａｊｉ"), ("C", "Haji"), ("D", "Bizen"), ("E", "haji"),
  ]
  open_tray(wares.map(((label, ware)) => (label, ware, points_of('P'))))
}

// There are only two wares, so that fragments often fall into one vessel.
pub data Find { diameter: Diameter, degrees: Degrees, is_sue: Bool }

pub fn tray_of(finds: [Find]) -> Tray {
  var tray = Tray()
  for find in finds.first_items(12) {
    spots = rim(F64(find.diameter), F64(find.degrees))
    _ = tray.add(tray.next_label(), if find.is_sue { "Sue" } else { "Haji" }, spots: spots)
  }

  tray
}

// This is 94.6 to 106.3 mm, 78.5 mm long and 24.9%. Four fit round one rim, and five don't.
pub fn quarter() -> List<Spot> { spots([(-35.36, 35.36), (0.0, 50.0), (35.36, 35.36)]) }

// A Haji fragment for each letter, which is its label.
pub fn lettered(letters: Str) -> Tray {
  var tray = Tray()
  for letter in letters.chars { _ = tray.add("{letter}", "Haji", spots: points_of(letter)) }
  tray
}

// A letter stands for the same points in every test.
pub fn points_of(letter: Char) -> List<Spot> {
  match letter {
    'A'..='E' => quarter()

    // Two thirds of the same rim.
    'G' | 'H' => rim(100.0, 240.0)

    // Quarters that are recorded as 100.4, 100.5 and 103.2 mm.
    'P' => spots([(-35.5, 35.5), (0.0, 50.2), (35.5, 35.5)])
    'Q' => spots([(-35.53, 35.53), (0.0, 50.25), (35.53, 35.53)])
    'R' => spots([(-36.49, 36.49), (0.0, 51.6), (36.49, 36.49)])

    // These are straight, so they're undetermined.
    'U' | 'V' => spots([(0.0, 0.0), (10.0, 0.0), (20.0, 0.0)])

    // A wider quarter, of 120.6 mm. It shares a diameter with A at ±1, but not at ±0.5.
    'W' => spots([(-42.64, 42.64), (0.0, 60.3), (42.64, 42.64)])
    else => panic("there's no such letter")
  }
}

pub fn id_of(tray: Tray, label: Str) -> Int {
  tray.labeled(label)?.id else panic("there's no such fragment")
}

pub fn marked(take tray: Tray, made: [(Kind, Str)]) -> Tray {
  for (kind, letters) in made {
    tray.add_mark(Mark { kind, ids: letters.char_list().map(letter => id_of(tray, "{letter}")) })
  }

  tray
}

// Four quarters that would be one vessel, but that their marks make three: A with B, C, and D.
pub fn four_marked() -> Tray {
  marked(lettered("ABCD"), [
    (:different, "AC"), (:different, "CD"), (:different, "BD"), (:same, "AB"),
  ])
}

pub fn no_rivals() -> Rivals { Rivals([], Chains([])) }

// The groups that these pieces make in this order, if none is marked.
pub fn gathered(pieces: [Piece]) -> List<Group> {
  gather(pieces.map(piece => Group.of([piece])), no_rivals())
}

// Adds this many like fragments of Haji, and returns their ids.
pub fn add_alike(edit tray: Tray, count: Int, points: [Spot]) -> ignorable List<Int> {
  List.filled_by(count, _ => tray.add("F{tray.fragments.size + 1}", "Haji", spots: points))
}
