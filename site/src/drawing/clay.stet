// How a fragment looks. Only its rim is measured, so its broken edge and its color are made up.
import random
import ../geometry/arc { Arc }
import ../geometry/point { Point }
import ../rules/names { name_key }
import ./camera { trace_arc }

// The wares that are offered as she types. Each has its own color in style.css.
pub table Clay | label: Str {
  jomon        | "Jōmon"
  yayoi        | "Yayoi"
  haji         | "Haji"
  sue          | "Sue"
  glazed       | "Ash-glazed"
  gaki         | "Gaki"
}

table known_clay(key: Str) -> Clay? {
  "jōmon" or "jomon" or "縄文" or "縄文土器" => :jomon
  "yayoi" or "弥生" or "弥生土器"            => :yayoi
  "haji" or "土師器"                         => :haji
  "sue" or "須恵器"                          => :sue
  "ash-glazed" or "灰釉陶器"                 => :glazed
  "gaki" or "瓦器"                           => :gaki
  else                                       => none
}

// A ware of her own takes the color of its first word, as "Haji, red-slipped" does, or else one
// that's picked by its spelling.
pub fn Clay.of(ware: Str) -> Clay {
  key = name_key(ware)
  known_clay(key.cut(' ').0.cut(',').0)
    else Clay.all[key.bytes.sum(byte => Int(byte)) % Clay.all.size]
}

// The outline of a fragment seen from above. The same id always breaks in the same way.
pub fn outline(rim: Arc, id: Int) -> List<Point> {
  var chance = random.new(u64.wrap(id)), points = trace_arc(rim, degrees: 2.0)
  corners = 7 + (rim.turn().abs() * 3.0).to_int_clamped(0, 20)
  for corner in reverse 0..corners {
    fraction = 0.04 + 0.92 * (F64(corner) + 0.15 + 0.7 * chance.float()) / F64(corners)
    taper = if corner == 0 or corner == corners - 1 { 0.6 } else { 1.0 }
    points.push(inside(rim, fraction, depth(rim) * taper * (0.7 + 0.3 * chance.float())))
  }

  points
}

// The inner edge of the lip.
pub fn lip(rim: Arc) -> List<Point> {
  List.filled_by(
    49,
    step => inside(rim, 0.03 + 0.94 * F64(step) / 48.0, min(depth(rim) * 0.22, 6.0)),
  )
}

fn depth(rim: Arc) -> F64 { rim.length() * min(0.42, 0.48 / max(rim.turn().abs(), 0.1)) }

fn inside(rim: Arc, fraction: F64, by_mm: F64) -> Point {
  rim.at(fraction) - rim.outward(fraction) * by_mm
}

expect Clay.of("Haji, red-slipped") == :haji and Clay.of("須恵器") == :sue
