// The rules of grouping use exact lengths, so that rounding can't tip a group over a full circle.

pub type Mm = Decimal(1)

// No pot's rim is wider than this, so a band that reaches past it has no useful end.
pub const widest_rim: Mm = 2000.0

pub type Diameter = Mm where 0.1 <= it <= widest_rim
pub type Length = Mm where 0.0 <= it <= 6283.1

// Every diameter from `low` to `high`, both included.
pub data Band { low: Diameter, high: Diameter } where low <= high

pub fn Band.has(self, diameter: Mm) -> Bool { @low <= diameter <= @high }

// The diameter in the band that's nearest to this one.
pub fn Band.nearest(self, diameter: Mm) -> Diameter {
  claim @low <= result <= @high
  claim if @low <= diameter <= @high { result == diameter }

  min(max(diameter, @low), @high)
}

// The whole millimeter in the band that's nearest to this diameter, if the band has one. A half
// goes up.
pub fn Band.nearest_whole(self, diameter: Diameter) -> Diameter? {
  (least, most) = (@low.units.ceil_div(10), @high.units / 10)
  if least > most { return none }
  Mm.units(((diameter.units + 5) / 10).clamp(least, most) * 10)
}

// This rounds down, so what fits in it really does fit round the circle.
pub fn circumference(diameter: Diameter) -> Length {
  claim result.units * 100_000 <= diameter.units * 314_159 < (result.units + 1) * 100_000

  Mm.units(diameter.units * 314_159 / 100_000)
}

// The narrowest circle that a length of rim fits round.
pub fn least_diameter(length: Length) -> Diameter {
  claim length <= circumference(result)
  claim every diameter: Diameter {
    if length <= circumference(diameter) { result <= diameter }
  }

  Mm.units(max(1, (length.units * 100_000).ceil_div(314_159)))
}

pub type Percent = Decimal(1)

// How much of a whole rim this length is. It rounds down, so shares never add up to over 100. A
// rim that's nearly whole can be too long for the narrow end of its band, and is then 100.
pub fn share(length: Length, diameter: Diameter) -> Percent {
  spec whole = circumference(diameter).units
  claim result.units == if length.units < whole { length.units * 1000 / whole } else { 1000 }

  Percent.units(min(1000, length.units * 1000 / circumference(diameter).units))
}

pub proof fn a_wider_rim_gives_no_more(length: Length, narrow: Diameter, wide: Diameter) {
  require narrow <= wide

  claim share(length, wide) <= share(length, narrow)
}

pub fn to_float(length: Mm) -> F64 { F64(length.units) / 10.0 }

expect circumference(100.0) == 314.1
expect least_diameter(314.1) == 100.0 and least_diameter(314.2) == 100.1
expect share(157.1, 200.0) == 25.0
