// A fragment, and what its points were found to say.
import ../geometry/arc { Arc }
import ./fragment { Fragment }
import ./grouping { Piece }
import ./lengths { Diameter, Percent }
import ./measuring { Finding, Measurement, Tolerance, best_arc, measure, rounded }
import ./names { name_key }

pub type Entry {
  pub readonly fragment: Fragment,
  pub readonly error: Tolerance,
  pub readonly finding: Finding,
  pub readonly piece: Piece?,
}
  // Only a measurable fragment has a piece to be grouped, and the piece says what was found.
  claim (@piece is none) == (@finding is :undetermined(_))
  claim if @piece is some(piece) and @finding is :measured(found) {
    piece.id == @fragment.id
      and piece.ware == name_key(@fragment.ware)
      and piece.band == found.band
      and piece.length == found.length
  }

  // The recorded diameter is one that the band allows.
  claim if @piece is some(piece) { piece.band.low <= piece.reading <= piece.band.high }

pub fn Entry.new(fragment: Fragment, error: Tolerance) -> Entry {
  claim result.fragment == fragment and result.error == error
  claim identical(result.finding, measure(fragment.points(), error, guide: fragment.guide(error)))

  guide = fragment.guide(error)
  finding = measure(fragment.points(), error, guide: guide)
  :measured(found) = finding else return Entry { fragment, error, finding, piece: none }
  piece = Piece {
    id: fragment.id,
    ware: name_key(fragment.ware),
    band: found.band,
    length: found.length,
    reading: reading(guide, found),
  }

  Entry { fragment, error, finding, piece }
}

// The stretch of the best fit that survives. Its length is the fragment's, so it's the one to draw.
pub fn Entry.rim(self) -> Arc? { best_arc(@fragment.points(), guide: @fragment.guide(@error)) }

// How much of a rim of its recorded diameter the fragment is. An undetermined one has no share.
pub fn Entry.share(self) -> Percent? {
  claim (result is none) == (@finding is :undetermined(_))
  claim if @piece is some(piece) { result == lengths.share(piece.length, piece.reading) }

  // So it's never outside the shares that the band's two ends give.
  claim if @finding is :measured(found) and result is some(share) {
    lengths.share(found.length, found.band.high)
      <= share
      <= lengths.share(found.length, found.band.low)
  }

  piece = try @piece
  proof lengths.a_wider_rim_gives_no_more(piece.length, piece.band.low, piece.reading)
  proof lengths.a_wider_rim_gives_no_more(piece.length, piece.reading, piece.band.high)
  lengths.share(piece.length, piece.reading)
}

pub proof fn ware_leaves_the_share_alone(before: Fragment, after: Fragment, error: Tolerance) {
  require after == Fragment { ..before, ware: after.ware }
  require Entry(before, error) returns _ and Entry(after, error) returns _

  claim Entry(before, error).share() == Entry(after, error).share()
}

// Moving the arc never changes a band, or whether a fragment is measurable.
pub proof fn the_arc_leaves_the_band_alone(before: Fragment, after: Fragment, error: Tolerance) {
  require after == Fragment { ..before, handles: after.handles }
  require Entry(before, error) returns _ and Entry(after, error) returns _

  claim (Entry(before, error).piece is none) == (Entry(after, error).piece is none)
  claim Entry(before, error).piece?.band == Entry(after, error).piece?.band
}

// The diameter to record. It's that of the arc that was set by hand if that fits, and otherwise the
// best fit's.
fn reading(guide: Arc?, found: Measurement) -> Diameter {
  circle = if guide?.curve() is some(:circle(own)) { own } else { found.closest }
  found.band.nearest(rounded(circle.diameter()))
}
