// Closed outlines, which may be concave or cross themselves.
part proofs/plot

import ./geometry { Spot, is_beyond, ticks_per_unit, wide_leftness }
import ./proofs/winding { crossing }
import ./rect { Rect }

data Segment { from: Spot, to: Spot }

pub type Plot {
  pub readonly points: List<Spot>,
  // The outline's length, in ticks.
  pub readonly length: i128,
  // The segments that reach into each level band, so that a cell is only tried against those.
  bands: Map<Int, List<Segment>>,
  band_height: Int,
} where band_height > 0
  claim every spot: Spot {
    (hits_in_band(@bands, @band_height, spot) % 2 == 1) == encircles(@points, spot)
  }

pub fn Plot.new(take points: List<Spot>) -> Plot {
  claim result.points == old points

  segments = outline_through(points)
  length = segments.sum(segment => i128(segment.length()))

  // With bands as tall as the average segment is long, that segment is in three at most.
  band_height = ticks_per_unit + Int(length / max(segments.size, 1))
  var bands = Map<Int, List<Segment>>()
  for done, segment in segments {
    invariant every spot: Spot {
      hits_in_band(bands, band_height, spot) == hits(segments[..done], spot)
    }

    (first, last) = bands_of(segment.bounds(), band_height)
    spec before = bands
    for band in first..last + 1 {
      invariant every other: Int {
        in_band(bands, other)
          == in_band(before, other) + if first <= other < band { [segment] } else { [] }
      }

      bands.get_or_insert(band, []).push(segment)
    }

    proof segment_is_in_its_bands(segment, band_height)
  }

  Plot { points, length, bands, band_height }
}

fn outline_through(points: [Spot]) -> List<Segment> {
  claim every spot: Spot { (hits(result, spot) % 2 == 1) == encircles(points, spot) } by {
    hits_follow_the_outline(points, result, spot)
  }

  if points.size < 3 { return [] }
  List.filled_by(points.size, at => Segment {
    from: points[at],
    to: points[(at + 1) % points.size],
  })
}

fn bands_of(rect: Rect, height: Int) -> (Int, Int) {
  (rect.south.floor_div(height), rect.north.floor_div(height))
}

// Whether a ray going east from a spot crosses the outline an odd number of times.
pub fn Plot.has(self, spot: Spot) -> Bool {
  claim result == encircles(@points, spot)

  segments = @bands.get(spot.y.floor_div(@band_height)) else return false
  segments.count(segment => segment.passes_east_of(spot)) % 2 == 1
}

pub fn Plot.touches(self, rect: Rect) -> Bool { @has(rect.corners()[0]) or @outline_touches(rect) }

pub fn Plot.outline_touches(self, rect: Rect) -> Bool {
  (first, last) = bands_of(rect, @band_height)
  for band in first..last + 1 {
    segments = @bands.get(band) else continue
    if segments.any(segment => segment.touches(rect)) { return true }
  }

  false
}

fn Segment.bounds(self) -> Rect { Rect(@from, @to) }

fn Segment.length(self) -> Size {
  F64(@to.x - @from.x).hypot(F64(@to.y - @from.y)).round().to_int()
    else panic("its ends are in reach")
}

// The spot counts as a hair to the east, and a far smaller one to the north, as it does for a cell.
fn Segment.passes_east_of(self, spot: Spot) -> Bool {
  claim result == (crossing(@from, @to, spot) != 0)

  (low, high) = if @from.y < @to.y { (@from, @to) } else { (@to, @from) }
  low.y <= spot.y < high.y and not is_beyond(low, high, spot)
}

fn Segment.touches(self, rect: Rect) -> Bool {
  @bounds().touches(rect)
    and rect.corners().any(corner => wide_leftness(@from, @to, corner) >= 0)
    and rect.corners().any(corner => wide_leftness(@from, @to, corner) <= 0)
}

// Whether a closed outline winds round a spot an odd number of times.
pub spec fn encircles(points: [Spot], spot: Spot) -> Bool {
  last = points.last() else return false
  (crossings(points, spot) + crossing(last, points[0], spot)).floor_mod(2) == 1
}

spec fn crossings(path: [Spot], spot: Spot) -> Int {
  if path.size < 2 { return 0 }
  crossings(path[..path.size - 1], spot) + crossing(path[path.size - 2], path[path.size - 1], spot)
}

// Cuts a plot between its points i and j. A spot of the whole is in exactly one part. A spot that's
// outside it is in neither, unless the parts overlap there.
pub proof fn cut_shares_out_spots(whole: Plot, one: Plot, other: Plot, i: Int, j: Int, spot: Spot) {
  require 0 <= i < j < whole.points.size
  require one.points == whole.points[i..j + 1]
  require other.points == whole.points[..i + 1] + whole.points[j..]
  claim whole.has(spot) == (one.has(spot) != other.has(spot))

  points = whole.points
  crossings_join(points[..i + 1], points[j..], spot)
  crossings_split(points, j, spot)
  crossings_split(points[..j + 1], i, spot)

  // The two parts go along the cut in opposite ways.
  winding.crossing_back_cancels(points[i], points[j], spot)
}
