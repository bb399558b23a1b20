// Closed outlines, which may be concave or cross themselves.
part proofs/plot

import ./geometry { Spot, is_beyond, wide_leftness }
import ./proofs/winding { crossing }
import ./rect { Rect }

data Segment { from: Spot, to: Spot }

pub type Plot {
  pub readonly points: List<Spot>,
  // The outline's length, in ticks.
  pub readonly length: i128,
  // This is none if there are fewer than three points.
  outline: Stretch?,
}
  claim every spot: Spot {
    (@outline is some(whole) and whole.parts.hits(spot) % 2 == 1) == encircles(@points, spot)
  }

// Segments that follow one another. They're halved again and again, so that a cell is only tried
// against those near it, whichever way they run.
type Stretch { chord: Segment, bounds: Rect, parts: Parts }
  claim @bounds.has(@chord.from) and @bounds.has(@chord.to)
  // From outside its bounds, it can't be told from the straight line between its ends.
  claim every spot: Spot {
    if not @bounds.has(spot) { @parts.hits(spot) % 2 == hits([@chord], spot) }
  }

type Parts = few(List<Segment>) | halves(Stretch, Stretch)

// Trying this many segments is as quick as halving them.
const few_segments = 16

pub fn Plot.new(take points: List<Spot>) -> Plot {
  claim result.points == old points

  segments = outline_through(points)
  length = segments.sum(segment => i128(segment.length()))
  Plot { points, length, outline: if segments.is_empty() { none } else { Stretch(segments) } }
}

fn outline_through(points: [Spot]) -> List<Segment> {
  claim are_joined(result)
  claim every spot: Spot { (hits(result, spot) % 2 == 1) == encircles(points, spot) } by {
    hits_follow_the_outline(points, result, spot)
  }

  if points.size < 3 { return [] }
  List.filled_by(points.size, at => Segment {
    from: points[at],
    to: points[(at + 1) % points.size],
  })
}

fn Stretch.new(segments: [Segment]) -> Stretch {
  proved require segments.size > 0, are_joined(segments)
  decreases segments.size
  claim result.chord == chord_of(segments) and are_within(segments, result.bounds)
  claim every spot: Spot { result.parts.hits(spot) == hits(segments, spot) }

  chord = Segment { from: segments[0].from, to: segments[segments.size - 1].to }
  if segments.size <= few_segments {
    var bounds = chord.bounds()
    for segment in segments { bounds = bounds.joined(segment.bounds()) }

    proof chord_stands_in(segments, bounds)
    return Stretch { chord, bounds, parts: :few(segments) }
  }

  // allow(deep-input): each level halves the segments.
  (first, second) = (Stretch(segments[..segments.size / 2]), Stretch(segments[segments.size / 2..]))
  bounds = first.bounds.joined(second.bounds)
  proof chord_stands_in(segments, bounds)
  Stretch { chord, bounds, parts: :halves(first, second) }
}

// Whether a ray going east from a spot crosses the outline an odd number of times.
pub fn Plot.has(self, spot: Spot) -> Bool {
  claim result == encircles(@points, spot)

  @outline is some(whole) and whole.has_odd_crossings(spot)
}

pub fn Plot.touches(self, rect: Rect) -> Bool { @has(rect.corners()[0]) or @outline_touches(rect) }

pub fn Plot.outline_touches(self, rect: Rect) -> Bool {
  @outline is some(whole) and whole.touches(rect)
}

// Whether a ray going east from a spot crosses an odd number of its segments.
fn Stretch.has_odd_crossings(self, spot: Spot) -> Bool {
  claim result == (@parts.hits(spot) % 2 == 1)

  if not @bounds.has(spot) { return @chord.passes_east_of(spot) }
  match @parts {
    :few(segments) => segments.count(segment => segment.passes_east_of(spot)) % 2 == 1
    :halves(first, second) => first.has_odd_crossings(spot) != second.has_odd_crossings(spot)
  }
}

fn Stretch.touches(self, rect: Rect) -> Bool {
  @bounds.touches(rect) and match @parts {
    :few(segments) => segments.any(segment => segment.touches(rect))
    :halves(first, second) => first.touches(rect) or second.touches(rect)
  }
}

fn Segment.bounds(self) -> Rect { Rect(@from, @to) }

fn Segment.length(self) -> Size {
  F64(@to.x - @from.x).hypot(F64(@to.y - @from.y)).round().to_int()
    else panic("its ends are exact spots")
}

// The spot counts as a hair to the east, and a far smaller one to the north, as it does for a cell.
fn Segment.passes_east_of(self, spot: Spot) -> Bool {
  claim result == (crossing(@from, @to, spot) != 0)

  (low, high) = if @from.y < @to.y { (@from, @to) } else { (@to, @from) }
  low.y <= spot.y < high.y and not is_beyond(low, high, spot)
}

fn Segment.touches(self, rect: Rect) -> Bool {
  @bounds().touches(rect)
    and rect.corners().any(corner => wide_leftness(@from, @to, corner) >= 0)
    and rect.corners().any(corner => wide_leftness(@from, @to, corner) <= 0)
}

// Whether a closed outline winds round a spot an odd number of times.
pub spec fn encircles(points: [Spot], spot: Spot) -> Bool {
  last = points.last() else return false
  (crossings(points, spot) + crossing(last, points[0], spot)).floor_mod(2) == 1
}

spec fn crossings(path: [Spot], spot: Spot) -> Int {
  if path.size < 2 { return 0 }
  crossings(path[..path.size - 1], spot) + crossing(path[path.size - 2], path[path.size - 1], spot)
}

// Cuts a plot between its points i and j. A spot of the whole is in exactly one part. A spot that's
// outside it is in neither, unless the parts overlap there.
pub proof fn cut_shares_out_spots(whole: Plot, one: Plot, other: Plot, i: Int, j: Int, spot: Spot) {
  require 0 <= i < j < whole.points.size
  require one.points == whole.points[i..j + 1]
  require other.points == whole.points[..i + 1] + whole.points[j..]
  claim whole.has(spot) == (one.has(spot) != other.has(spot))

  points = whole.points
  crossings_join(points[..i + 1], points[j..], spot)
  crossings_split(points, j, spot)
  crossings_split(points[..j + 1], i, spot)

  // The two parts go along the cut in opposite ways.
  winding.crossing_back_cancels(points[i], points[j], spot)
}
