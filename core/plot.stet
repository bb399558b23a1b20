// Closed outlines, which may be concave or cross themselves.
import ./geometry { Spot, is_beyond, ticks_per_unit, wide_leftness }
import ./rect { Rect }

data Segment { from: Spot, to: Spot }

pub type Plot {
  pub readonly points: List<Spot>,
  // The outline's length, in ticks.
  pub readonly length: i128,
  // The segments that reach into each level band, so that a cell is only tried against those.
  bands: Map<Int, List<Segment>>,
  band_height: Int,
} where band_height > 0

pub fn Plot.new(take points: List<Spot>) -> Plot {
  segments = outline_through(points)
  length = segments.sum(segment => i128(segment.length()))

  // With bands as tall as the average segment is long, that segment is in three at most.
  band_height = ticks_per_unit + Int(length / max(segments.size, 1))
  var bands = Map<Int, List<Segment>>()
  for segment in segments {
    (first, last) = bands_of(segment.bounds(), band_height)
    for band in first..last + 1 { bands.get_or_insert(band, []).push(segment) }
  }

  Plot { points, length, bands, band_height }
}

fn outline_through(points: [Spot]) -> List<Segment> {
  if points.size < 3 { return [] }
  List.filled_by(points.size, at => Segment {
    from: points[at],
    to: points[(at + 1) % points.size],
  })
}

fn bands_of(rect: Rect, height: Int) -> (Int, Int) {
  (rect.south.floor_div(height), rect.north.floor_div(height))
}

pub fn Plot.bounds(self) -> Rect? {
  (xs, ys) = (@points.map(point => point.x), @points.map(point => point.y))
  Rect { west: try xs.min(), east: try xs.max(), south: try ys.min(), north: try ys.max() }
}

// Whether a ray going east from a spot crosses the outline an odd number of times.
pub fn Plot.has(self, spot: Spot) -> Bool {
  segments = @bands.get(spot.y.floor_div(@band_height)) else return false
  segments.count(segment => segment.passes_east_of(spot)) % 2 == 1
}

pub fn Plot.touches(self, rect: Rect) -> Bool { @has(rect.corners()[0]) or @outline_touches(rect) }

pub fn Plot.outline_touches(self, rect: Rect) -> Bool {
  (first, last) = bands_of(rect, @band_height)
  for band in first..last + 1 {
    segments = @bands.get(band) else continue
    if segments.any(segment => segment.touches(rect)) { return true }
  }

  false
}

fn Segment.bounds(self) -> Rect { Rect(@from, @to) }

fn Segment.length(self) -> Int {
  F64(@to.x - @from.x).hypot(F64(@to.y - @from.y)).round().to_int()
    else panic("its ends are in reach")
}

// The spot counts as a hair to the east, and a far smaller one to the north, as it does for a cell.
fn Segment.passes_east_of(self, spot: Spot) -> Bool {
  (low, high) = if @from.y < @to.y { (@from, @to) } else { (@to, @from) }
  low.y <= spot.y < high.y and not is_beyond(low, high, spot)
}

fn Segment.touches(self, rect: Rect) -> Bool {
  @bounds().touches(rect)
    and rect.corners().any(corner => wide_leftness(@from, @to, corner) >= 0)
    and rect.corners().any(corner => wide_leftness(@from, @to, corner) <= 0)
}
