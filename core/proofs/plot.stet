// Proves that trying the segments in a spot's band is as good as going round the whole outline.
part of plot

spec fn hits(segments: [Segment], spot: Spot) -> Int {
  segments.count(segment => crossing(segment.from, segment.to, spot) != 0)
}

spec fn in_band(bands: Map<Int, List<Segment>>, band: Int) -> [Segment] {
  if bands.has(band) { bands[band] } else { [] }
}

spec fn hits_in_band(bands: Map<Int, List<Segment>>, height: Int, spot: Spot) -> Int {
  hits(in_band(bands, spot.y.floor_div(max(height, 1))), spot)
}

proof fn segment_is_in_its_bands(segment: Segment, height: Int) {
  require height > 0

  spec bands = bands_of(segment.bounds(), height)
  claim every spot: Spot {
    if crossing(segment.from, segment.to, spot) != 0 {
      bands.0 <= spot.y.floor_div(height) <= bands.1
    }
  }
}

proof fn hits_follow_the_outline(points: [Spot], segments: [Segment], spot: Spot) {
  require segments.size == if points.size < 3 { 0 } else { points.size }
  require every at, segment in segments {
    segment.from == points[at] and segment.to == points[(at + 1) % points.size]
  }

  claim (hits(segments, spot) % 2 == 1) == encircles(points, spot)

  if points.size >= 3 {
    hits_follow_a_path(points, segments[..segments.size - 1], spot)
  }
}

proof fn hits_follow_a_path(path: [Spot], segments: [Segment], spot: Spot) {
  require segments.size == path.size - 1
  require every at, segment in segments { segment.from == path[at] and segment.to == path[at + 1] }
  decreases segments.size
  claim hits(segments, spot) % 2 == crossings(path, spot).floor_mod(2)

  last = segments.last() else return
  hits_follow_a_path(path[..path.size - 1], segments[..segments.size - 1], spot)
  prove crossing(last.from, last.to, spot).abs() <= 1
}

proof fn crossings_join(first: [Spot], second: [Spot], spot: Spot) {
  require first.size > 0, second.size > 0
  decreases second.size
  claim crossings(first + second, spot)
    == crossings(first, spot)
      + crossing(first[first.size - 1], second[0], spot)
      + crossings(second, spot)

  if second.size > 1 { crossings_join(first, second[..second.size - 1], spot) }
}

proof fn crossings_split(path: [Spot], at: Int, spot: Spot) {
  require 0 <= at < path.size
  decreases path.size
  claim crossings(path, spot) == crossings(path[..at + 1], spot) + crossings(path[at..], spot)

  if at < path.size - 1 { crossings_split(path[..path.size - 1], at, spot) }
}
