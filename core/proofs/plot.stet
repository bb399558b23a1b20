// Proves that trying the stretches around a spot is as good as going round the whole outline.
part of plot

spec fn hits(segments: [Segment], spot: Spot) -> Int {
  segments.count(segment => crossing(segment.from, segment.to, spot) != 0)
}

spec fn Parts.hits(self, spot: Spot) -> Int {
  claim result >= 0

  match self {
    :few(segments) => hits(segments, spot)
    :halves(first, second) => first.parts.hits(spot) + second.parts.hits(spot)
  }
}

spec fn are_joined(segments: [Segment]) -> Bool {
  every at in 1..segments.size { segments[at - 1].to == segments[at].from }
}

spec fn are_within(segments: [Segment], bounds: Rect) -> Bool {
  every segment in segments { bounds.has(segment.from) and bounds.has(segment.to) }
}

spec fn chord_of(segments: [Segment]) -> Segment {
  require segments.size > 0

  Segment { from: segments[0].from, to: segments[segments.size - 1].to }
}

proof fn chord_stands_in(segments: [Segment], bounds: Rect) {
  require segments.size > 0, are_joined(segments), are_within(segments, bounds)
  claim every spot: Spot {
    if not bounds.has(spot) { hits(segments, spot) % 2 == hits([chord_of(segments)], spot) }
  } by {
    if not bounds.has(spot) { chord_stands_in_at(segments, bounds, spot) }
  }
}

proof fn chord_stands_in_at(segments: [Segment], bounds: Rect, spot: Spot) {
  require segments.size > 0,
    are_joined(segments),
    are_within(segments, bounds),
    not bounds.has(spot)
  decreases segments.size
  claim hits(segments, spot) % 2 == hits([chord_of(segments)], spot)

  if segments.size == 1 { return }
  (start, last) = (segments[0].from, segments[segments.size - 1])
  chord_stands_in_at(segments[..segments.size - 1], bounds, spot)
  winding.crossing_of_a_clear_side(start, last.from, spot)
  winding.crossing_of_a_clear_side(last.from, last.to, spot)
  winding.crossing_of_a_clear_side(start, last.to, spot)
}

proof fn hits_follow_the_outline(points: [Spot], segments: [Segment], spot: Spot) {
  require segments.size == if points.size < 3 { 0 } else { points.size }
  require every at, segment in segments {
    segment.from == points[at] and segment.to == points[(at + 1) % points.size]
  }

  claim (hits(segments, spot) % 2 == 1) == encircles(points, spot)

  if points.size >= 3 {
    hits_follow_a_path(points, segments[..segments.size - 1], spot)
  }
}

proof fn hits_follow_a_path(path: [Spot], segments: [Segment], spot: Spot) {
  require segments.size == path.size - 1
  require every at, segment in segments { segment.from == path[at] and segment.to == path[at + 1] }
  decreases segments.size
  claim hits(segments, spot) % 2 == crossings(path, spot).floor_mod(2)

  last = segments.last() else return
  hits_follow_a_path(path[..path.size - 1], segments[..segments.size - 1], spot)
  prove crossing(last.from, last.to, spot).abs() <= 1
}

proof fn crossings_join(first: [Spot], second: [Spot], spot: Spot) {
  require first.size > 0, second.size > 0
  decreases second.size
  claim crossings(first + second, spot)
    == crossings(first, spot)
      + crossing(first[first.size - 1], second[0], spot)
      + crossings(second, spot)

  if second.size > 1 { crossings_join(first, second[..second.size - 1], spot) }
}

proof fn crossings_split(path: [Spot], at: Int, spot: Spot) {
  require 0 <= at < path.size
  decreases path.size
  claim crossings(path, spot) == crossings(path[..at + 1], spot) + crossings(path[at..], spot)

  if at < path.size - 1 { crossings_split(path[..path.size - 1], at, spot) }
}
