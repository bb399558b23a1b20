import random

test "a long outline touches just the rectangles that one of its segments does" (
  seed: Int,
  size: u8,
) {
  var rng = random.new(seed), points: List<Spot> = [Spot { x: 0, y: 0 }]
  for at in 0..Int(size) {
    points.push(Spot { x: points[at].x + rng.below(9) - 4, y: points[at].y + rng.below(9) - 4 })
  }

  (plot, segments) = (Plot(points), outline_through(points))
  for _ in 0..40 {
    near = points[rng.below(points.size)]
    corner = Spot { x: near.x + rng.below(13) - 6, y: near.y + rng.below(13) - 6 }
    rect = Rect(corner, Spot { x: corner.x + rng.below(3), y: corner.y + rng.below(3) })
    expect plot.outline_touches(rect) == segments.any(segment => segment.touches(rect))
  }
}
