// Proves that a rectangle meets each cell that has one of its spots.
part of rect

proof fn cell_spans_its_spots(a: Spot, b: Spot, c: Spot, d: Spot, spot: Spot) {
  require is_convex(a, b, c, d)

  spec is_in = encloses(a, b, c, d, spot)
  spec is_corner = spot == a or spot == b or spot == c or spot == d
  claim if is_in { max(max(a.x, b.x), max(c.x, d.x)) > spot.x }
  claim if is_in { max(max(a.y, b.y), max(c.y, d.y)) > spot.y }
  claim if is_in { is_corner or spans(a.x, b.x, c.x, d.x, spot.x) }
  claim if is_in { spans(a.y, b.y, c.y, d.y, spot.y) }

  // One side passes east of the spot going north, so another passes west of it going south.
  winding.cell_winds_once(a, b, c, d, spot)
  side_passes(a, b, spot)
  side_passes(b, c, spot)
  side_passes(c, d, spot)
  side_passes(d, a, spot)
}

// Whether one of four coordinates is below a limit, or two in a row are on it.
spec fn spans(a: Int, b: Int, c: Int, d: Int, limit: Int) -> Bool {
  min(min(a, b), min(c, d)) < limit or (a == limit or c == limit) and (b == limit or d == limit)
}

proof fn side_passes(a: Spot, b: Spot, spot: Spot) {
  claim if winding.crossing(a, b, spot) > 0 { a.y <= spot.y < b.y and max(a.x, b.x) > spot.x }
  claim if a.y == spot.y < b.y and is_inside(a, b, spot) { a.x > spot.x }
  claim if b.y <= spot.y < a.y and is_inside(a, b, spot) {
    min(a.x, b.x) < spot.x or b == spot or a.x == b.x == spot.x
  }

  claim if b.y == spot.y < a.y and is_inside(a, b, spot) { b.x <= spot.x }
}
