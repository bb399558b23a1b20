// Proves that a convex cell has a spot just if its sides wind round it. Unlike having a spot,
// winding adds up side by side, and a side that two cells share cancels.
import ../geometry { Spot, encloses, is_convex, is_inside, turns_left }

// 1 if the side from a to b passes east of a spot going north, -1 if going south, and otherwise 0.
pub spec fn crossing(a: Spot, b: Spot, spot: Spot) -> Int {
  opaque
  if a.y <= spot.y < b.y and is_inside(a, b, spot) { return 1 }
  if b.y <= spot.y < a.y and is_inside(b, a, spot) { -1 } else { 0 }
}

pub proof fn crossing_back_cancels(a: Spot, b: Spot, spot: Spot) {
  claim crossing(a, b, spot) + crossing(b, a, spot) == 0
}

// A side that's all to the east of a spot crosses just if it spans the spot's height, and one
// that's all to the west never does.
pub proof fn crossing_of_a_clear_side(a: Spot, b: Spot, spot: Spot) {
  claim if min(a.x, b.x) > spot.x {
    crossing(a, b, spot) == Int(a.y <= spot.y) - Int(b.y <= spot.y)
  }

  claim if max(a.x, b.x) <= spot.x or (a.y <= spot.y) == (b.y <= spot.y) {
    crossing(a, b, spot) == 0
  }
}

pub proof fn cell_winds_once(a: Spot, b: Spot, c: Spot, d: Spot, spot: Spot) {
  require is_convex(a, b, c, d)
  claim crossing(a, b, spot) + crossing(b, c, spot) + crossing(c, d, spot) + crossing(d, a, spot)
    == if encloses(a, b, c, d, spot) { 1 } else { 0 }

  // The diagonal from a to c cuts the cell into two triangles.
  triangle_winds_once(a, b, c, spot)
  triangle_winds_once(c, d, a, spot)

  // The two cross it in opposite ways.
  crossing_back_cancels(a, c, spot)

  // A spot is on just one side of it.
  one_side_has_it(a, c, spot)

  // Convexity keeps each triangle inside the other two sides of the cell.
  half_is_in_the_whole(a, b, c, d, spot)
  half_is_in_the_whole(c, d, a, b, spot)
}

spec fn leftness(a: Spot, b: Spot, c: Spot) -> Int {
  (b.x - a.x) * (c.y - a.y) - (b.y - a.y) * (c.x - a.x)
}

spec fn is_in_triangle(a: Spot, b: Spot, c: Spot, spot: Spot) -> Bool {
  is_inside(a, b, spot) and is_inside(b, c, spot) and is_inside(c, a, spot)
}

proof fn one_side_has_it(a: Spot, b: Spot, spot: Spot) {
  require a != b
  claim is_inside(a, b, spot) != is_inside(b, a, spot)
}

proof fn triangle_winds_once(a: Spot, b: Spot, c: Spot, spot: Spot) {
  require turns_left(a, b, c)
  claim crossing(a, b, spot) + crossing(b, c, spot) + crossing(c, a, spot)
    == if is_in_triangle(a, b, c, spot) { 1 } else { 0 }

  // These are the spot's weights on the corners, so their heights above it balance.
  (on_a, on_b, on_c) = (leftness(b, c, spot), leftness(c, a, spot), leftness(a, b, spot))
  prove on_a + on_b + on_c > 0
  prove on_a * (a.y - spot.y) + on_b * (b.y - spot.y) + on_c * (c.y - spot.y) == 0
  signs_of_product(on_a, a.y - spot.y)
  signs_of_product(on_b, b.y - spot.y)
  signs_of_product(on_c, c.y - spot.y)
}

proof fn signs_of_product(a: Int, b: Int) {
  claim (a * b > 0) == (a > 0 and b > 0 or a < 0 and b < 0)
  claim (a * b == 0) == (a == 0 or b == 0)
}

proof fn half_is_in_the_whole(a: Spot, b: Spot, c: Spot, d: Spot, spot: Spot) {
  require is_convex(a, b, c, d)
  claim if is_in_triangle(a, b, c, spot) { is_inside(c, d, spot) and is_inside(d, a, spot) }
}
