// The shape of a cell, and the mapping that bends square artwork to fit it.
import vectors { Vec2, vec2 }
import ./geometry { Spot, ticks_per_unit, to_point }

pub type Point = Vec2<F64>

// A convex four-sided shape. Artwork's (0, 0), (1, 0), (1, 1) and (0, 1) go to its corners, in
// order.
pub data Quad { corners: [Point; 4] }

// This isn't a method, since importers would see one, and they have no spots.
pub fn of_spots(spots: [Spot; 4]) -> Quad {
  [a, b, c, d] = spots
  Quad { corners: [to_point(a), to_point(b), to_point(c), to_point(d)] }
}

// Where a point of artwork, drawn in the unit square, lands in this shape. A point on a side
// depends only on that side's two corners, so neighboring tiles meet.
pub fn Quad.bend(self, art: Point) -> Point {
  spec applies = @is_within(4e9) and 0.0 <= art.x <= 1.0 and 0.0 <= art.y <= 1.0
  claim if applies and art.y == 0.0 { is_along(result, @corners[0], @corners[1], art.x) }
  claim if applies and art.x == 1.0 { is_along(result, @corners[1], @corners[2], art.y) }
  claim if applies and art.y == 1.0 { is_along(result, @corners[3], @corners[2], art.x) }
  claim if applies and art.x == 0.0 { is_along(result, @corners[0], @corners[3], art.y) }

  [a, b, c, d] = @corners
  between(between(a, b, art.x), between(d, c, art.x), art.y)
}

// Unlike a + (b - a) * share, this is exact at both ends.
fn between(a: Point, b: Point, share: F64) -> Point { a * (1.0 - share) + b * share }

// The point of the artwork that lands on a given point, which undoes `bend`. Outside the shape,
// that's outside the unit square. It may be none there, where the bending folds over, or too far
// away for an F64 to work it out.
//
// A point within about a millionth of a unit of the shape counts as on its edge, since a lookup may
// round it into the cell. So either number may be exactly 0 or 1.
pub fn Quad.unbend(self, point: Point) -> Point? {
  art = @solve_for(point)
  if art is some(inner) and 0.0 <= inner.x <= 1.0 and 0.0 <= inner.y <= 1.0 { return art }
  @edge_near(point) else art
}

// The point of the artwork's edge that lands nearest to a point, if that's within a tick. Rounding
// moves a point by less. Clamping wouldn't do, since the bending may fold over even that close.
fn Quad.edge_near(self, point: Point) -> Point? {
  var nearest: Point? = none, least_gap = 1.0 / F64(ticks_per_unit)
  for side in 0..4 {
    next = (side + 1) % 4
    (offset, along) = (point - @corners[side], @corners[next] - @corners[side])
    share = (offset.dot(along) / along.length_squared()).clamp(0.0, 1.0)
    gap = (offset - along * share).length()
    if gap <= least_gap {
      nearest = unit_square[side] + (unit_square[next] - unit_square[side]) * share
      least_gap = gap
    }
  }

  nearest
}

const unit_square = [vec2(0.0, 0.0), vec2(1.0, 0.0), vec2(1.0, 1.0), vec2(0.0, 1.0)]

// Undoes `bend` as nearly as floats can, which may be on the wrong side of the artwork's edge.
fn Quad.solve_for(self, point: Point) -> Point? {
  [a, b, c, d] = @corners
  (offset, along, up, twist) = (point - a, b - a, d - a, (c - d) - (b - a))

  // Artwork's line at height y passes through the point if (offset - up * y) is parallel to
  // (along + twist * y). Of that quadratic's two roots, the falling one has the artwork mirrored.
  winding = along.cross(up)
  y = rising_root(
    twist.cross(up) / winding,
    1.0 + offset.cross(twist) / winding,
    offset.cross(along) / winding,
  )
  line = along + twist * y
  art = vec2((offset - up * y).dot(line) / line.length_squared(), y)
  if art.is_finite() { art } else { none }
}

// Where a x^2 + b x + c rises through 0, or a number that isn't finite if it never does, or its
// slope overflows. The first form stays accurate as a nears 0, which it does in a square.
fn rising_root(a: F64, b: F64, c: F64) -> F64 {
  slope = (b * b - 4.0 * a * c).sqrt()
  if not slope.is_finite() { return slope }
  if b > 0.0 { -2.0 * c / (b + slope) } else { (slope - b) / (2.0 * a) }
}

// The same shape, with its artwork turned counterclockwise to stand on side `quarter_turns`.
pub fn Quad.turned(self, quarter_turns: Int) -> Quad {
  claim every at in 0..4 {
    identical(result.corners[at], @corners[(at + quarter_turns).floor_mod(4)])
  }

  first = quarter_turns.floor_mod(4)
  Quad {
    corners: [
      @corners[first],
      @corners[(first + 1) % 4],
      @corners[(first + 2) % 4],
      @corners[(first + 3) % 4],
    ],
  }
}

// Where the middle of the artwork lands.
pub fn Quad.center(self) -> Point { @bend(vec2(0.5, 0.5)) }

pub fn Quad.area(self) -> F64 {
  [a, b, c, d] = @corners
  (c - a).cross(d - b).abs() / 2.0
}

// No cell in range reaches four billion units along either axis.
pub spec fn Quad.is_within(self, reach: F64) -> Bool {
  every at in 0..4 {
    @corners[at].x.abs() <= reach and @corners[at].y.abs() <= reach
  }
}

// Whether a point is a share of the way from a to b, apart from rounding.
spec fn is_along(point: Point, a: Point, b: Point, share: F64) -> Bool {
  (point.x - (a.x + (b.x - a.x) * share)).abs() <= 1e-5
    and (point.y - (a.y + (b.y - a.y) * share)).abs() <= 1e-5
}

// Two shapes that share their first sides put the artwork along it at the same points. The margin
// is for the worst rounding at the far end of the range.
pub proof fn artwork_meets(ours: Quad, theirs: Quad, share: F64) {
  require ours.is_within(4e9), theirs.is_within(4e9), 0.0 <= share <= 1.0
  require identical(ours.corners[0], theirs.corners[1]),
    identical(ours.corners[1], theirs.corners[0])

  spec gap = ours.bend(vec2(share, 0.0)) - theirs.bend(vec2(1.0 - share, 0.0))
  claim gap.x.abs() <= 2e-5 and gap.y.abs() <= 2e-5
}
