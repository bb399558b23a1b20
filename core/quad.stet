// The shape of a cell, and the mapping that bends square artwork to fit it.
import vectors { Vec2, vec2 }

pub type Point = Vec2<F64>

// A convex four-sided shape. Artwork's (0, 0), (1, 0), (1, 1) and (0, 1) go to its corners, in
// order.
pub data Quad { corners: [Point; 4] }

// Where a point of artwork, drawn in the unit square, lands in this shape. A point on a side
// depends only on that side's two corners, so neighboring tiles meet.
pub fn Quad.bend(self, art: Point) -> Point {
  [a, b, c, d] = @corners
  between(between(a, b, art.x), between(d, c, art.x), art.y)
}

// Unlike a + (b - a) * share, this is exact at both ends.
fn between(a: Point, b: Point, share: F64) -> Point { a * (1.0 - share) + b * share }

// The point of the artwork that lands on a given point, which undoes `bend`. Outside the shape,
// that's outside the unit square, or none if nothing lands there.
pub fn Quad.unbend(self, point: Point) -> Point? {
  [a, b, c, d] = @corners
  (offset, along, up, twist) = (point - a, b - a, d - a, (c - d) - (b - a))

  // Artwork's line at height y passes through the point if (offset - up * y) is parallel to
  // (along + twist * y). Of that quadratic's two roots, the falling one has the artwork mirrored.
  winding = along.cross(up)
  y = rising_root(
    twist.cross(up) / winding,
    1.0 + offset.cross(twist) / winding,
    offset.cross(along) / winding,
  )
  line = along + twist * y
  art = vec2((offset - up * y).dot(line) / line.length_squared(), y)
  if art.is_finite() { art } else { none }
}

// Where a x^2 + b x + c rises through 0, or a number that isn't finite if it never does. The first
// form stays accurate as a nears 0, which it does in a square.
fn rising_root(a: F64, b: F64, c: F64) -> F64 {
  slope = (b * b - 4.0 * a * c).sqrt()
  if b > 0.0 { -2.0 * c / (b + slope) } else { (slope - b) / (2.0 * a) }
}

// The same shape, with its artwork turned counterclockwise to stand on side `quarter_turns`.
pub fn Quad.turned(self, quarter_turns: Int) -> Quad {
  first = quarter_turns.floor_mod(4)
  Quad {
    corners: [
      @corners[first],
      @corners[(first + 1) % 4],
      @corners[(first + 2) % 4],
      @corners[(first + 3) % 4],
    ],
  }
}

// Where the middle of the artwork lands.
pub fn Quad.center(self) -> Point { @bend(vec2(0.5, 0.5)) }

pub fn Quad.area(self) -> F64 {
  [a, b, c, d] = @corners
  (c - a).cross(d - b).abs() / 2.0
}
