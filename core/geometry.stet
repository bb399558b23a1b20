// Exact geometry. Positions are whole numbers of ticks, so that rounding never decides whether a
// cell is convex, and the grid is as precise far away as it is at the origin.
import vectors { Vec2, vec2 }
import ./bounds { max_ticks }
import ./ids { CornerId, Site }

// An average cell is about one unit across.
pub const ticks_per_unit = 1 << 20

// These all divide `ticks_per_unit`, so a pixel is a whole number of ticks.
pub type PixelsPerUnit = Int where it is 2 | 4 | 8 | 16 | 32 | 64 | 128 | 256 | 512 | 1024

pub data Spot { x: Int, y: Int }

pub fn Spot.is_exact(self) -> Bool { bounds.is_exact(@x, @y) }

// Whether a spot is at most some units from the origin.
pub spec fn Spot.is_within(self, units: Int) -> Bool {
  @x * @x + @y * @y <= (units * ticks_per_unit).power(2)
}

// This is exact for every corner in the grid's range.
pub fn to_point(spot: Spot) -> Vec2<F64> { vec2(F64(spot.x), F64(spot.y)) / F64(ticks_per_unit) }

// The nearest spot to a point, or none if the point isn't finite, or is far beyond the grid's
// range.
pub fn to_spot(point: Vec2<F64>) -> Spot? {
  claim if result is some(spot) { spot.is_exact() }
  claim if result is some(spot) and point.x.abs() <= 8e9 and point.y.abs() <= 8e9 {
    (to_point(spot).x - point.x).abs() <= 1e-5 and (to_point(spot).y - point.y).abs() <= 1e-5
  }

  claim if point.x.abs() <= 8e9 and point.y.abs() <= 8e9 { result is not none }

  ticks = (point * F64(ticks_per_unit)).map(F64.round)
  Spot {
    x: try ticks.x.to_int(-max_ticks, max_ticks),
    y: try ticks.y.to_int(-max_ticks, max_ticks),
  }
}

// A twelfth of a triangle's side, and a sixth of its height. They're in the ratio of 1 to the root
// of 3, and sized to give the average cell an area of about one unit.
pub const column_width = 193_440
pub const row_height = 335_048

// Where each site is, in columns and rows from its vertex.
table offset_of(site: Site) -> (Int, Int) {
  :vertex              => (0, 0)
  :east_edge           => (6, 0)
  :north_east_edge     => (3, 3)
  :north_west_edge     => (-3, 3)
  :north_east_triangle => (6, 2)
  :north_triangle      => (0, 4)
}

// Where a corner is before any nudge.
pub fn home(corner: CornerId) -> Spot {
  (columns, rows) = offset_of(corner.site)
  Spot {
    x: (12 * corner.q + 6 * corner.r + columns) * column_width,
    y: (6 * corner.r + rows) * row_height,
  }
}

// One of the vertices of the triangle that a spot is in.
pub fn vertex_near(spot: Spot) -> CornerId {
  r = (spot.y + 3 * row_height).floor_div(6 * row_height)
  q = (spot.x + (6 - 6 * r) * column_width).floor_div(12 * column_width)
  CornerId { q, r, site: :vertex }
}

// Positive if c is to the left of the line from a to b, and 0 if it's on that line.
fn leftness(a: Spot, b: Spot, c: Spot) -> Int {
  (b.x - a.x) * (c.y - a.y) - (b.y - a.y) * (c.x - a.x)
}

// The same, for spots that may be far apart. Nudges don't need that, and are faster without it.
pub fn wide_leftness(a: Spot, b: Spot, c: Spot) -> i128 {
  i128(b.x - a.x) * (c.y - a.y) - i128(b.y - a.y) * (c.x - a.x)
}

// This is positive for spots that go round counterclockwise.
pub fn twice_area(spots: [Spot]) -> i128 {
  var total: i128 = 0
  for at in 2..spots.size { total += wide_leftness(spots[0], spots[at - 1], spots[at]) }

  total
}

pub spec fn turns_left(a: Spot, b: Spot, c: Spot) -> Bool {
  opaque
  (b.x - a.x) * (c.y - a.y) > (b.y - a.y) * (c.x - a.x)
}

// With a strict turn at each corner, no side has vanished and no two sides are in line.
pub spec fn is_convex(a: Spot, b: Spot, c: Spot, d: Spot) -> Bool {
  turns_left(a, b, c) and turns_left(b, c, d) and turns_left(c, d, a) and turns_left(d, a, b)
}

// The sides of a cell that a spot is beyond. There are none if it's in the cell.
pub fn sides_facing(cell: [Spot; 4], spot: Spot) -> List<Int> {
  claim result.is_empty() == encloses(cell[0], cell[1], cell[2], cell[3], spot)

  [0, 1, 2, 3].filter(at => is_beyond(cell[at], cell[(at + 1) % 4], spot))
}

// Whether a spot is outside the side of a cell that runs from a to b. A spot that's on the line
// counts as a hair to the east of it, or failing that to the north, so exactly one cell gets it.
pub fn is_beyond(a: Spot, b: Spot, spot: Spot) -> Bool {
  claim result == not is_inside(a, b, spot)

  (wide_leftness(a, b, spot), a.y - b.y, b.x - a.x) < (0, 0, 0)
}

// Whether a spot is left of the line from a to b. One that's on the line counts if the left is the
// east, or for a level line, the north.
pub spec fn is_inside(a: Spot, b: Spot, spot: Spot) -> Bool {
  opaque
  left = (b.x - a.x) * (spot.y - a.y) - (b.y - a.y) * (spot.x - a.x)
  if left != 0 { left > 0 } else if a.y != b.y { a.y > b.y } else { a.x <= b.x }
}

pub spec fn encloses(a: Spot, b: Spot, c: Spot, d: Spot, spot: Spot) -> Bool {
  is_inside(a, b, spot)
    and is_inside(b, c, spot)
    and is_inside(c, d, spot)
    and is_inside(d, a, spot)
}

// What a nudge is for: to make a corner's cells squarer, or to put it on a whole pixel.
pub type Aim = squares | pixel(PixelsPerUnit)

// Where a nudge takes a corner, or none if one of its cells would stop being convex. Each cell is
// given by its other three corners, counterclockwise.
pub fn nudge(corner: Spot, cells: [[Spot; 3]], aim: Aim) -> Spot? {
  claim if result is some(moved) {
    every cell in cells { is_convex(moved, cell[0], cell[1], cell[2]) }
  }

  claim if result is some(moved) and aim is :pixel(pixels_per_unit) {
    is_nearest_pixel(moved, corner, pixels_per_unit)
  }

  // That's the only reason to refuse.
  spec wanted = target(corner, cells, aim)
  claim if every cell in cells { is_convex(wanted, cell[0], cell[1], cell[2]) } { result == wanted }

  moved = target(corner, cells, aim)
  if cells.all(cell => stays_convex(moved, cell)) { moved } else { none }
}

fn target(corner: Spot, cells: [[Spot; 3]], aim: Aim) -> Spot {
  match aim {
    :squares => toward_squares(corner, cells)
    :pixel(pixels_per_unit) => nearest_pixel(corner, pixels_per_unit)
  }
}

// Exactly halfway goes east, or north.
fn nearest_pixel(spot: Spot, pixels_per_unit: PixelsPerUnit) -> Spot {
  claim is_nearest_pixel(result, spot, pixels_per_unit)

  pixel = ticks_per_unit / pixels_per_unit
  Spot {
    x: (spot.x + pixel / 2).floor_div(pixel) * pixel,
    y: (spot.y + pixel / 2).floor_div(pixel) * pixel,
  }
}

// Whether a spot is on the whole pixel that's nearest to another, with ties to the east and north.
pub spec fn is_nearest_pixel(spot: Spot, to: Spot, pixels_per_unit: PixelsPerUnit) -> Bool {
  opaque
  (spot.x * pixels_per_unit) % ticks_per_unit == 0
    and (spot.y * pixels_per_unit) % ticks_per_unit == 0
    and -ticks_per_unit < 2 * (spot.x - to.x) * pixels_per_unit <= ticks_per_unit
    and -ticks_per_unit < 2 * (spot.y - to.y) * pixels_per_unit <= ticks_per_unit
}

fn stays_convex(a: Spot, others: [Spot; 3]) -> Bool {
  claim result == is_convex(a, others[0], others[1], others[2])

  [b, c, d] = others
  leftness(a, b, c) > 0
    and leftness(b, c, d) > 0
    and leftness(c, d, a) > 0
    and leftness(d, a, b) > 0
}

// Going past the average pull settles the grid in a few rounds, where it would take dozens.
const overshoot = 1.75

fn toward_squares(corner: Spot, cells: [[Spot; 3]]) -> Spot {
  var total = vec2(0.0, 0.0)
  for others in cells { total += pull(corner, others) }
  step = total * (overshoot / F64(cells.size))
  Spot { x: corner.x + whole_ticks(step.x), y: corner.y + whole_ticks(step.y) }
}

// The way from a corner to its place in the unit square that best fits its cell.
fn pull(corner: Spot, others: [Spot; 3]) -> Vec2<F64> {
  next = way(corner, others[0])
  far = way(corner, others[1])
  previous = way(corner, others[2])
  center = (next + far + previous) / 4.0

  // This averages the two diagonals, after a quarter turn of one. In a convex cell they can't
  // cancel.
  diagonal = far + (next - previous).perpendicular()
  center - diagonal * (F64(ticks_per_unit) / (2.0 * diagonal.length_squared()).sqrt())
}

fn way(from: Spot, to: Spot) -> Vec2<F64> { vec2(F64(to.x - from.x), F64(to.y - from.y)) }

fn whole_ticks(distance: F64) -> Int {
  distance.round().to_int() else panic("a corner has cells, and they're convex")
}
