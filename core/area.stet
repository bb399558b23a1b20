// The shapes that can be cut out of the grid. Each is all in one piece, counting its outline.
import vectors { vec2 }
import ./disc { Disc }
import ./geometry { Spot, ticks_per_unit, to_spot }
import ./plot { Plot }
import ./problem { Problem }
import ./quad { Point }
import ./rect { Rect }

pub type Area = window(Rect) | disc(Disc) | plot(Plot)

pub fn window(corner: Point, opposite: Point) -> Area fails Problem {
  :window(Rect(rounded(corner), rounded(opposite)))
}

pub fn disc(middle: Point, radius: F64) -> Area fails Problem {
  if not radius.is_finite() { fail :out_of_range }

  // Negative radii are all alike, even those that are too large to round.
  :disc(Disc { middle: rounded(middle), radius: rounded(vec2(max(radius, -1.0), 0.0)).x })
}

pub fn plot(points: [Point]) -> Area fails Problem { :plot(Plot(points.map(rounded))) }

fn rounded(point: Point) -> Spot fails Problem { to_spot(point) else fail :out_of_range }

// Spots of the area, among them one that's nearest to each side of the grid's range.
pub fn Area.outermost(self) -> List<Spot> {
  match self {
    :window(window) => copy window.corners()[..]
    :disc(disc) => disc.outermost()
    :plot(plot) => plot.points
  }
}

// How many units long any outline may be, and how many more for each cell that's allowed.
const base_length = 4000
const length_per_cell = 8

// A thin area has few cells for its length, and each is slow to make, so that length is limited.
pub fn Area.is_too_long(self, max_cells: Size) -> Bool {
  length = match self {
    :window(window) => 2 * (i128(window.east - window.west) + (window.north - window.south))
    :disc(_) => return false
    :plot(plot) => plot.length
  }

  length > (base_length + length_per_cell * i128(max_cells)) * ticks_per_unit
}

// A number of cells that the area surely has, if no point of a cell is more than `drift` steps of
// the lattice from its vertex. This is for refusing a huge area at once, and is 0 for a small one.
pub fn Area.fewest_cells(self, drift: Int) -> i128 {
  // A step along both of the lattice's axes is less than four units long.
  margin = 4 * drift * ticks_per_unit
  bounds = @bounds() else return 0
  (width, height) = ((bounds.east - bounds.west) / blocks, (bounds.north - bounds.south) / blocks)
  if blocks * min(width, height) < 2 * margin { return 0 }

  var held = 0
  for at in 0..blocks * blocks {
    (west, south) = (bounds.west + at % blocks * width, bounds.south + at / blocks * height)
    block = Rect { west, east: west + width, south, north: south + height }
    if @holds(block.grown(margin)) { held += 1 }
  }

  // Any 3 by 2 units have a vertex, and a vertex has three cells or more.
  i128(3 * held) * (width / (3 * ticks_per_unit)) * (height / (2 * ticks_per_unit))
}

// How many blocks an area's bounds are cut into, along each axis.
const blocks = 32

fn Area.bounds(self) -> Rect? {
  match self {
    :window(window) => window
    :disc(disc) => if disc.radius < 0 {
      none
    } else {
      Rect(disc.middle, disc.middle).grown(disc.radius)
    }
    :plot(plot) => rect.around(plot.points)
  }
}

// Whether all of a rectangle is in the area. This may say no if it touches the outline.
fn Area.holds(self, rect: Rect) -> Bool {
  match self {
    :window(window) => rect.corners().all(corner => window.has(corner))
    :disc(disc) => rect.corners().all(corner => disc.has(corner))
    :plot(plot) => plot.has(rect.corners()[0]) and not plot.outline_touches(rect)
  }
}

// Whether a rectangle has any point of the area, or of its outline.
pub fn Area.touches(self, rect: Rect) -> Bool {
  match self {
    :window(window) => window.touches(rect)
    :disc(disc) => disc.touches(rect)
    :plot(plot) => plot.touches(rect)
  }
}

// Whether the area gets the cell with these corners.
pub fn Area.gets(self, cell: [Spot; 4]) -> Bool {
  match self {
    :window(window) => window.meets_cell(cell)
    :disc(disc) => disc.has(center_of(cell))
    :plot(plot) => plot.has(center_of(cell))
  }
}

// This goes through floats, so that it's just what a caller gets by rounding `quad.center()`.
fn center_of(cell: [Spot; 4]) -> Spot {
  to_spot(quad.of_spots(cell).center()) else panic("a search stays near the range")
}
