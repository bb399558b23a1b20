// Grids whose corners are on whole pixels.
import quadgrid { Cell, CellId, CornerId, Grid, Options, PixelsPerUnit, Point, Rounds, Site }
import vectors { vec2 }
import ./helpers { Pixels, QuickScene, block_around, ids_of, known_cell }

const west_of_known = CellId { q: 0, r: 0, direction: :north_west }
const east_of_known = CellId { q: 1, r: 0, direction: :north_west }

fn grid_with(pixels_per_unit: PixelsPerUnit?, rounds: Rounds = 6) -> Grid {
  Grid(7, Options { rounds, pixels_per_unit })
}

fn corners_of_known(pixels_per_unit: PixelsPerUnit?, rounds: Rounds = 6) -> List<Point> {
  var grid = grid_with(pixels_per_unit, rounds)
  copy grid.cell(known_cell).quad.corners[..]
}

// Points that are given in pixels.
fn in_units(pixels: [(Int, Int)], pixels_per_unit: PixelsPerUnit) -> List<Point> {
  pixels.map(((x, y)) => vec2(F64(x), F64(y)) / F64(pixels_per_unit))
}

test "with pixels, corners are on whole ones, and are given in units" {
  expect corners_of_known(16)
    == [vec2(-0.0625, 0.125), vec2(0.75, 0.125), vec2(0.5, 1.0), vec2(-0.375, 0.9375)]
  expect corners_of_known(16) == in_units([(-1, 2), (12, 2), (8, 16), (-6, 15)], 16)
  expect corners_of_known(8) == in_units([(0, 1), (6, 1), (4, 8), (-3, 7)], 8)
  expect corners_of_known(none)[0] == vec2(-0.04544353485107422, 0.15494823455810547)
}

test "with pixels, a lookup goes by the rounded corners" {
  var grid = grid_with(16), plain = Grid(7), middles_in_known = 0
  (gained, lost) = (vec2(-0.09375, 0.21875), vec2(0.65625, 0.46875))
  expect grid.cell_at(gained).id == known_cell and plain.cell_at(gained).id == west_of_known
  expect grid.cell_at(lost).id == east_of_known and plain.cell_at(lost).id == known_cell
  for y in -16..32 {
    for x in -16..32 {
      if grid.cell_at((vec2(F64(x), F64(y)) + 0.5) / 16.0).id == known_cell {
        middles_in_known += 1
      }
    }
  }

  expect middles_in_known == 185
}

test "with pixels, a point on a corner goes to the east, or else to the north" {
  var grid = grid_with(16)
  expect corners_of_known(16).map(corner => grid.cell_at(corner).id)
    == [known_cell, east_of_known, east_of_known, known_cell]
  expect ids_of(grid.window(vec2(0.5, 1.0), vec2(0.5, 1.0), 2000)) == [east_of_known]
}

test "with pixels, windows and their borders go by the rounded corners" {
  var grid = grid_with(16), coarser = grid_with(8)
  corner = vec2(20.0, 12.0)
  view = ids_of(grid.window(-corner, corner, 2000))
  [piece] = grid.pieces(view) else panic("it's one piece")
  expect view.size == 1044 and piece.outer.sides.size == 178
  expect piece.outer.points.all(point => (point * 16.0).map(F64.round) == point * 16.0)
  expect coarser.window(-corner, corner, 2000).size == 1042

  line = ids_of(grid.window(vec2(-5.0, 0.5), vec2(5.0, 0.5), 2000))
  expect line.size == 14
  expect grid.pieces(line).map(each => each.cells.size).sorted() == [1, 13]
}

test "with pixels, plots and discs go by the cells' centers, which aren't rounded to pixels" {
  var grid = grid_with(16)
  (a, b, c, d) = (vec2(0.0, 0.0), vec2(10.0, 0.0), vec2(10.0, 10.0), vec2(0.0, 10.0))
  square = ids_of(grid.plot([a, b, c, d], 2000))
  (lower, upper) = (grid.plot([a, b, c], 2000), grid.plot([a, c, d], 2000))
  expect square.size == 98 and lower.size == 48 and upper.size == 50
  expect Set.of(ids_of(lower + upper)) == Set.of(square)

  center = vec2(0.203125, 0.546875)
  expect grid.cell(known_cell).quad.center() == center
  expect ids_of(grid.disc(center, 0.0, 2000)) == [known_cell]
}

test "corners go to pixels even with no rounds, and from halfway they go east" {
  expect corners_of_known(16, 0) == in_units([(0, 0), (18, 0), (9, 15), (-9, 15)], 16)

  var grid = grid_with(1024, 0), plain = grid_with(none, 0)
  (id, from, to) = each(
    (CellId { q: 4, r: 0, direction: :east }, 9067.5, 9068.0),
    (CellId { q: -4, r: 0, direction: :south_east }, -9067.5, -9067.0),
  )
  expect plain.cell(id).quad.corners[0] * 1024.0 == vec2(from, 0.0)
  expect grid.cell(id).quad.corners[0] * 1024.0 == vec2(to, 0.0)
}

test "corners are on whole pixels a billion units from the origin" {
  var grid = grid_with(16)
  far = vec2(1e9, 5e8)
  cell = grid.cell_at(far)
  expect cell.id == CellId { q: 321_321_971, r: 260_802_432, direction: :east }
  expect cell.quad.corners.map(corner => corner - far)
    == in_units([(-3, -12), (14, -9), (5, 6), (-10, 2)], 16)
}

test "pixels per unit are a power of two from 2 to 1,024" {
  expect PixelsPerUnit.of(each(0, 1, 24, 2048, -16, Int.min_value())) is none
  expect List.filled_by(5000, n => n).filter(n => PixelsPerUnit.of(n) is not none)
    == List.filled_by(10, at => 2 << at)
}

test "pixels change no id, neighbor, row or patch" (scene: QuickScene, pixels: Pixels) {
  var grid = scene.grid_with(pixels), plain = scene.grid_with(none)
  middle = plain.cell_at(scene.middle()).id
  patch = plain.patch_of(middle)
  expect grid.patch(patch).map(cell => (cell.id, cell.corners))
    == plain.patch(patch).map(cell => (cell.id, cell.corners))
  expect grid.patch_of(middle) == patch and grid.neighbors(middle) == plain.neighbors(middle)
  for index in 0..4 {
    expect grid.row(middle.side(index), 30) == plain.row(middle.side(index), 30)
  }
}

fn places_in(cells: [Cell]) -> Map<CornerId, Point> {
  Map.of_pairs(
    cells.flat_map(cell => [0, 1, 2, 3].map(at => (cell.corners[at], cell.quad.corners[at])))
  )
}

// All of this is exact in floats, anywhere in range.
fn rounded(point: Point, pixels_per_unit: PixelsPerUnit) -> Point {
  (point * F64(pixels_per_unit) + 0.5).map(F64.floor) / F64(pixels_per_unit)
}

fn is_convex(points: [Point]) -> Bool {
  [0, 1, 2, 3].all(
    at => (points[(at + 1) % 4] - points[at]).cross(points[(at + 2) % 4] - points[at]) > 0.0
  )
}

// The plain way: round the corners of a finite mesh, a site at a time, and put back each one that
// spoils a cell. It's only right far from the mesh's rim.
fn rounded_in_turn(cells: [Cell], pixels_per_unit: PixelsPerUnit) -> Map<CornerId, Point> {
  before = places_in(cells)
  var places = copy before
  for site in Site.all {
    for corner, point in before {
      if corner.site == site { places[corner] = rounded(point, pixels_per_unit) }
    }

    for cell in cells {
      mover = cell.corners.first_where(corner => corner.site == site) else continue
      if not is_convex(cell.corners.map(corner => places[corner])) { places[mover] = before[mover] }
    }
  }

  places
}

test "with pixels, corners are where a plain rounding of the finished grid puts them" (
  scene: QuickScene,
  pixels: Pixels,
) {
  var grid = scene.grid_with(pixels), plain = scene.grid_with(none)
  middle = plain.cell_at(scene.middle()).id
  expected = rounded_in_turn(block_around(edit plain, middle, 5), pixels.per_unit)
  for cell in block_around(edit grid, middle, 1) {
    expect is_convex(cell.quad.corners)
    expect cell.quad.corners == cell.corners.map(corner => expected[corner])
  }
}

test "a corner stays off its pixel only where rounding would spoil a cell" {
  (rounds, pixels_per_unit) = (each(0, 1, 6), 2 << each(0..10))
  var grid = grid_with(pixels_per_unit, rounds), plain = grid_with(none, rounds), refused = 0
  (ours, theirs) = (block_around(edit grid, known_cell, 6), block_around(edit plain, known_cell, 6))
  expect ours.all(cell => is_convex(cell.quad.corners))
  before = places_in(theirs)
  for corner, point in places_in(ours) {
    if point == rounded(before[corner], pixels_per_unit) { continue }
    refused += 1
    expect point == before[corner]
    expect plain.cells_around(corner).any(id => {
      not is_convex(plain.cell(id).quad.corners.map(each => rounded(each, pixels_per_unit)))
    })
  }

  // It happens at 4 too, but so rarely that this block has no such corner.
  expect (refused > 0) == (pixels_per_unit == 2)
}

test "a corner may stay off its pixel at 4 per unit" {
  var grid = Grid(8, Options { pixels_per_unit: 4 })
  expect grid.cell(CellId { q: 127, r: 12, direction: :west }).quad.corners == [
    vec2(294.25, 23.0),
    vec2(293.25, 23.0),
    vec2(293.2505922317505, 22.373339653015137),
    vec2(294.0, 22.25),
  ]
}
