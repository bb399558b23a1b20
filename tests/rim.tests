// Patches, steps, rows and areas at the rim of the range, which is ragged.
import quadgrid { Cell, CellId, Grid, PatchId, Point, Row }
import vectors { vec2 }
import ./helpers { angles, block_around, ticks }

const rim = 1 << 30

test "the last patch in range is whole" {
  var grid = Grid(1)
  for cell in grid.patch(PatchId { q: (1 << 28) - 1, r: 0 }) {
    expect grid.has(cell.id) and angles(cell).all(angle => 40.0 < angle < 150.0)
    expect cell.quad.corners.all(point => ticks(point.x) < 1 << 53 and ticks(point.y) < 1 << 53)
  }

  expect grid.patch(PatchId { q: 1 << 28, r: 0 }) fails :out_of_range
}

test "a step out of range is refused" {
  grid = Grid(8)
  last =
    List.filled_by(9, r => CellId { q: rim, r, direction: :east }).filter(id => grid.has(id))[0]
  expect grid.across(grid.across(last.side(0))) == last.side(0)
  expect grid.across(last.side(1)) fails :out_of_range
}

test "a row is refused only if a cell that it would list is out of range" {
  grid = Grid(7)
  start = CellId { q: rim, r: 0, direction: :east }.side(1)
  expect grid.row(start, 1) == Row { exits: [start], is_loop: false }
  expect grid.row(start, 2) fails :out_of_range

  inward = grid.row(start.opposite(), 3)
  outward = inward.exits[2].opposite()
  expect grid.row(outward, 3).cells() == inward.cells().reversed()
  expect grid.row(outward, 4) fails :out_of_range
}

fn cells_at_rim(edit grid: Grid, q: Int, r: Int) -> List<Cell> {
  block_around(edit grid, CellId { q, r, direction: :east }, 1)
}

test "every kind of area can have a cell at the rim" {
  var grid = Grid(7)
  (q, r) = each((rim, 0), (-rim, 0), (0, rim), (0, -rim), (rim, rim), (-rim, rim))
  for cell in cells_at_rim(edit grid, q, r) {
    center = cell.quad.center()
    triangle = [vec2(-0.1, -0.1), vec2(0.1, -0.1), vec2(0.0, 0.1)].map(way => center + way)
    expect grid.window(center, center, 1) == [cell]
    expect grid.disc(center, 0.1, 1) == [cell]
    expect grid.plot(triangle, 1) == [cell]
    expect grid.disc(center, 6.0, 0) fails :out_of_range
  }
}

// The two ends of a level line along the north rim. They're in range, but some of the line isn't.
fn clipping_line(edit grid: Grid) -> (Point, Point) {
  cells = block_around(edit grid, CellId { q: 0, r: rim, direction: :east }, 6)
  highest = cells.map(cell => cell.quad.center()).sorted_by(center => -center.y)
  y = highest[5].y
  ends = highest.map(center => vec2(center.x, y)).filter(point => is_in_range(edit grid, point))
  by_x = ends.sorted_by(point => point.x)
  (from, to) = (by_x[0], by_x[by_x.size - 1])
  expect List
    .filled_by(100, at => from + (to - from) * (F64(at) / 100.0))
    .any(point => not is_in_range(edit grid, point))
  (from, to)
}

fn is_in_range(edit grid: Grid, point: Point) -> Bool {
  _ = grid.cell_at(point) catch :out_of_range { return false }
  true
}

test "an area that's out of range only between its corners is refused for that, at any size" {
  var grid = Grid(7)
  (from, to) = clipping_line(edit grid)
  (down, max_cells) = (vec2(0.0, each(-3.0, -1e9)), each(0, 2000))
  expect grid.window(from + down, to, max_cells) fails :out_of_range
  expect grid.plot([from + down, to + down, to, from], max_cells) fails :out_of_range
}

test "a huge disc that just reaches over a slanted rim is out of range" {
  var grid = Grid(7)
  sign = each(-1, 1)
  outward = vec2(335_048.0, -193_440.0).normalize_or_zero() * F64(sign)
  at_rim = cells_at_rim(edit grid, sign * rim, -sign * rim / 2)[0].quad.center()
  expect grid.disc(at_rim - outward * 1e9, 1e9 + 6.0, 2000) fails :out_of_range
  expect grid.disc(at_rim - outward * 1e9, 1e9 - 6.0, 2000) fails :too_large
}

test "a window at the rim is refused as out of range before it's refused as too large" {
  var grid = Grid(7)
  corner = vec2(-30.0, 2_058_534_860.0)
  (inside, beyond) = (vec2(30.0, 2_058_534_910.0), vec2(30.0, 2_058_534_915.0))
  expect grid.window(corner, inside, 3164).size == 3164
  for max_cells in [3163, 0] {
    expect grid.window(corner, inside, max_cells) fails :too_large
  }

  for max_cells in [3164, 3163, 0] {
    expect grid.window(corner, beyond, max_cells) fails :out_of_range
  }
}
