// The cells of a window.
import quadgrid { Cell, Grid, Options, Point }
import vectors { vec2 }
import ./helpers { Pick, QuickScene, ids_of, known_cell, tick, ticks }

test "a view has the same cells from either pair of corners, if they're all allowed" {
  var grid = Grid(7)
  cells = grid.window(vec2(-20.0, -12.0), vec2(20.0, 12.0), 2000)
  expect cells.size == 1047
  expect grid.window(vec2(20.0, -12.0), vec2(-20.0, 12.0), 1047) == cells
  expect grid.window(vec2(-20.0, -12.0), vec2(20.0, 12.0), 1046) fails :too_large
}

test "a view works in the largest patch, and far away" {
  (corner, far) = (vec2(20.0, 12.0), vec2(1e9, 5e8))
  var largest = Grid(7, Options { patch_radius: 536_870_912 }), grid = Grid(7)
  expect largest.window(-corner, corner, 2000).size == 1042
  expect grid.window(far - corner, far + corner, 2000).size == 1050
}

test "a window may be a line or a point" {
  var grid = Grid(7)
  expect grid.window(vec2(-5.0, 0.5), vec2(5.0, 0.5), 2000).size == 15
  corner = vec2(-0.04544353485107422, 0.15494823455810547)
  expect grid.cell(known_cell).quad.corners[0] == corner
  expect ids_of(grid.window(corner, corner, 2000)) == [known_cell]
  expect grid.window(corner, corner, 0) fails :too_large
}

test "a window that's out of range, or isn't finite, is refused" {
  var grid = Grid(7)
  far = each(vec2(-2e9, 2e9), vec2(1e300, 0.0), vec2(0.0, F64.infinity()), vec2(0.0 / 0.0, 0.0))
  expect grid.window(vec2(0.0, 0.0), far, 2000) fails :out_of_range
  expect grid.window(far, vec2(0.0, 0.0), 2000) fails :out_of_range
}

// The model tries every point that could settle it, as fractions of ticks.
data Fraction { x: i128, y: i128, over: i128 }

// Whether a cell has any point of a window. What they share, edges included, is a convex shape
// whose corners are where two of their eight lines cross. The cell has a point of that unless it
// all lies along one side that belongs to the cell beyond.
fn has_any_point(cell: Cell, a: Point, b: Point) -> Bool {
  origin = cell.quad.corners[0]
  (x1, x2) = (ticks(a.x) - ticks(origin.x), ticks(b.x) - ticks(origin.x))
  (y1, y2) = (ticks(a.y) - ticks(origin.y), ticks(b.y) - ticks(origin.y))

  // A line (u, v, w) has the points where u x + v y + w is 0, and that's positive on the inside.
  sides = [0, 1, 2, 3].map(at => {
    (from, to) = (cell.quad.corners[at] - origin, cell.quad.corners[(at + 1) % 4] - origin)
    (u, v) = (ticks(from.y - to.y), ticks(to.x - from.x))
    (u, v, -u * ticks(from.x) - v * ticks(from.y))
  })

  var lines = copy sides
  lines.extend([
    (1, 0, -min(x1, x2)),
    (-1, 0, max(x1, x2)),
    (0, 1, -min(y1, y2)),
    (0, -1, max(y1, y2)),
  ])
  var shared = List<Fraction>()
  for (u1, v1, w1) in lines {
    for (u2, v2, w2) in lines {
      point = Fraction { x: v1 * w2 - v2 * w1, y: u2 * w1 - u1 * w2, over: u1 * v2 - u2 * v1 }
      if point.over > 0 and lines.all(line => height(line, point) >= 0) { shared.push(point) }
    }
  }

  not shared.is_empty() and sides.all(side => {
    side.0 > 0 or side.0 == 0 and side.1 > 0 or shared.any(point => height(side, point) > 0)
  })
}

fn height(line: (i128, i128, i128), point: Fraction) -> i128 {
  line.0 * point.x + line.1 * point.y + line.2 * point.over
}

test "a window has the cells that a plain search finds" (
  scene: QuickScene,
  one: Pick,
  other: Pick,
) {
  var grid = scene.grid()
  (a, b) = (scene.point(edit grid, one), scene.point(edit grid, other))
  nearby = scene.cells(edit grid)
  for opposite in [b, a, vec2(a.x, b.y), vec2(b.x, a.y)] {
    expected = nearby.filter(cell => has_any_point(cell, a, opposite))
    expect grid.window(a, opposite, expected.size) == expected
    expect grid.window(a, opposite, expected.size - 1) fails :too_large
  }
}

test "the cell under any point of a window is among its cells" (
  scene: QuickScene,
  a: Pick,
  b: Pick,
) {
  var grid = scene.grid()
  (from, to) = (scene.point(edit grid, a), scene.point(edit grid, b))
  cells = Set.of(ids_of(grid.window(from, to, 2000)))
  for at in 0..17 * 17 {
    point = from + (to - from) * vec2(F64(at % 17), F64(at / 17)) / 16.0
    expect cells.has(grid.cell_at(point).id)
  }
}
