// The cells of a plot.
import quadgrid { Cell, Grid, Point }
import vectors { vec2 }
import ./helpers { Pick, QuickScene, Scene, ids_of, known_cell, tick, ticks }

const south_west = vec2(0.0, 0.0)
const south_east = vec2(10.0, 0.0)
const north_east = vec2(10.0, 10.0)
const north_west = vec2(0.0, 10.0)

test "a square has the same cells either way round, and its halves share them out" {
  var grid = Grid(7)
  square = grid.plot([south_west, south_east, north_east, north_west], 2000)
  expect square.size == 99
  expect grid.plot([north_west, north_east, south_east, south_west], 99) == square
  expect grid.plot([south_west, south_east, north_east, north_west], 98) fails :too_large

  lower = grid.plot([south_west, south_east, north_east], 2000)
  upper = grid.plot([south_west, north_east, north_west], 2000)
  expect lower.size == 49 and upper.size == 50
  expect Set.of(ids_of(lower + upper)) == Set.of(ids_of(square))
}

test "a plot may cross itself, and what it goes round twice is outside" {
  var grid = Grid(7)
  expect grid.plot([south_west, north_east, south_east, north_west], 2000).size == 49
  triangle: List<Point> = [south_west, south_east, north_east]
  expect grid.plot(triangle + triangle, 2000) == []
}

test "a plot that's flat, or has fewer than three points, has no cells" {
  var grid = Grid(7)
  expect grid.plot([south_west, vec2(5.0, 5.0), north_east], 2000) == []
  expect grid.plot([south_west, vec2(1e9, 1e9)].first_items(each(0, 1, 2)), 0) == []
}

test "of four plots that meet at a center, the north-east one has that cell" {
  var grid = Grid(7)
  center = grid.cell(known_cell).quad.center()
  (x, y) = (each(-3.0, 3.0), each(-3.0, 3.0))
  square = [center, center + vec2(x, 0.0), center + vec2(x, y), center + vec2(0.0, y)]
  expect ids_of(grid.plot(square, 2000)).has(known_cell) == (x > 0.0 and y > 0.0)
}

test "a plot that's out of range, or isn't finite, is refused" {
  var grid = Grid(7)
  far = each(vec2(-2e9, 2e9), vec2(1e300, 0.0), vec2(0.0, F64.infinity()), vec2(0.0 / 0.0, 0.0))
  expect grid.plot(
    [south_west, north_east, far].last_items(each(1, 2, 3)),
    2000,
  ) fails :out_of_range
}

// The model moves the center off the outline, and sends its ray north, where the code's goes east.
fn is_inside(cell: Cell, points: [Point]) -> Bool {
  center = cell.quad.center()
  moved = points.map(point => {
    x = (ticks(point.x) - ticks(center.x)) * (1 << 60) - (1 << 30)
    y = (ticks(point.y) - ticks(center.y)) * (1 << 60) - 1
    (x, y, ticks(point.x), ticks(point.y))
  })

  var inside = false
  for at, (x, y, from_x, from_y) in moved {
    (next_x, _, to_x, to_y) = moved[(at + 1) % moved.size]
    if (x < 0) != (next_x < 0) and (y * (to_x - from_x) > x * (to_y - from_y)) == (x < 0) {
      inside = not inside
    }
  }

  inside
}

type Picks = List<Pick> where it.size <= 12

test "a plot has the cells that a plain search finds" (scene: QuickScene, picks: Picks) {
  var grid = scene.grid()
  points = picks.map(pick => scene.point(edit grid, pick))
  expected = scene.cells(edit grid).filter(cell => is_inside(cell, points))
  expect grid.plot(points, expected.size) == expected
  expect grid.plot(points.reversed(), 2000) == expected
}

test "a narrow slanting plot has the cells that a plain search finds, though they don't touch" (
  scene: QuickScene,
  width: u8,
) {
  var grid = scene.grid()
  (along, across) = (vec2(5.0, each(-4.0, 3.0)), vec2(0.0, F64(width) / 1000.0))
  points = [-along, along, along + across, across - along].map(way => scene.middle() + way)
  expect grid.plot(points, 2000) == scene.cells(edit grid).filter(cell => is_inside(cell, points))
}

test "a star with hundreds of points has the cells that a plain search finds" {
  scene = Scene { seed: 7, patch_radius: 4, rounds: 2, x: 2_000_000_000, y: -1000 }
  var grid = scene.grid()
  step = each(0.0209, 0.0627)
  points = List.filled_by(301, at => {
    angle = F64(at) * step
    scene.middle() + vec2(angle.cos(), angle.sin()) * (4.0 + F64(at % 4))
  })

  expect grid.plot(points, 2000) == scene.cells(edit grid).filter(cell => is_inside(cell, points))
}

test "a plot that's cut in two gives each of its cells to one part" (
  scene: QuickScene,
  one_way: Picks,
  other_way: Picks,
  ends: (Pick, Pick),
) {
  var grid = scene.grid()
  (from, to) = (scene.point(edit grid, ends.0), scene.point(edit grid, ends.1))
  out = [from] + one_way.map(pick => scene.point(edit grid, pick))
  back = [to] + other_way.map(pick => scene.point(edit grid, pick))
  parts = ids_of(grid.plot(out + [to], 2000) + grid.plot(back + [from], 2000))
  for id in ids_of(grid.plot(out + back, 2000)) { expect parts.count(each => each == id) == 1 }
}
