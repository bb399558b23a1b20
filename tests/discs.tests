// The cells of a disc.
import quadgrid { Grid }
import vectors { vec2 }
import ./helpers { Pick, QuickScene, ids_of, known_cell, nearest_tick, tick, ticks }

test "a disc has the cells whose centers are in it, if they're all allowed" {
  var grid = Grid(7)
  expect grid.disc(vec2(0.0, 0.0), 6.0, 2000).size == 112
  expect grid.disc(vec2(0.0, 0.0), 3.0, 27).size == 27
  expect grid.disc(vec2(0.0, 0.0), 3.0, 26) fails :too_large
}

test "a radius that rounds to 0 gets the cell with that center, and a negative one gets none" {
  var grid = Grid(7)
  center = grid.cell(known_cell).quad.center()
  expect ids_of(grid.disc(center, each(0.0, 0.4 * tick, -0.4 * tick), 2000)) == [known_cell]
  expect grid.disc(center, each(-tick, -1.0, -1e300), 0) == []
}

test "a disc that's out of range, or isn't finite, is refused" {
  var grid = Grid(7)
  (middle, radius) = each(
    (0.0, 0.0 / 0.0),
    (0.0, F64.infinity()),
    (0.0, -F64.infinity()),
    (0.0, 2.1e9),
    (0.0, 1e300),
    (2e9, 4e8),
    (-2e9, 4e8),
    (8e9, 8e9),
    (3e9, -1.0),
    (0.0 / 0.0, 1.0),
  )
  expect grid.disc(vec2(middle, 0.0), radius, 2000) fails :out_of_range
}

test "a disc has the cells that a plain search finds" (scene: QuickScene, pick: Pick, length: u8) {
  var grid = scene.grid()
  middle = scene.point(edit grid, pick)
  nearby = scene.cells(edit grid)

  // The last two radii are just on either side of some center.
  to_center =
    (grid.cell_at(middle + vec2(F64(length) / 200.0, 0.5)).quad.center() - middle).length()
  for radius in [0.0, F64(length) / 80.0, to_center - tick, to_center + tick] {
    expected = nearby.filter(cell => {
      center = cell.quad.center()
      (x, y) = (ticks(center.x) - ticks(middle.x), ticks(center.y) - ticks(middle.y))
      ticks(radius) >= 0 and x * x + y * y <= ticks(radius) * ticks(radius)
    })

    expect grid.disc(middle, radius, expected.size) == expected
  }
}

test "a center that's exactly on the edge is in the disc, however far out" (scene: QuickScene) {
  var grid = scene.grid()
  cell = grid.cell_at(scene.middle())
  middle = nearest_tick(cell.quad.center()) + vec2(0.75, -1.0)
  expect grid.disc(middle, 1.25, 2000).has(cell)
  expect not grid.disc(middle, 1.25 - tick, 2000).has(cell)
}
