// Areas that have more cells than are allowed, or nearly so. See also outline_limit.tests.
import quadgrid { Grid, Options, PixelsPerUnit, Rounds, known_after }
import vectors { vec2 }

test "a huge area is too large, even if more cells are allowed than could ever be listed" {
  var grid = Grid(7, Options { patch_radius: each(1, 4, 1 << 29) })
  max_cells = each(0, 2000, 1_000_000_000_000)
  corners = [vec2(-1e9, -1e9), vec2(1e9, -1e9), vec2(1e9, 1e9), vec2(-1e9, 1e9)]
  expect grid.window(corners[0], corners[2], max_cells) fails :too_large
  expect grid.plot(corners, max_cells) fails :too_large
  expect grid.disc(vec2(0.0, 0.0), 1e9, max_cells) fails :too_large
}

test "an area that's large enough to be sized up first is still given if it just fits" {
  var grid = Grid(7, Options { rounds: 0 })
  (corner, middle) = (vec2(100.0, 70.0), vec2(50.0, 35.0))
  triangle = [vec2(0.0, 0.0), vec2(100.0, 0.0), corner]
  (view, board) = (grid.window(triangle[0], corner, 10_000), grid.disc(middle, 50.0, 10_000))
  district = grid.plot(triangle, 10_000)
  expect grid.window(triangle[0], corner, view.size) == view
  expect grid.disc(middle, 50.0, board.size) == board
  expect grid.plot(triangle, district.size) == district
}

test "a disc that README.md says is refused at once is refused before any cell is made" (
  rounds: Rounds,
  pixels_per_unit: PixelsPerUnit?,
  max_cells: u32,
) {
  var grid = Grid(7, Options { rounds, pixels_per_unit })
  radius = 150.0 * F64(rounds + 2) + F64(max_cells).sqrt()
  expect grid.disc(vec2(0.0, 0.0), radius * each(1.0, 1.3, 1000.0), max_cells) fails :too_large
  expect known_after(grid, 0).size == 0
}
