// The limit on the length of a window's or a plot's outline. test/large_areas.stet times the
// refusals, which takes an optimized build.
import quadgrid { Grid }
import vectors { vec2 }
import ../core/area
import ../core/geometry { Spot, ticks_per_unit, to_point }
import ./helpers { QuickScene, tick }

test "a window or a plot is too long just if its outline is over 4,000 units and 8 for each cell" (
  max_cells: u16,
  x: i32,
  y: i32,
  share: u8,
  spare_ticks: i8,
) {
  half = (2000 + 4 * Int(max_cells)) * ticks_per_unit + spare_ticks
  width = half * share / 255
  a = vec2(F64(x), F64(y))
  b = a + to_point(Spot { x: width, y: width - half })
  corners = [a, vec2(a.x, b.y), b, vec2(b.x, a.y)]
  for outline in [area.window(a, b), area.window(b, a), area.plot(corners)] {
    expect outline.is_too_long(max_cells) == (spare_ticks > 0)
  }
}

test "a plot's outline may be 4,000 units long, and 8 more for each cell allowed" {
  var grid = Grid(7)
  max_cells = each(0, 100)

  // This goes to and fro 100 times, along a slant of 3 to 4.
  end = vec2(12.0, 16.0) * (1.0 + F64(max_cells) / 500.0)
  var points = List.filled_by(200, at => end * F64(at % 2))
  expect grid.plot(points, max_cells) == []
  points[1] += vec2(3.0, 4.0) * tick
  expect grid.plot(points, max_cells) fails :too_large
  expect grid.plot(points, max_cells + 1) == []
}

test "a hair-thin plot of huge length is too large" {
  var grid = Grid(7)
  expect grid.plot([vec2(0.0, 0.0), vec2(1e9, 5e8), vec2(tick, 0.0)], 2000) fails :too_large
}

test "a window that's a very long line is too large" {
  var grid = Grid(7)
  expect grid.window(vec2(-1e9, 0.0), vec2(1e9, 0.0), 1_000_000) fails :too_large
  expect grid.window(vec2(0.0, 0.0), vec2(0.0, 1e4), 100) fails :too_large
}

test "a long window that's out of range is refused for that, and not for its length" {
  var grid = Grid(7)
  expect grid.window(vec2(0.0, 0.0), vec2(each(3e9, 1e10), 0.0), 1_000_000) fails :out_of_range
}

test "a window that's a line is given if its cells are allowed" {
  var grid = Grid(7)
  (origin, east) = (vec2(0.0, 0.0), vec2(1000.0, 0.0))
  expect grid.window(origin, east, 1283).size == 1283
  expect grid.window(origin, east, 1282) fails :too_large
  expect grid.window(origin, vec2(0.0, 1000.0), 1282).size == 1282
}

// So a window that's refused for its length would have had too many cells anyway.
test "a window that's a line has more than one cell for each 4 units" (
  scene: QuickScene,
  is_level: Bool,
) {
  var grid = scene.grid()
  end = scene.middle() + if is_level { vec2(40.0, 0.0) } else { vec2(0.0, 40.0) }
  expect grid.window(scene.middle(), end, 100).size > 10
}
