// Every point is in exactly one cell. This uses only the public calls, and a geometry of its own.
import quadgrid { Cell, CellId, Grid, Options, Point }
import vectors { vec2 }
import ./helpers { Pixels, Scene, origin_patch, tick, ticks }
import ./unit_square { is_in_unit_square }

// Whether a cell has a point strictly inside it, once that's moved a hair to the east and a far
// smaller one to the north.
fn has_point(cell: Cell, point: Point) -> Bool {
  scale: i128 = 1 << 30
  [0, 1, 2, 3].all(at => {
    (a, b) = (cell.quad.corners[at], cell.quad.corners[(at + 1) % 4])
    x = (ticks(point.x) - ticks(a.x)) * scale * scale + scale
    y = (ticks(point.y) - ticks(a.y)) * scale * scale + 1
    (ticks(b.x) - ticks(a.x)) * y > (ticks(b.y) - ticks(a.y)) * x
  })
}

// The cells that are at most five steps from one, without those that are out of range.
fn cells_near(edit grid: Grid, id: CellId) -> List<Cell> {
  var reached = Set.of([id])
  for _ in 0..5 {
    for each in reached.keys() {
      for index in 0..4 {
        beyond = grid.across(each.side(index)) catch :out_of_range { continue }
        reached.add(beyond.cell)
      }
    }
  }

  var cells = List<Cell>()
  for each in reached { cells.push(grid.cell(each)) }
  cells
}

// A cell's corners and the middles of its sides, and the points one tick from those.
fn hard_points(cell: Cell) -> List<Point> {
  var points = List<Point>()
  for side in 0..4 {
    for share in [0.0, 0.5] {
      point = cell.quad.turned(side).bend(vec2(share, 0.0))
      for at in 0..9 {
        points.push(point + vec2(F64(at % 3 - 1), F64(at / 3 - 1)) * tick)
      }
    }
  }

  points
}

fn expect_one_owner_near(edit grid: Grid, place: Point) {
  middle = grid.cell_at(place)
  nearby = cells_near(edit grid, middle.id)
  for point in [place] + hard_points(middle) {
    expect nearby.filter(cell => has_point(cell, point)) == [grid.cell_at(point)]
  }
}

test "one cell has each point, and cell_at finds it, with pixels, without them and by default" (
  scene: Scene,
  pixels: Pixels,
) {
  var grids = [scene.grid_with(pixels), scene.grid_with(none), Grid(scene.seed)]
  for edit grid in grids { expect_one_owner_near(edit grid, scene.middle()) }
}

test "one cell has each point after many rounds, when corners have drifted furthest" {
  var grid = Grid(-3, Options { patch_radius: each(1, 4, 1 << 29), rounds: 20 })
  expect_one_owner_near(edit grid, vec2(-1e9, 7e8))
}

test "at the rim, a point is refused only if no cell in range has it" {
  seed = each(7, -8)
  var grid = Grid(seed), found = 0, refused = 0
  (q, r) =
    each((1 << 30, 0), (-1 << 30, 0), (0, 1 << 30), (-1 << 30, -1 << 30), (1 << 30, -1 << 30))
  id = [CellId { q, r, direction: :east }, CellId { q, r, direction: :north_east }].filter(
    either => grid.has(either)
  )[0]
  nearby = cells_near(edit grid, id)
  for at in 0..225 {
    point = nearby[0].quad.corners[0] + vec2(F64(at % 15 - 7), F64(at / 15 - 7)) * 0.25
    owners = nearby.filter(cell => has_point(cell, point))
    if owners.is_empty() {
      expect grid.cell_at(point) fails :out_of_range
      refused += 1
    } else {
      expect owners == [grid.cell_at(point)]
      found += 1
    }
  }

  expect found > 20 and refused > 20
}

test "exactly one cell has each point, even on a corner or a side" {
  var grid = Grid(each(1, 2), Options { patch_radius: 2, rounds: each(0, 6) })
  var cells = grid.patch(origin_patch), points = List<Point>()
  for cell in cells {
    for at in 0..9 {
      points.push(cell.quad.bend(vec2(F64(at % 3), F64(at / 3)) / 2.0))
    }
  }

  for at in 0..400 {
    points.push(vec2(F64(at % 20 - 10), F64(at / 20 - 10)) * 0.45)
  }

  for patch in origin_patch.neighbors() { cells.append(grid.patch(patch)) }
  for point in points {
    expect cells.filter(cell => has_point(cell, point)) == [grid.cell_at(point)]
  }
}

test "a point on a line goes to the east, or else to the north" {
  var grid = Grid(each(0..9), Options { rounds: 0 })
  expect grid.cell_at(vec2(0.0, 0.0)) == grid.cell_at(vec2(0.1, 0.001))
}

test "points are found two billion units out, and refused well beyond that" {
  var grid = Grid(4)
  point = vec2(each(-2e9, 0.0, 2e9), each(-2e9, 0.0, 2e9)).normalize_or_zero() * 2e9
  expect grid.cell_at(point).quad.unbend(point) is some(art) and is_in_unit_square(art)
  far = each(-3e9, 8e9, 1e300, F64.infinity(), 0.0 / 0.0)
  expect grid.cell_at(vec2(far, 0.0)) fails :out_of_range
  expect grid.cell_at(vec2(0.0, far)) fails :out_of_range
}
