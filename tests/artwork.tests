// Where the points of a grid's cells are in their artwork. core/quad.tests tries other shapes.
import quadgrid { CellId, Direction, Grid, Options, Point, Quad }
import vectors { vec2 }
import ./helpers { QuickScene, SmallScene, nearest_tick, tick }
import ./unit_square { is_in_unit_square }

test "a point on a cell's side, or one that's rounded onto it, is on the artwork's edge" {
  var grid = Grid(7, Options { pixels_per_unit: 16 })
  (point, id, expected) = each(
    (vec2(20.21875, 0.03125), CellId { q: 9, r: 0, direction: :east }, vec2(0.0, 0.125)),
    (vec2(20.2187497, 0.03125), CellId { q: 9, r: 0, direction: :east }, vec2(0.0, 0.125)),
    (vec2(18.78125, 0.09375), CellId { q: 9, r: 0, direction: :north_west }, vec2(1.0, 5.0 / 6.0)),
    (vec2(29.90625, 0.40625), CellId { q: 14, r: 0, direction: :north_east }, vec2(0.5, 1.0)),
  )
  cell = grid.cell_at(point)
  expect cell.id == id
  art = cell.quad.unbend(point) else panic("it's in the cell")
  expect is_in_unit_square(art) and (art - expected).length() <= 1e-6
}

test "a point that's just in the next cell is outside the artwork" {
  var grid = Grid(7, Options { pixels_per_unit: 16 })
  point = vec2(20.2187, 0.03125)
  expect grid.cell_at(point).id == CellId { q: 9, r: 0, direction: :north_east }
  expect grid.cell(CellId { q: 9, r: 0, direction: :east }).quad.unbend(point) is some(art)
    and art.x < 0.0
}

// Points at the corners and along the sides, and up to a tick from those, in quarters of one.
fn around_sides(quad: Quad, along: u8) -> List<Point> {
  [0, 1, 2, 3].flat_map(side => {
    [0.0, 0.5, F64(along) / 255.0].flat_map(share => {
      point = quad.turned(side).bend(vec2(share, 0.0))
      List.filled_by(9 * 9, at => point + vec2(F64(at % 9 - 4), F64(at / 9 - 4)) * (tick / 4.0))
    })
  })
}

// Bending the answer back shows that it's the right point of the square, and not just any.
fn expect_in_artwork(quad: Quad, point: Point) {
  for turns in 0..4 {
    tile = quad.turned(turns)
    art = tile.unbend(point) else panic("it's in the cell")
    expect is_in_unit_square(art)
    expect (tile.bend(art) - point).length() < 2.0 * tick
  }
}

test "any point that a lookup puts in a cell unbends into its unit square, however it's turned" (
  scene: QuickScene,
  along: u8,
) {
  var grid = scene.grid()
  for point in around_sides(grid.cell_at(scene.middle()).quad, along) {
    expect_in_artwork(grid.cell_at(point).quad, point)
  }
}

// No seed is known to give these, but a cell only has to be convex.
test "a shape's points unbend into its unit square at an all but straight corner, and a sharp one" (
  along: u8,
) {
  (a, b, c) = (vec2(0.0, 0.0), vec2(1.0, 0.25), vec2(0.25, 1.0))
  for last in [c / 2.0 - vec2(tick, 0.0), vec2(-1000.0 * tick, 1000.0 * tick), vec2(-40.0, -9.0)] {
    quad = Quad { corners: [a, b, c, last] }
    for point in around_sides(quad, along) {
      rounded = nearest_tick(point)
      if heights_over_sides(quad, rounded).all(height => height >= 0.0) {
        expect_in_artwork(quad, point)
      }
    }
  }
}

// How far a point is on the inner side of each side's line.
fn heights_over_sides(quad: Quad, point: Point) -> List<F64> {
  [0, 1, 2, 3].map(side => {
    [from, to, _, _] = quad.turned(side).corners
    (to - from).cross(point - from) / (to - from).length()
  })
}

test "a point over 0.00001 units outside a cell is outside its artwork" (
  scene: QuickScene,
  along: u8,
) {
  var grid = scene.grid()
  quad = grid.cell_at(scene.middle()).quad
  for turns in 0..4 {
    tile = quad.turned(turns)
    outward = (tile.corners[0] - tile.corners[1]).perpendicular().normalize_or_zero()
    for share in [-0.00002, 0.0, F64(along) / 255.0, 1.0, 1.00002] {
      for gap in [0.0, 0.0000101, 0.000012, 0.001, 1.0] {
        point = tile.bend(vec2(share, 0.0)) + outward * gap
        if heights_over_sides(quad, point).all(height => height >= -0.00001) { continue }
        for art in [0, 1, 2, 3].filter_map(more => quad.turned(more).unbend(point)) {
          expect not is_in_unit_square(art)
        }
      }
    }
  }
}

test "a point of a cell's artwork is found in that cell" (scene: SmallScene, x: u8, y: u8) {
  var grid = scene.grid()
  art = vec2(F64(x) + 1.0, F64(y) + 1.0) / 257.0
  for cell in grid.patch(scene.patch()) {
    point = cell.quad.bend(art)
    expect grid.cell_at(point) == cell
    expect cell.quad.unbend(point) is some(back) and (back - art).length() < 1e-5
  }
}

test "artwork reaches every point of a cell" (seed: Int, x: i16, y: i16) {
  var grid = Grid(seed)
  for at in 0..64 {
    // These are whole ticks, so `cell_at` doesn't round them into another cell.
    point = vec2(F64(x), F64(y)) / 1024.0 + vec2(F64(at % 8), F64(at / 8)) * 0.375
    quad = grid.cell_at(point).quad
    art = quad.unbend(point) else panic("some point of the artwork lands there")
    expect is_in_unit_square(art)
    expect (quad.bend(art) - point).length() < 1e-12
  }
}

test "the proofs about artwork cover the farthest cells" {
  var grid = Grid(1)
  (q, r) = (each(-1 << 30, 1 << 30), each(-1 << 30, 1 << 30))
  for direction in Direction.all {
    id = CellId { q, r, direction }
    if not grid.has(id) { continue }
    expect grid.cell(id).quad.corners.all(point => point.max_abs_component() <= 4e9)
  }
}
