// Where the points that a lookup gives a cell are in its artwork.
import quadgrid { CellId, Grid, Options, Point }
import vectors { vec2 }

fn is_in_square(art: Point) -> Bool { 0.0 <= art.x <= 1.0 and 0.0 <= art.y <= 1.0 }

test "a point on a cell's side, or one that's rounded onto it, is on the artwork's edge" {
  var grid = Grid(7, Options { pixels_per_unit: 16 })
  (point, id, expected) = each(
    (vec2(20.21875, 0.03125), CellId { q: 9, r: 0, direction: :east }, vec2(0.0, 0.125)),
    (vec2(20.2187497, 0.03125), CellId { q: 9, r: 0, direction: :east }, vec2(0.0, 0.125)),
    (vec2(18.78125, 0.09375), CellId { q: 9, r: 0, direction: :north_west }, vec2(1.0, 5.0 / 6.0)),
    (vec2(29.90625, 0.40625), CellId { q: 14, r: 0, direction: :north_east }, vec2(0.5, 1.0)),
  )
  cell = grid.cell_at(point)
  expect cell.id == id
  art = cell.quad.unbend(point) else panic("it's in the cell")
  expect is_in_square(art) and (art - expected).length() <= 1e-6
}

test "a point that's just in the next cell is outside the artwork" {
  var grid = Grid(7, Options { pixels_per_unit: 16 })
  point = vec2(20.2187, 0.03125)
  expect grid.cell_at(point).id == CellId { q: 9, r: 0, direction: :north_east }
  expect grid.cell(CellId { q: 9, r: 0, direction: :east }).quad.unbend(point) is some(art)
    and art.x < 0.0
}
