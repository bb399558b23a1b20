// The rows that run through opposite sides.
import quadgrid { CellId, Grid }

test "a row that crosses itself lists that cell twice, and goes on" {
  row = Grid(7).row(CellId { q: -1, r: -3, direction: :south_east }.side(0), 28)
  crossing = CellId { q: -2, r: -3, direction: :west }
  expect row.exits[3] == crossing.side(1) and row.exits[26] == crossing.side(0)
  expect row.cells().count(id => id == crossing) == 2
  expect row.exits[27] == CellId { q: -2, r: -3, direction: :north_west }.side(1)
  expect not row.is_loop
}
