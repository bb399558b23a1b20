// The rows that run through opposite sides.
import quadgrid { CellId, Grid, Row, SideIndex }
import ./helpers { SmallScene, ends, origin_patch }

test "a row that crosses itself lists that cell twice, and goes on" {
  row = Grid(7).row(CellId { q: -1, r: -3, direction: :south_east }.side(0), 28)
  crossing = CellId { q: -2, r: -3, direction: :west }
  expect row.exits[3] == crossing.side(1) and row.exits[26] == crossing.side(0)
  expect row.cells().count(id => id == crossing) == 2
  expect row.exits[27] == CellId { q: -2, r: -3, direction: :north_west }.side(1)
  expect not row.is_loop
}

test "a row's exits don't touch, and it can be followed back" (
  scene: SmallScene,
  index: SideIndex,
) {
  var grid = scene.grid()
  start = grid.patch(scene.patch())[0].id.side(index)
  row = grid.row(start, 30)
  expect row.exits[0] == start and Set.of(row.exits).size == row.exits.size
  for at in 1..row.exits.size {
    (entry, exit) = (row.exits[at - 1], row.exits[at])
    (a, b) = ends(grid.cell(entry.cell), entry.index)
    (c, d) = ends(grid.cell(exit.cell), exit.index)
    expect not Set.of([a, b]).has_any(Set.of([c, d]))
  }

  back = grid.row(row.exits[row.exits.size - 1].opposite(), row.exits.size)
  expect back.cells() == row.cells().reversed() and back.is_loop == row.is_loop
}

test "a row that closes is a loop if all of it fits" {
  var grid = Grid(3)
  rows = grid.patch(origin_patch).map(cell => grid.row(cell.id.side(0), 200))
  ring = rows.filter(row => row.is_loop)[0]
  (start, size) = (ring.exits[0], ring.exits.size)
  expect grid.row(start, each(size, size + 1, 3 * size)) == ring
  expect grid.row(start, size - 1) == Row { exits: ring.exits[..size - 1], is_loop: false }
  expect grid.row(start, 0) == Row { exits: [], is_loop: false }
}
