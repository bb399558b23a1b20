// Ids that a grid doesn't have, and what each kind of refusal says.
import quadgrid { CellId, CornerId, Grid, Problem }
import vectors { vec2 }

fn refusal_of(call: fn(edit Grid) fails Problem) -> Text {
  var grid = Grid(7)
  call(edit grid) catch problem { return "{problem}" }
  panic("the call is refused")
}

test "each of the four refusals says what's wrong" {
  cell = CellId { q: 0, r: 0, direction: :north_east }
  corner = CornerId { q: 0, r: 0, site: :north_east_triangle }
  expect refusal_of((edit grid) => { _ = grid.cell(cell) })
    == "CellId \{ q: 0, r: 0, direction: north_east } "
      + "isn't a cell of a grid with this seed and patch radius"
  expect refusal_of((edit grid) => { _ = grid.cells_around(corner) })
    == "CornerId \{ q: 0, r: 0, site: north_east_triangle } "
      + "isn't a corner of a grid with this seed and patch radius"
  expect refusal_of((edit grid) => { _ = grid.cell_at(vec2(3e9, 0.0)) })
    == "that place is outside the grid's range of about two billion cells each way"
  expect refusal_of((edit grid) => { _ = grid.window(vec2(0.0, 0.0), vec2(1.0, 1.0), 0) })
    == "that area is too large for max_cells"
}
