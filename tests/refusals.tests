// Ids that a grid doesn't have, and what each kind of refusal says.
import quadgrid { CellId, CornerId, Grid, Options, PatchId, Problem }
import vectors { vec2 }
import ../core/ids { cell_left_of }
import ../core/lattice { Edge }
import ./helpers { origin_patch }

fn refusal_of(call: fn(edit Grid) fails Problem) -> Text {
  var grid = Grid(7)
  call(edit grid) catch problem { return "{problem}" }
  panic("the call is refused")
}

test "each of the four refusals says what's wrong" {
  cell = CellId { q: 0, r: 0, direction: :north_east }
  corner = CornerId { q: 0, r: 0, site: :north_east_triangle }
  expect refusal_of((edit grid) => { _ = grid.cell(cell) })
    == "CellId \{ q: 0, r: 0, direction: north_east } "
      + "isn't a cell of a grid with this seed and patch radius"
  expect refusal_of((edit grid) => { _ = grid.cells_around(corner) })
    == "CornerId \{ q: 0, r: 0, site: north_east_triangle } "
      + "isn't a corner of a grid with this seed and patch radius"
  expect refusal_of((edit grid) => { _ = grid.cell_at(vec2(3e9, 0.0)) })
    == "that place is outside the grid's range of about two billion cells each way"
  expect refusal_of((edit grid) => { _ = grid.window(vec2(0.0, 0.0), vec2(1.0, 1.0), 0) })
    == "that area is too large for max_cells"
}

test "an id that isn't this grid's is refused" {
  var grid = Grid(1), other = Grid(2)
  foreign = other.patch(origin_patch).map(cell => cell.id).filter(id => not grid.has(id))[0]
  expect grid.cell(foreign) fails :no_such_cell(_)
  expect grid.patch_of(foreign) fails :no_such_cell(_)
  expect grid.neighbors(foreign) fails :no_such_cell(_)
  expect grid.row(foreign.side(0), 0) fails :no_such_cell(_)
}

test "an id that's out of range is refused" {
  var grid = Grid(1, Options { patch_radius: each(1, 4, 1 << 29) })
  far = each(Int.min_value(), -(1 << 30) - 1, (1 << 30) + 1, Int.max_value())
  (q, r) = each((far, 0), (0, far), (far, far))
  expect grid.cell(CellId { q, r, direction: :east }) fails :out_of_range
  expect grid.patch(PatchId { q, r }) fails :out_of_range
}

test "a corner that the grid doesn't have is refused" {
  grid = Grid(8)
  for q in 0..20 {
    edge = Edge { q, r: 0, direction: :east }
    is_merged = [edge, edge.next(), edge.left()].any(side => not grid.has(cell_left_of(side)))
    center = CornerId { q, r: 0, site: :north_east_triangle }
    if is_merged {
      expect grid.cells_around(center) fails :no_such_corner(_)
    } else {
      expect grid.cells_around(center).size == 3
    }
  }

  expect grid.cells_around(CornerId {
    q: Int.max_value(),
    r: 0,
    site: :east_edge,
  }) fails :out_of_range

  expect grid.cells_around(CornerId { q: 1 << 30, r: 0, site: :east_edge }) fails :out_of_range
}
