// Proves that a search which crosses every side that touches a window reaches the cell under each
// of its spots.
//
// Add up how the sides of the reached cells wind round a spot. Those between two of them
// cancel, and the others miss the window, so the total is the same for all of its spots.
import ../geometry { Spot, is_convex }
import ../ids { CellId, CornerId, Side }
import ../mesh
import ../recipe { Recipe }
import ../rect { Rect }
import ../relaxation { cells_stay_convex, place_of }
import ./tiling { has_spot }
import ./winding { crossing }

// A window on a grid.
pub data View { recipe: Recipe, window: Rect }

spec fn View.corner(self, cell: CellId, index: Int) -> Spot {
  place_of(@recipe, mesh.corners(@recipe.pairing, cell)[index.floor_mod(4)])
}

// Whether the rectangle around a side touches the window.
pub spec fn View.is_near(self, side: Side) -> Bool {
  @window.touches(Rect(@corner(side.cell, side.index), @corner(side.cell, side.index + 1)))
}

// Whether a cell has some spot of the window.
pub spec fn View.shows(self, cell: CellId) -> Bool {
  opaque
  any spot: Spot { @window.has(spot) and has_spot(@recipe, cell, spot) }
}

// Whether each of a cell's sides that's near the window leads to a cell that has been reached.
pub spec fn View.is_explored(self, cell: CellId, reached: Set<CellId>) -> Bool {
  every index in 0..4 {
    if @is_near(cell.side(index)) {
      reached.has(mesh.across(@recipe.pairing, cell.side(index)).cell)
    }
  }
}

pub proof fn search_misses_no_spot(view: View, reached: Set<CellId>, start: CellId, from: Spot) {
  require every cell in reached {
    cell.has_headroom()
      and mesh.is_cell(view.recipe.pairing, cell)
      and view.is_explored(cell, reached)
  }

  require reached.has(start), view.window.has(from), has_spot(view.recipe, start, from)
  claim every spot: Spot {
    if view.window.has(spot) {
      any cell in reached { view.shows(cell) and has_spot(view.recipe, cell, spot) }
    }
  } by {
    cells = reached.keys()
    sides = sides_of(cells)
    prove every side in sides { flows_within(view, sides, side, from, spot) } by {
      prove side == side.cell.side(side.index) and reached.has(side.cell)
      prove view.is_explored(side.cell, reached)
      far_side_has_no_flow(view, side, from, spot)
      prove if view.is_near(side) { reached.has(mesh.across(view.recipe.pairing, side).cell) }
      prove if view.is_near(side) { cells.has(mesh.across(view.recipe.pairing, side).cell) }
    }

    flows_cancel(view, sides, from, spot)
    flows_add_up(view, cells, from, spot)
    prove cells.has(start) and view.owns(start, from)
    prove owners(view, cells, from) >= 1
    owner = cells[cells.find_where(cell => view.owns(cell, spot)) else never]
    prove reached.has(owner) and view.shows(owner)
  }
}

spec fn sides_of(cells: [CellId]) -> [Side] {
  claim every side: Side { result.has(side) == cells.has(side.cell) }
  claim if cells.all_distinct(cell => cell) { result.all_distinct(side => side) }

  last = cells.last() else return []
  sides_of(cells[..cells.size - 1]) + [last.side(0), last.side(1), last.side(2), last.side(3)]
}

spec fn owners(view: View, cells: [CellId], spot: Spot) -> Int {
  cells.count(cell => view.owns(cell, spot))
}

spec fn View.owns(self, cell: CellId, spot: Spot) -> Bool {
  opaque
  cell.has_headroom() and has_spot(@recipe, cell, spot)
}

// A side's crossing, without the part that comes from its ends' lying east of the window. That part
// cancels round any cell.
spec fn net_crossing(window: Rect, a: Spot, b: Spot, spot: Spot) -> Int {
  crossing(a, b, spot)
    - Int(a.x > window.east and a.y <= spot.y)
    + Int(b.x > window.east and b.y <= spot.y)
}

// How that changes between two spots.
spec fn flow(view: View, side: Side, from: Spot, to: Spot) -> Int {
  opaque
  if side.cell.q.abs() >= 1 << 41 or side.cell.r.abs() >= 1 << 41 { return 0 }
  (a, b) = (view.corner(side.cell, side.index), view.corner(side.cell, side.index + 1))
  net_crossing(view.window, a, b, to) - net_crossing(view.window, a, b, from)
}

proof fn far_side_has_no_flow(view: View, side: Side, from: Spot, to: Spot) {
  require side.cell.has_headroom(), view.window.has(from), view.window.has(to)
  claim view.is_near(side) or flow(view, side, from, to) == 0

  (a, b) = (view.corner(side.cell, side.index), view.corner(side.cell, side.index + 1))
  winding.crossing_of_a_clear_side(a, b, from)
  winding.crossing_of_a_clear_side(a, b, to)
}

proof fn shared_side_cancels(view: View, side: Side, from: Spot, to: Spot) {
  require side.cell.has_headroom(), mesh.is_cell(view.recipe.pairing, side.cell)
  claim flow(view, side, from, to) + flow(view, mesh.across(view.recipe.pairing, side), from, to)
    == 0

  mesh.neighbors_share_corners(view.recipe.pairing, side)
  (a, b) = (view.corner(side.cell, side.index), view.corner(side.cell, side.index + 1))
  winding.crossing_back_cancels(a, b, from)
  winding.crossing_back_cancels(a, b, to)
}

// Whether a side is one of the grid's, and any flow that it has is cancelled by one of some sides.
spec fn flows_within(view: View, sides: [Side], side: Side, from: Spot, to: Spot) -> Bool {
  side.cell.has_headroom()
    and mesh.is_cell(view.recipe.pairing, side.cell)
    and (flow(view, side, from, to) == 0 or sides.has(mesh.across(view.recipe.pairing, side)))
}

proof fn flows_cancel(view: View, sides: [Side], from: Spot, to: Spot) {
  require sides.all_distinct(side => side)
  require every side in sides { flows_within(view, sides, side, from, to) }

  decreases sides.size
  claim sides.sum(side => flow(view, side, from, to)) == 0

  last = sides.last() else return
  twin = mesh.across(view.recipe.pairing, last)
  mesh.crossing_back_returns(view.recipe.pairing, last)
  shared_side_cancels(view, last, from, to)
  earlier = sides[..sides.size - 1]
  rest = if earlier.find(twin) is some(at) { earlier.without(at) } else { earlier }
  prove every side: Side {
    rest.has(side) == (sides.has(side) and side != last and side != twin)
  }

  prove every side in rest {
    mesh.across(view.recipe.pairing, side) != last
      and mesh.across(view.recipe.pairing, side) != twin
  } by {
    mesh.crossing_back_returns(view.recipe.pairing, side)
  }

  flows_cancel(view, rest, from, to)
  if earlier.find(twin) is some(at) { sum_without(earlier, at, side => flow(view, side, from, to)) }
}

proof fn flows_round_a_cell(view: View, cell: CellId, from: Spot, to: Spot) {
  require cell.has_headroom(), mesh.is_cell(view.recipe.pairing, cell)
  claim flow(view, cell.side(0), from, to)
      + flow(view, cell.side(1), from, to)
      + flow(view, cell.side(2), from, to)
      + flow(view, cell.side(3), from, to)
    == Int(view.owns(cell, to)) - Int(view.owns(cell, from))

  cells_stay_convex(view.recipe, cell, mesh.corners(view.recipe.pairing, cell))
  (a, b, c, d) =
    (view.corner(cell, 0), view.corner(cell, 1), view.corner(cell, 2), view.corner(cell, 3))
  winding.cell_winds_once(a, b, c, d, from)
  winding.cell_winds_once(a, b, c, d, to)
}

proof fn flows_add_up(view: View, cells: [CellId], from: Spot, to: Spot) {
  require every cell in cells {
    cell.has_headroom() and mesh.is_cell(view.recipe.pairing, cell)
  }

  decreases cells.size
  claim sides_of(cells).sum(side => flow(view, side, from, to))
    == owners(view, cells, to) - owners(view, cells, from)

  last = cells.last() else return
  flows_add_up(view, cells[..cells.size - 1], from, to)
  flows_round_a_cell(view, last, from, to)
}
