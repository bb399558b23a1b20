// The terms that quadgrid.stet's claims are written in. None of this runs.
part of quadgrid

// Whether two grids have the same seed, patch radius, rounds and pixels, whatever each remembers.
pub spec fn Grid.is_like(self, other: Grid) -> Bool { @recipe() == other.recipe() }

// Where a corner belongs, which depends on nothing that the grid remembers.
spec fn Grid.place_of(self, corner: CornerId) -> Spot { place_of(@recipe(), corner) }

// Whether a cell is cut from a triangle of a patch's hexagon.
pub spec fn Grid.is_in_patch(self, id: CellId, patch: PatchId) -> Bool {
  mesh.is_in_patch(@pairing(), id, patch)
}

pub spec fn Grid.corners_of(self, id: CellId) -> [CornerId; 4] { mesh.corners(@pairing(), id) }

spec fn Grid.has_corner(self, id: CellId, corner: CornerId) -> Bool {
  @has(id) and @corners_of(id).has(corner)
}

// Whether one cell comes just after another, counterclockwise about a corner. It's then beyond the
// side that ends at that corner.
spec fn Grid.follows_around(self, corner: CornerId, id: CellId, next: CellId) -> Bool {
  any index in 0..4 {
    @corners_of(id)[index] == corner
      and mesh.across(@pairing(), id.side((index + 3) % 4)).cell == next
  }
}

// Whether a cell is one of the grid's, with the corners that go with its id, each where it belongs.
pub spec fn Grid.is_true_to(self, cell: Cell) -> Bool {
  @has(cell.id) and cell.corners == @corners_of(cell.id) and every at in 0..4 {
    identical(cell.quad.corners[at], to_point(@place_of(cell.corners[at])))
  }
}

// Whether two sides run between the same two corners, in opposite ways.
spec fn Grid.are_one_side(self, one: Side, other: Side) -> Bool {
  (ours, theirs) = (@corners_of(one.cell), @corners_of(other.cell))
  ours[one.index] == theirs[(other.index + 1) % 4]
    and ours[(one.index + 1) % 4] == theirs[other.index]
}

pub spec fn Grid.is_convex_at(self, corners: [CornerId; 4]) -> Bool {
  [a, b, c, d] = corners
  is_convex(@place_of(a), @place_of(b), @place_of(c), @place_of(d))
}

// Whether a spot is in the cell with these corners. On a side or a corner, it counts as a hair to
// the east, or on a level side, to the north.
spec fn Grid.covers(self, corners: [CornerId; 4], spot: Spot) -> Bool {
  [a, b, c, d] = corners
  encloses(@place_of(a), @place_of(b), @place_of(c), @place_of(d), spot)
}

// Whether crossing one side enters the cell of another, at the far end from it.
spec fn Grid.leads_to(self, exit: Side, next_exit: Side) -> Bool {
  entry = mesh.across(@pairing(), exit)
  entry.cell == next_exit.cell and (entry.index - next_exit.index).abs() == 2
}

spec fn Grid.runs_straight(self, exits: [Side]) -> Bool {
  every at in 1..exits.size { @leads_to(exits[at - 1], exits[at]) }
}

// The side by which a row leaves its cell, some steps after its start. A loop goes round forever,
// and a row that leaves the range stays where it left.
spec fn Grid.exit_after(self, start: Side, steps: Int) -> Side {
  if steps <= 0 { return start }
  before = @exit_after(start, steps - 1)
  if before.cell.is_in_range() { mesh.across(@pairing(), before).opposite() } else { before }
}

spec fn Grid.stays_in_range(self, start: Side, cell_count: Int) -> Bool {
  every steps in 0..cell_count { @exit_after(start, steps).cell.is_in_range() }
}

// Whether some cells are the grid's own, and each comes once.
spec fn Grid.are_true_cells(self, cells: [Cell]) -> Bool {
  cells.all_distinct(cell => cell.id) and every cell in cells { @is_true_to(cell) }
}

// Whether each spot of a window is in one of some cells.
spec fn Grid.fills(self, window: Rect, cells: [Cell]) -> Bool {
  every spot: Spot {
    if window.has(spot) {
      any cell in cells { tiling.has_spot(@recipe(), cell.id, spot) }
    }
  }
}
