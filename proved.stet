// Laws about several calls of the public methods. This file is only here to be proved. The laws
// that need no call to edit a grid are in core/laws.stet.
import ./core/geometry { to_spot }
import ./quadgrid { Cell, CellId, Grid, Options, PatchId, Point, Side, SideIndex }

// Any two patches put a corner that they share at the same point, bit for bit, whatever their
// grids have made or forgotten before.
pub fn patches_agree(
  edit one: Grid,
  edit other: Grid,
  first: PatchId,
  second: PatchId,
) -> ProofOnly<Bool> {
  claim if succeeds and (old one).is_like(old other) { result }

  ours = one.patch(first)
  theirs = other.patch(second)
  proof_only(
    every a in ours {
      every b in theirs { agree_on_corners(a, b) }
    }
  )
}

spec fn agree_on_corners(a: Cell, b: Cell) -> Bool {
  every i in 0..4 {
    every j in 0..4 {
      if a.corners[i] == b.corners[j] { identical(a.quad.corners[i], b.quad.corners[j]) }
    }
  }
}

// The cells on the two sides of a side both have its two corners, with the same ids and points.
pub fn neighbors_meet(edit grid: Grid, side: Side) -> ProofOnly<Bool> {
  claim succeeds == ((old grid).across(side) succeeds)
  claim if succeeds { result }

  beyond = grid.across(side)
  ours = grid.cell(side.cell)
  theirs = grid.cell(beyond.cell)
  proof_only(
    is_same_corner(ours, side.index, theirs, (beyond.index + 1) % 4)
      and is_same_corner(ours, (side.index + 1) % 4, theirs, beyond.index)
  )
}

spec fn is_same_corner(a: Cell, i: SideIndex, b: Cell, j: SideIndex) -> Bool {
  a.corners[i] == b.corners[j] and identical(a.quad.corners[i], b.quad.corners[j])
}

// A cell that one grid gave for a point is the very cell that a new grid gives for its id, if they
// were made with the same seed, patch radius, rounds and pixels per unit.
pub fn saved_id_names_its_cell(
  edit used: Grid,
  point: Point,
  seed: Int,
  options: Options,
  cache_limit: Size,
) -> ProofOnly<Bool> {
  claim if (old used).is_like(Grid(seed, options)) { succeeds and result }

  saved = used.cell_at(point) catch _ { return proof_only(true) }
  var fresh = Grid(seed, Options { ..options, cache_limit })
  again = fresh.cell(saved.id)
  proof_only(identical(again, saved))
}

// A patch lists a cell once if `patch_of` names that patch, and otherwise not at all.
pub fn cell_is_in_one_patch(edit grid: Grid, id: CellId, patch: PatchId) -> ProofOnly<Bool> {
  claim if succeeds { result }

  is_its_own = grid.patch_of(id) == patch
  cells = grid.patch(patch)
  proof_only(cells.count(cell => cell.id == id) == if is_its_own { 1 } else { 0 })
}

// The cell under any point of a window is among the window's cells.
pub fn window_has_the_cell_under_each_point(
  edit grid: Grid,
  corner: Point,
  opposite: Point,
  max_cells: Size,
  point: Point,
) -> ProofOnly<Bool> {
  claim if is_between(corner, opposite, point) { succeeds and result }

  cells = grid.window(corner, opposite, max_cells) catch _ { return proof_only(true) }
  under = grid.cell_at(point)
  proof_only(cells.any(cell => cell.id == under.id))
}

// Whether a point is in the rectangle with two opposite corners, once all three are rounded.
spec fn is_between(corner: Point, opposite: Point, point: Point) -> Bool {
  to_spot(corner) is some(a)
    and to_spot(opposite) is some(b)
    and to_spot(point) is some(spot)
    and min(a.x, b.x) <= spot.x <= max(a.x, b.x)
    and min(a.y, b.y) <= spot.y <= max(a.y, b.y)
}
