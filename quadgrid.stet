// An endless, gently irregular grid of four-sided cells.
//
// A seed and the options decide everything about a grid, so it needn't be saved, and its parts can
// be asked for in any order. A cell is about one unit across. "Counterclockwise" and the compass
// assume that y points north.
//
// This file has the public types and calls. Their claims' terms are in core/terms.stet.

pub module

part core/cache, core/cells, core/laws, core/pieces, core/proofs/rows, core/search, core/terms

import ./core/area { Area }
import ./core/batches
import ./core/borders { is_border, times_in }
import ./core/bounds
import ./core/geometry { Spot, encloses, is_convex, to_point, to_spot }
import ./core/ids
import ./core/lattice
import ./core/mesh
import ./core/pairing { Pairing }
import ./core/patches
import ./core/problem
import ./core/proofs/tiling
import ./core/proofs/windows { View }
import ./core/quad
import ./core/recipe { Recipe }
import ./core/rect { Rect }
import ./core/relaxation { Relaxation, cells_stay_convex, place_of }

pub type PatchId = patches.PatchId
pub type PatchRadius = patches.Radius
pub type CellId = ids.CellId
pub type Direction = lattice.Direction
pub type CornerId = ids.CornerId
pub type Site = ids.Site
pub type Side = ids.Side
pub type SideIndex = ids.SideIndex
pub type Point = quad.Point
pub type Quad = quad.Quad
pub type Problem = problem.Problem
pub type Rounds = recipe.Rounds
pub type PixelsPerUnit = geometry.PixelsPerUnit

pub data Options {
  // The number of triangles along a patch's side. A patch has about 13 times its square in cells.
  patch_radius: PatchRadius = 4,
  // How often each corner is nudged. This moves corners, and changes no id.
  rounds: Rounds = 6,
  // How many finished corners the grid is sure to remember. With those that it has only partly
  // nudged, it may hold twice this, and what two calls need. This changes no answer.
  cache_limit: Size = 100_000,
  // Gives each corner one last nudge, to the nearest whole pixel. Like any nudge, that's refused if
  // a cell would stop being convex, which happens at 2, and rarely at 4. Positions are still in
  // units.
  pixels_per_unit: PixelsPerUnit? = none,
}

// corners[i] names the corner that's at quad.corners[i]. They go counterclockwise.
pub data Cell { id: CellId, corners: [CornerId; 4], quad: Quad }

// The side by which a row leaves each of its cells, in order. A row may cross itself, and then has
// that cell twice. If it's a loop, the last exit leads into the first cell. If not, the row goes
// on.
pub data Row { exits: List<Side>, is_loop: Bool }

pub fn Row.cells(self) -> List<CellId> { @exits.map(exit => exit.cell) }

// Cells that join across sides, in the order that a patch has them, and the loops around them.
pub data Piece { cells: List<CellId>, outer: Loop, holes: List<Loop> }

// sides[i] belongs to a cell of the piece, which is on its left. It runs from points[i] to the next
// point, and the last side runs back to the first.
pub data Loop { sides: List<Side>, points: List<Point> }

// The methods that give positions edit the grid, but only to remember their work.
pub type Grid {
  relaxation: Relaxation,
  cache_limit: Size,
  // How many corners it had after the first job since any were forgotten. See core/cache.stet.
  size_after_first_job: Size? = none,
}

pub fn Grid.new(seed: Int, options: Options = Options {}) -> Grid {
  Options { patch_radius, rounds, cache_limit, pixels_per_unit } = options
  pairing = Pairing { seed, radius: patch_radius }
  Grid { relaxation: Relaxation(Recipe { pairing, rounds, pixels_per_unit }), cache_limit }
}

// Whether an id names one of this grid's cells. An id from another seed may, by chance.
pub fn Grid.has(self, id: CellId) -> Bool {
  claim never panics except ["deep recursion"]
  claim terminates

  id.is_in_range() and mesh.is_cell(@pairing(), id)
}

pub fn Grid.cell(edit self, id: CellId) -> Cell fails Problem {
  claim succeeds == @has(id)
  claim if succeeds { result.id == id and @is_true_to(result) }
  claim if succeeds { @is_convex_at(result.corners) }
  claim @is_like(old self)

  @check_cell(id)
  @trim_cache()
  @make_cell(id)
}

// The cells of one hexagonal patch, always in the same order.
pub fn Grid.patch(edit self, id: PatchId) -> List<Cell> fails Problem {
  claim succeeds == patches.is_in_range(id, @pairing().radius)
  claim if succeeds {
    every cell in result { @is_true_to(cell) and @is_convex_at(cell.corners) }
  }

  // It lists each of the patch's cells once, and no others.
  claim if succeeds {
    every cell_id: CellId {
      result.any(cell => cell.id == cell_id) == (@has(cell_id) and @is_in_patch(cell_id, id))
    }
  }

  claim if succeeds { result.all_distinct(cell => cell.id) }
  claim @is_like(old self)

  if not patches.is_in_range(id, @pairing().radius) { fail :out_of_range }
  @trim_cache()
  var cells = List<Cell>()
  cell_ids = mesh.cells_in(@pairing(), id)
  for done, cell_id in cell_ids {
    invariant cells.size == done and every at, cell in cells { cell.id == cell_ids[at] }

    cells.push(@make_cell(cell_id))
  }

  cells
}

// The cell under a point, which is first rounded to about a millionth of a unit.
pub fn Grid.cell_at(edit self, point: Point) -> Cell fails Problem {
  claim if succeeds {
    to_spot(point) is some(spot) and @covers(result.corners, spot)
  }

  // No other cell has the point, and it's refused only if none has.
  claim every other: CellId {
    if to_spot(point) is some(spot) and @has(other) and @covers(@corners_of(other), spot) {
      succeeds and result.id == other
    }
  }

  claim if to_spot(point) is some(spot) and spot.is_within(2_000_000_000) { succeeds }
  claim if succeeds { @is_true_to(result) and @is_convex_at(result.corners) }
  claim @is_like(old self)

  spot = to_spot(point) else fail :out_of_range
  @trim_cache()
  id = @find_cell(spot)
  proof tiling.owner_is_the_only_one(@recipe(), id, spot)
  @check_cell(id)
  @make_cell(id)
}

// The cells that have any point of the upright rectangle with two opposite corners, edges included.
//
// An area's points are first rounded as `cell_at` rounds them, and its cells come in the order that
// a patch has them. It's refused if it reaches out of range, or else if it has over `max_cells`.
// A window or a plot is also too large if its outline is longer than 4,000 units and 8 for each of
// `max_cells`.
pub fn Grid.window(edit self, corner: Point, opposite: Point, max_cells: Size) -> List<Cell>
    fails Problem {
  claim if succeeds { @are_true_cells(result) and result.size <= max_cells }
  claim if succeeds {
    to_spot(corner) is some(a) and to_spot(opposite) is some(b) and @fills(Rect(a, b), result)
  }

  claim @is_like(old self)

  @cells_of(area.window(corner, opposite), max_cells)
}

// The cells whose centers are no farther than `radius` from the middle. See `window` for the rest.
pub fn Grid.disc(edit self, middle: Point, radius: F64, max_cells: Size) -> List<Cell>
    fails Problem {
  claim if succeeds { @are_true_cells(result) and result.size <= max_cells }
  claim @is_like(old self)

  @cells_of(area.disc(middle, radius), max_cells)
}

// The cells whose centers are inside a closed outline, by the odd-even rule. A center that's on it
// counts as a hair to the east, or on a level edge, to the north. See `window` for the rest.
pub fn Grid.plot(edit self, points: [Point], max_cells: Size) -> List<Cell> fails Problem {
  claim if succeeds { @are_true_cells(result) and result.size <= max_cells }
  claim @is_like(old self)

  @cells_of(area.plot(points), max_cells)
}

pub fn Grid.patch_of(self, id: CellId) -> PatchId fails Problem {
  claim never panics except ["deep recursion"]
  claim terminates
  claim succeeds == @has(id)
  claim if succeeds {
    every patch: PatchId { (patch == result) == @is_in_patch(id, patch) }
  }

  @check_cell(id)
  prove every patch: PatchId {
    (patches.patch_of(ids.first_edge(id), @pairing().radius) == patch) == @is_in_patch(id, patch)
  } by {
    patches.patches_are_hexagons(patch, @pairing().radius, ids.first_edge(id))
  }

  patches.patch_of(ids.first_edge(id), @pairing().radius)
}

// Steps across a side. The result is the same side, as the cell beyond it has it.
pub fn Grid.across(self, side: Side) -> Side fails Problem {
  claim never panics except ["deep recursion"]
  claim terminates
  claim succeeds == (@has(side.cell) and mesh.across(@pairing(), side).cell.is_in_range())
  claim if succeeds {
    result == mesh.across(@pairing(), side) and @has(result.cell)
  }

  claim if succeeds { @are_one_side(side, result) }

  @check_cell(side.cell)
  proof mesh.crossing_back_returns(@pairing(), side)
  proof mesh.neighbors_share_corners(@pairing(), side)
  beyond = mesh.across(@pairing(), side)
  if not beyond.cell.is_in_range() { fail :out_of_range }
  beyond
}

// The cells beyond sides 0, 1, 2 and 3.
pub fn Grid.neighbors(self, id: CellId) -> [CellId; 4] fails Problem {
  claim never panics except ["deep recursion"]
  claim terminates
  claim succeeds == every index in 0..4 { @across(id.side(index)) succeeds }
  claim if succeeds {
    every index in 0..4 { result[index] == @across(id.side(index)).cell }
  }

  [
    @across(id.side(0)).cell,
    @across(id.side(1)).cell,
    @across(id.side(2)).cell,
    @across(id.side(3)).cell,
  ]
}

// Follows the row that leaves a cell by one side, and each later cell by the side opposite the one
// it came in by. It stops when it closes, or has `max_cells` cells. For the other way along the
// same row, pass `start.opposite()`.
pub fn Grid.row(self, start: Side, max_cells: Size) -> Row fails Problem {
  claim never panics except ["deep recursion"]
  claim terminates
  claim if @has(start.cell) and @stays_in_range(start, max_cells) { succeeds }
  claim if succeeds {
    @has(start.cell) and every exit in result.exits { @has(exit.cell) }
  }

  claim if succeeds and max_cells > 0 { result.exits.first() == start }
  claim if succeeds { @runs_straight(result.exits) }
  claim if succeeds { result.exits.size <= max_cells }
  claim if succeeds { result.is_loop or result.exits.size == max_cells }

  // It never goes round twice, and it's a loop exactly when its last exit leads back to the start.
  claim if succeeds { result.exits.all_distinct(side => side) }
  claim if succeeds {
    result.is_loop == (result.exits.last() is some(last) and @leads_to(last, start))
  }

  @check_cell(start.cell)
  var exits = List<Side>(), exit = start
  while exits.size < max_cells {
    invariant if exits.last() is some(last) {
      exits[0] == start and @leads_to(last, exit) and exit != start
    } else {
      exit == start
    }

    invariant exit == @exit_after(start, exits.size) and mesh.is_cell(@pairing(), exit.cell)
    invariant @runs_straight(exits) and every earlier in exits { @has(earlier.cell) }
    invariant exits.all_distinct(side => side)

    // Only the cells that are listed have to be in range, and not the one after them.
    if not exit.cell.is_in_range() { fail :out_of_range }
    proof only_the_start_comes_again(self, exits, exit)
    proof mesh.crossing_back_returns(@pairing(), exit)
    exits.push(exit)
    exit = mesh.across(@pairing(), exit).opposite()
    if exit == start { return Row { exits, is_loop: true } }
  }

  Row { exits, is_loop: false }
}

// The three to six cells that meet at a corner, counterclockwise.
pub fn Grid.cells_around(self, corner: CornerId) -> List<CellId> fails Problem {
  claim never panics except ["deep recursion"]
  claim terminates
  claim if succeeds {
    every id: CellId { result.has(id) == @has_corner(id, corner) }
  }

  claim if succeeds { 3 <= result.size <= 6 and result.all_distinct(id => id) }
  claim if succeeds {
    every at, id in result { @follows_around(corner, id, result[(at + 1) % result.size]) }
  }

  // It only refuses a corner at the very rim of the range, or one that no cell has.
  claim if fails and max(corner.q.abs(), corner.r.abs()) < bounds.max_coordinate - 1 {
    every id: CellId { not @has_corner(id, corner) }
  }

  if not bounds.is_in_range(corner.q, corner.r) { fail :out_of_range }
  proof mesh.sides_make_a_ring(@pairing(), corner)
  proof mesh.ring_misses_no_cell(@pairing(), corner)
  cells = mesh.sides_from(@pairing(), corner).map(side => side.cell)
  if cells.is_empty() { fail :no_such_corner(corner) }
  if not cells.all(cell => cell.is_in_range()) { fail :out_of_range }
  cells
}

// The pieces that some cells make, each with its borders. The ids may repeat, and their order
// changes nothing.
pub fn Grid.pieces(edit self, cells: [CellId]) -> List<Piece> fails Problem {
  claim succeeds == cells.all(id => @has(id))
  claim if succeeds {
    every id: CellId {
      result.count(piece => piece.cells.has(id)) == Int(cells.has(id))
    }
  }

  // Each side between a chosen cell and an unchosen one is walked once, and no other side is.
  claim if succeeds {
    every side: Side {
      result.sum(piece => piece.times_walked(side)) == Int(is_border(@pairing(), cells, side))
    }
  }

  claim if succeeds {
    every piece in result { has_true_loops(@recipe(), piece) }
  }

  claim @is_like(old self)

  chosen = Set.of(cells.sorted_by(ids.order_of))
  for id in chosen { @check_cell(id) }
  prove every id: CellId { chosen.keys().has(id) == cells.has(id) }
  @make_pieces(chosen)
}
