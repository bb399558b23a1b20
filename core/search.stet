// Finds the cell under a spot, and the cells of an area, by spreading out from one cell.
part of quadgrid

import ./bounds

// Starts near a spot, and crosses every side that the spot is beyond. Taking just one such side at
// a time could go in circles.
fn Grid.find_cell(edit self, spot: Spot) -> CellId {
  proved require spot.is_exact()
  claim result.is_in_reach() and mesh.is_cell(@pairing(), result)
  claim @covers(@corners_of(result), spot)
  claim @is_like(old self)

  vertex = geometry.vertex_near(spot)
  start = mesh.sides_from(@pairing(), vertex)[0].cell
  var reached: List<CellId> = [start], tried = 0

  // allow(may-not-terminate): it reaches each cell on the straight line from the start to the spot.
  loop {
    invariant every cell in reached { cell.has_headroom() and mesh.is_cell(@pairing(), cell) }

    id = reached[tried]
    if not id.is_in_reach() { panic("the search stays near its spot") }
    spots = @spots(mesh.corners(@pairing(), id))
    exits = geometry.sides_facing(spots, spot)
    if exits.is_empty() { return id }
    for index in exits {
      proof mesh.crossing_back_returns(@pairing(), id.side(index))
      reached.push_unique(mesh.across(@pairing(), id.side(index)).cell)
    }

    tried += 1
  }
}

// An area is refused as out of range before it's refused as too large, and the quick tests of each
// come first. The one exception is a cell out of range that only the full search would come to.
fn Grid.cells_of(edit self, area: Area, max_cells: Size) -> List<Cell> fails Problem {
  claim if succeeds { @are_true_cells(result) and result.size <= max_cells }
  claim if succeeds and area is :window(window) and window.has(window.corners()[0]) {
    @fills(window, result)
  }

  claim @is_like(old self)

  outermost = area.outermost()
  if not outermost.all(spot => spot.is_exact()) { fail :out_of_range }
  @trim_cache()
  if @leaves_range(area, outermost) { fail :out_of_range }
  if area.is_too_long(max_cells) { fail :too_large }
  if area.fewest_cells(@drift()) > max_cells { fail :too_large }
  spot = outermost.first() else return []
  @spread(area, @find_cell(spot), max_cells).sorted_by(cell => ids.order_of(cell.id))
}

// Whether a spot is so far out that its cell could be on the rim of the range, or beyond it.
fn Grid.may_be_at_rim(self, spot: Spot) -> Bool {
  vertex = geometry.vertex_near(spot)
  max(vertex.q.abs(), vertex.r.abs()) + @drift() >= bounds.max_coordinate
}

// How many steps of the lattice a cell's vertex can be from any of the cell's points, or from the
// vertex nearest to one. This rounds up the bound in `tiling.owner_is_the_only_one`.
fn Grid.drift(self) -> Int { 24 * @recipe().last_round() + 2 }

// How many cells are tried at the rim. Trying all those along a huge area wouldn't be prompt.
const rim_visits = 2000

// Whether one of an area's outermost spots is out of range, or a cell that it gets near those is.
// The rim is ragged, so that can happen between outermost spots that are in range.
fn Grid.leaves_range(edit self, area: Area, outermost: [Spot]) -> Bool {
  proved require every spot in outermost { spot.is_exact() }
  claim @is_like(old self)

  var reached = Set<CellId>(), visited = 0
  for spot in outermost {
    invariant @is_like(old self) and every each in reached { @is_searchable(each) }

    if not @may_be_at_rim(spot) { continue }
    id = @find_cell(spot)
    if not id.is_in_range() { return true }
    reached.add(id)
  }

  while visited < min(reached.size, rim_visits) {
    id = reached.key_at(visited)
    if @visit(area, id, edit reached) and not id.is_in_range() { return true }
    visited += 1
    @trim_during_search(visited)
  }

  false
}

// Gives the cells that an area gets, by visiting all that can be reached from one. It stops at the
// first that's out of range, or is one too many.
fn Grid.spread(edit self, area: Area, start: CellId, max_cells: Size) -> List<Cell> fails Problem {
  proved require @is_searchable(start)
  claim if succeeds { @are_true_cells(result) and result.size <= max_cells }
  claim if succeeds and area is :window(window) and @starts_in(window, start) {
    @fills(window, result)
  }

  claim @is_like(old self)

  var reached = Set.of([start]), visited = 0, found = List<Cell>()
  while visited < reached.size {
    invariant @is_like(old self) and every each in reached { @is_searchable(each) }
    invariant 0 <= visited <= reached.size and reached.has(start)

    // The cells found so far are visited ones, and a window has missed none of those.
    invariant @are_true_cells(found) and found.size <= max_cells
    invariant every cell in found { reached.position(cell.id) is some(at) and at < visited }
    invariant if area is :window(window) {
      every at in 0..visited {
        @view(window).is_explored(reached.key_at(at), reached)
          and if @view(window).shows(reached.key_at(at)) {
            found.any(cell => cell.id == reached.key_at(at))
          }
      }
    }

    id = reached.key_at(visited)
    if @visit(area, id, edit reached) {
      if not id.is_in_range() { fail :out_of_range }
      if found.size == max_cells { fail :too_large }
      found.push(@make_cell(id))
    }

    visited += 1
    @trim_during_search(visited)
  }

  proof if area is :window(window) and @starts_in(window, start) {
    windows.search_misses_no_spot(@view(window), reached, start, window.corners()[0])
    prove every id in reached {
      if @view(window).shows(id) { found.any(cell => cell.id == id) }
    }
  }

  found
}

// One step of a search. It reaches across each side of a cell that may touch the area, and says
// whether the area gets that cell.
fn Grid.visit(edit self, area: Area, id: CellId, edit reached: Set<CellId>) -> Bool {
  proved require @is_searchable(id), every each in reached { @is_searchable(each) }
  claim every each in reached { @is_searchable(each) }
  claim begins_with(reached, old reached)
  claim if area is :window(window) { @view(window).is_explored(id, reached) }
  claim if area is :window(window) and @view(window).shows(id) { result }
  claim @is_like(old self)

  if not id.is_in_reach() { panic("the search stays near its area") }
  spots = @spots(mesh.corners(@pairing(), id))
  for index in 0..4 {
    invariant every each in reached { @is_searchable(each) }
    invariant if area is :window(window) {
      every done in 0..index {
        if @view(window).is_near(id.side(done)) {
          reached.has(mesh.across(@pairing(), id.side(done)).cell)
        }
      }
    }

    proof mesh.crossing_back_returns(@pairing(), id.side(index))
    if area.touches(Rect(spots[index], spots[(index + 1) % 4])) {
      reached.add(mesh.across(@pairing(), id.side(index)).cell)
    }
  }

  proof cells_stay_convex(@recipe(), id, @corners_of(id))
  area.gets(spots)
}

// The claims above are written in these terms.

// Whether a set has all of an earlier one's cells, in the same places.
spec fn begins_with(reached: Set<CellId>, earlier: Set<CellId>) -> Bool {
  earlier.size <= reached.size
    and (every each in earlier { reached.has(each) })
    and every at in 0..earlier.size { reached.key_at(at) == earlier.key_at(at) }
}

spec fn Grid.starts_in(self, window: Rect, start: CellId) -> Bool {
  corner = window.corners()[0]
  window.has(corner) and tiling.has_spot(@recipe(), start, corner)
}

// Whether a cell is one of the grid's, or would be if the range were wider.
spec fn Grid.is_searchable(self, id: CellId) -> Bool {
  id.has_headroom() and mesh.is_cell(@pairing(), id)
}

spec fn Grid.view(self, window: Rect) -> View { View { recipe: @recipe(), window } }
