// Finds the cell under a spot, and the cells of an area, by spreading out from one cell.
part of quadgrid

import ./bounds

// Starts near a spot, and crosses every side that the spot is beyond. Taking just one such side at
// a time could go in circles.
fn Grid.find_cell(edit self, spot: Spot) -> CellId {
  proved require spot.is_exact()
  claim result.is_in_reach() and mesh.is_cell(@pairing(), result)
  claim @covers(@corners_of(result), spot)
  claim @is_like(old self)

  vertex = geometry.vertex_near(spot)
  start = mesh.sides_from(@pairing(), vertex)[0].cell
  var reached: List<CellId> = [start], tried = 0

  // allow(may-not-terminate): it reaches each cell on the straight line from the start to the spot.
  loop {
    invariant every cell in reached { cell.has_headroom() and mesh.is_cell(@pairing(), cell) }

    id = reached[tried]
    if not id.is_in_reach() { panic("the search stays near its spot") }
    spots = @spots(mesh.corners(@pairing(), id))
    exits = geometry.sides_facing(spots, spot)
    if exits.is_empty() { return id }
    for index in exits {
      proof mesh.crossing_back_returns(@pairing(), id.side(index))
      reached.push_unique(mesh.across(@pairing(), id.side(index)).cell)
    }

    tried += 1
  }
}

fn Grid.cells_of(edit self, area: Area, max_cells: Size) -> List<Cell> fails Problem {
  claim if succeeds { @are_true_cells(result) and result.size <= max_cells }
  claim if succeeds and area is :window(window) and window.has(window.corners()[0]) {
    @fills(window, result)
  }

  claim @is_like(old self)

  spots = area.outermost()
  if not spots.all(spot => spot.is_exact()) { fail :out_of_range }
  @relaxation.trim(@cache_limit)
  @check_rim(area, spots)
  if area.is_too_long(max_cells) or area.fewest_cells(@drift()) > max_cells { fail :too_large }
  spot = spots.first() else return []
  cells = @spread(area, [@find_cell(spot)], max_cells, none) else fail :too_large
  cells.sorted_by(cell => ids.order_of(cell.id))
}

// How many cells are tried at the rim. Trying all those along a huge area wouldn't be prompt.
const rim_visits = 2000

// Refuses an area that reaches out of range, before its size is known. The rim is ragged, so that
// can happen between outermost spots that are in range.
fn Grid.check_rim(edit self, area: Area, outermost: [Spot]) fails Problem {
  proved require every spot in outermost { spot.is_exact() }
  claim @is_like(old self)

  var starts = List<CellId>()
  for spot in outermost {
    vertex = geometry.vertex_near(spot)
    if max(vertex.q.abs(), vertex.r.abs()) + @drift() < bounds.max_coordinate { continue }
    id = @find_cell(spot)
    @check_cell(id)
    starts.push(id)
  }

  _ = @spread(area, starts, rim_visits, rim_visits)
}

// How many steps of the lattice a cell's vertex can be from any of the cell's points, or from the
// vertex nearest to one. This rounds up the bound in `tiling.owner_is_the_only_one`.
fn Grid.drift(self) -> Int { 24 * @recipe().last_round() + 2 }

// Visits the starts, and crosses each side that may touch the area. Gives the cells that the area
// gets, or none if that would go over a limit.
fn Grid.spread(
  edit self,
  area: Area,
  starts: [CellId],
  max_cells: Size,
  max_visits: Size?,
) -> List<Cell>? fails Problem {
  proved require every id in starts { @is_searchable(id) }
  claim if succeeds and result is some(cells) { @are_true_cells(cells) and cells.size <= max_cells }
  claim if succeeds and result is some(cells) and area is :window(window) {
    if @starts_in(window, starts) { @fills(window, cells) }
  }

  claim @is_like(old self)

  var reached = Set.of(starts), visited = 0, found = List<Cell>()
  while visited < reached.size {
    invariant @is_like(old self) and every each in reached { @is_searchable(each) }
    invariant 0 <= visited <= reached.size and every each in starts { reached.has(each) }
    invariant @are_true_cells(found) and found.size <= max_cells
    invariant every cell in found { reached.position(cell.id) is some(at) and at < visited }
    invariant if area is :window(window) {
      every at in 0..visited {
        @view(window).is_explored(reached.key_at(at), reached)
          and if @view(window).shows(reached.key_at(at)) {
            found.any(cell => cell.id == reached.key_at(at))
          }
      }
    }

    if max_visits == visited { return none }
    id = reached.key_at(visited)
    if not id.is_in_reach() { panic("the search stays near its area") }
    spots = @spots(mesh.corners(@pairing(), id))
    proof cells_stay_convex(@recipe(), id, @corners_of(id))
    if area.gets(spots) {
      if not id.is_in_range() { fail :out_of_range }
      if found.size == max_cells { return none }
      found.push(@make_cell(id))
    }

    spec before = reached
    for index in 0..4 {
      invariant every each in reached { @is_searchable(each) }
      invariant before.size <= reached.size
        and every at in 0..before.size { reached.key_at(at) == before.key_at(at) }
      invariant if area is :window(window) {
        every done in 0..index {
          if @view(window).is_near(id.side(done)) {
            reached.has(mesh.across(@pairing(), id.side(done)).cell)
          }
        }
      }

      proof mesh.crossing_back_returns(@pairing(), id.side(index))
      if area.touches(Rect(spots[index], spots[(index + 1) % 4])) {
        reached.add(mesh.across(@pairing(), id.side(index)).cell)
      }
    }

    visited += 1
    @trim_midway(visited)
  }

  proof if area is :window(window) and @starts_in(window, starts) {
    windows.search_misses_no_spot(@view(window), reached, starts[0], window.corners()[0])
  }

  found
}

// Whether a cell is one of the grid's, or would be if the range were wider.
spec fn Grid.is_searchable(self, id: CellId) -> Bool {
  id.has_headroom() and mesh.is_cell(@pairing(), id)
}

// Whether some cells are the grid's own, and each comes once.
spec fn Grid.are_true_cells(self, cells: [Cell]) -> Bool {
  cells.all_distinct(cell => cell.id) and every cell in cells { @is_true_to(cell) }
}

// Whether each spot of a window is in one of some cells.
spec fn Grid.fills(self, window: Rect, cells: [Cell]) -> Bool {
  every spot: Spot {
    if window.has(spot) {
      any cell in cells { tiling.has_spot(@recipe(), cell.id, spot) }
    }
  }
}

spec fn Grid.starts_in(self, window: Rect, starts: [CellId]) -> Bool {
  corner = window.corners()[0]
  starts.size > 0 and window.has(corner) and tiling.has_spot(@recipe(), starts[0], corner)
}

spec fn Grid.view(self, window: Rect) -> View { View { recipe: @recipe(), window } }
