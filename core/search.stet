// Finds the cells of an area, by spreading out from one of them.
part of quadgrid

fn Grid.cells_of(edit self, area: Area, max_cells: Size) -> List<Cell> fails Problem {
  @relaxation.trim(@cache_limit)
  var starts = List<CellId>()
  for spot in area.outermost() {
    if not spot.is_in_reach() { fail :out_of_range }
    id = @find_cell(spot)
    @check_cell(id)
    starts.push(id)
  }

  if area.is_too_long(max_cells) { fail :too_large }
  found = @spread(area, starts.first_items(1), max_cells) else fail :too_large
  var cells = List<Cell>()
  for id in found.sorted_by(ids.order_of) { cells.push(@make_cell(id)) }
  cells
}

// Visits the starts, and crosses each side that may touch the area. Gives the cells that the area
// gets, or none if they're too many.
fn Grid.spread(edit self, area: Area, starts: [CellId], max_cells: Size) -> List<CellId>?
    fails Problem {
  var reached = Set.of(starts), visited = 0, found = List<CellId>()
  while visited < reached.size {
    id = reached.key_at(visited)
    outline = @spots(mesh.corners(@pairing(), id))
    if area.gets(outline) {
      if not id.is_in_range() { fail :out_of_range }
      if found.size == max_cells { return none }
      found.push(id)
    }

    for index in 0..4 {
      if area.touches(Rect(outline[index], outline[(index + 1) % 4])) {
        reached.add(mesh.across(@pairing(), id.side(index)).cell)
      }
    }

    visited += 1
  }

  found
}
