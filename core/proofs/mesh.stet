// Proves that the cells, sides and corners of the mesh agree about which of them touch.
part of mesh

pub proof fn crossing_back_returns(pairing: Pairing, side: Side) {
  require side.cell.has_headroom(), is_cell(pairing, side.cell)
  claim is_cell(pairing, across(pairing, side).cell)
  claim across(pairing, side).cell != side.cell
  claim across(pairing, across(pairing, side)) == side

  edge = first_edge(side.cell)
  pairs_are_apart(pairing, edge.left())
  pairs_are_apart(pairing, edge.right().right())
  pairs_are_apart(pairing, edge.reversed().right().right())
}

pub proof fn neighbors_share_corners(pairing: Pairing, side: Side) {
  require side.cell.has_headroom(), is_cell(pairing, side.cell)

  spec beyond = across(pairing, side)
  spec ours = corners(pairing, side.cell)
  spec theirs = corners(pairing, beyond.cell)
  claim ours[side.index] == theirs[(beyond.index + 1) % 4]
  claim ours[(side.index + 1) % 4] == theirs[beyond.index]

  edge = first_edge(side.cell)
  pairs_are_apart(pairing, edge.next().next())
}

pub proof fn corner_knows_its_cells(pairing: Pairing, side: Side) {
  require side.cell.has_headroom(), is_cell(pairing, side.cell)
  claim sides_from(pairing, corners(pairing, side.cell)[side.index]).has(side)

  pairs_are_apart(pairing, first_edge(side.cell).left())
  cases side.index, side.cell.direction
}

// Whether a side is one of the grid's, and starts at a corner.
pub spec fn starts_at(pairing: Pairing, side: Side, corner: CornerId) -> Bool {
  (side.cell.q - corner.q).abs() <= 2
    and (side.cell.r - corner.r).abs() <= 2
    and is_cell(pairing, side.cell)
    and corners(pairing, side.cell)[side.index] == corner
}

// Whether each side's cell is the next one counterclockwise about their start, all the way round.
pub spec fn goes_round(pairing: Pairing, ring: [Side]) -> Bool {
  every at, side in ring {
    across(pairing, side.cell.side((side.index + 3) % 4))
      == ring[if at + 1 < ring.size { at + 1 } else { 0 }]
  }
}

pub spec fn is_ring(pairing: Pairing, corner: CornerId, ring: [Side]) -> Bool {
  (ring.size == 0 or 3 <= ring.size <= 6)
    and ring.all_distinct(side => side.cell)
    and (every side in ring { starts_at(pairing, side, corner) })
    and goes_round(pairing, ring)
}

pub proof fn sides_make_a_ring(pairing: Pairing, corner: CornerId) {
  require corner.has_headroom()
  claim is_ring(pairing, corner, sides_from(pairing, corner))

  CornerId { q, r, site } = corner
  match site {
    :vertex => ring_at_vertex(pairing, q, r)
    :east_edge => ring_at_middle(pairing, Edge { q, r, direction: :east })
    :north_east_edge => ring_at_middle(pairing, Edge { q, r, direction: :north_east })
    :north_west_edge => ring_at_middle(pairing, Edge { q, r, direction: :north_west })
    :north_east_triangle => ring_at_center(pairing, Edge { q, r, direction: :east })
    :north_triangle => ring_at_center(pairing, Edge { q, r, direction: :north_east })
  }
}

proof fn ring_at_vertex(pairing: Pairing, q: Int, r: Int) {
  require CornerId { q, r, site: :vertex }.has_headroom()
  claim is_ring(pairing, CornerId { q, r, site: :vertex }, around_vertex(pairing, q, r))
  claim around_vertex(pairing, q, r).size > 0

  prove every direction: Direction {
    not (pairing.removes(Edge { q, r, direction })
      and pairing.removes(Edge { q, r, direction }.left()))
  } by {
    pairs_are_apart(pairing, Edge { q, r, direction })
  }
}

proof fn ring_at_middle(pairing: Pairing, edge: Edge) {
  require edge.has_headroom()
  claim is_ring(pairing, middle_of(edge), around_middle(pairing, edge))

  back = edge.reversed()
  pairs_are_apart(pairing, edge)
  pairs_are_apart(pairing, edge.right())
  pairs_are_apart(pairing, edge.right().right())
  pairs_are_apart(pairing, back)
  pairs_are_apart(pairing, back.right())
  pairs_are_apart(pairing, back.right().right())
}

proof fn ring_at_center(pairing: Pairing, edge: Edge) {
  require edge.has_headroom()
  claim is_ring(pairing, center_left_of(edge), around_center(pairing, edge))

  cases edge.direction
}

pub proof fn ring_misses_no_cell(pairing: Pairing, corner: CornerId) {
  require corner.has_headroom()
  claim every cell: CellId {
    if cell.has_headroom() and is_cell(pairing, cell) and corners(pairing, cell).has(corner) {
      sides_from(pairing, corner).any(side => side.cell == cell)
    }
  } by {
    if corners(pairing, cell).find(corner) is some(index) {
      corner_knows_its_cells(pairing, cell.side(index))
    }
  }
}
