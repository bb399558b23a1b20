// Splits triangles and merged pairs into four-sided cells, and says which of them touch.
// Nothing here depends on where the corners are.
part proofs/mesh

import ./ids {
  CellId, CornerId, Side, cell_left_of, center_left_of, first_edge, middle_of, vertex_of,
}
import ./lattice { Direction, Edge }
import ./pairing { Pairing, pairs_are_apart }
import ./patches { PatchId }

pub fn is_cell(pairing: Pairing, cell: CellId) -> Bool { not pairing.removes(first_edge(cell)) }

pub fn cells_in(pairing: Pairing, patch: PatchId) -> List<CellId> {
  proved require patches.is_in_range(patch, pairing.radius)
  claim every cell in result { cell.is_in_range() }
  claim every cell: CellId {
    result.has(cell) == (is_in_patch(pairing, cell, patch) and is_cell(pairing, cell))
  }

  claim result.all_distinct(cell => cell)

  patches.edges_in(patch, pairing.radius).map(cell_left_of).filter(cell => is_cell(pairing, cell))
}

// A cell goes with the triangle that's on the left of its first edge.
pub spec fn is_in_patch(pairing: Pairing, cell: CellId, patch: PatchId) -> Bool {
  patches.holds_triangle(patch, pairing.radius, first_edge(cell))
}

// The next edge around a vertex that's still there. Two in a row are never removed.
fn kept_left(pairing: Pairing, edge: Edge) -> Edge {
  if pairing.removes(edge.left()) { edge.left().left() } else { edge.left() }
}

fn kept_right(pairing: Pairing, edge: Edge) -> Edge {
  if pairing.removes(edge.right()) { edge.right().right() } else { edge.right() }
}

// A cell's corners, counterclockwise from its vertex.
pub fn corners(pairing: Pairing, cell: CellId) -> [CornerId; 4] {
  edge = first_edge(cell)
  if pairing.removes(edge.left()) {
    [vertex_of(edge), middle_of(edge), middle_of(edge.left()), middle_of(edge.left().left())]
  } else {
    far_edge = edge.next()
    center = if pairing.removes(far_edge) { middle_of(far_edge) } else { center_left_of(edge) }
    [vertex_of(edge), middle_of(edge), center, middle_of(edge.left())]
  }
}

// The same side, as the cell beyond it has it.
pub fn across(pairing: Pairing, side: Side) -> Side {
  edge = first_edge(side.cell)
  match side.index {
    0 => cell_left_of(kept_right(pairing, edge)).side(3)
    1 => cell_left_of(kept_right(pairing, edge.reversed())).side(2)
    2 => cell_left_of(kept_left(pairing, edge).reversed()).side(1)
    3 => cell_left_of(kept_left(pairing, edge)).side(0)
  }
}

// The sides that start at a corner, one for each of its cells, counterclockwise. There are none at
// the center of a triangle that was merged, which is no corner of this grid.
pub fn sides_from(pairing: Pairing, corner: CornerId) -> List<Side> {
  CornerId { q, r, site } = corner
  match site {
    :vertex => around_vertex(pairing, q, r)
    :east_edge => around_middle(pairing, Edge { q, r, direction: :east })
    :north_east_edge => around_middle(pairing, Edge { q, r, direction: :north_east })
    :north_west_edge => around_middle(pairing, Edge { q, r, direction: :north_west })
    :north_east_triangle => around_center(pairing, Edge { q, r, direction: :east })
    :north_triangle => around_center(pairing, Edge { q, r, direction: :north_east })
  }
}

fn around_vertex(pairing: Pairing, q: Int, r: Int) -> List<Side> {
  Direction.all
    .map(direction => CellId { q, r, direction }.side(0))
    .filter(side => is_cell(pairing, side.cell))
}

fn around_middle(pairing: Pairing, edge: Edge) -> List<Side> {
  back = edge.reversed()
  if pairing.removes(edge) {
    [
      cell_left_of(edge.next()).side(2),
      cell_left_of(edge.next().next()).side(2),
      cell_left_of(back.next()).side(2),
      cell_left_of(back.next().next()).side(2),
    ]
  } else {
    [
      cell_left_of(edge).side(1),
      cell_left_of(kept_right(pairing, edge)).side(3),
      cell_left_of(back).side(1),
      cell_left_of(kept_right(pairing, back)).side(3),
    ]
  }
}

fn around_center(pairing: Pairing, edge: Edge) -> List<Side> {
  triangle = [edge, edge.next(), edge.next().next()]
  if triangle.any(each => pairing.removes(each)) { return [] }
  triangle.map(each => cell_left_of(each).side(2))
}

// The three corners of a side's cell that follow the side's start.
pub fn corners_after(pairing: Pairing, side: Side) -> [CornerId; 3] {
  all = corners(pairing, side.cell)
  [all[(side.index + 1) % 4], all[(side.index + 2) % 4], all[(side.index + 3) % 4]]
}
