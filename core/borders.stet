// Sorts cells into pieces, and walks round them. Nothing here depends on where the corners are.
part proofs/borders

import ./ids { CellId, CornerId, Side, order_of }
import ./mesh
import ./pairing { Pairing }

// Groups the cells that join across sides. The pieces go by their first cells in `chosen`.
pub fn pieces_of(pairing: Pairing, chosen: Set<CellId>) -> List<List<CellId>> {
  proved require are_cells(pairing, chosen)
  claim every cell: CellId {
    result.count(piece => piece.has(cell)) == Int(chosen.has(cell))
  }

  claim every piece in result { is_cut_off(pairing, chosen, piece) }

  var left = copy chosen, pieces = List<List<CellId>>()
  for cell in chosen {
    invariant every other: CellId {
      pieces.count(piece => piece.has(other)) == Int(chosen.has(other) and not left.has(other))
    }

    invariant every other in left { chosen.has(other) and _rest.has(other) }
    invariant is_cut_off(pairing, chosen, left.keys())

    if not left.has(cell) { continue }
    spec before = left
    piece = take_piece(pairing, edit left, cell)
    proof both_are_cut_off(pairing, chosen, before, piece, left)
    pieces.push(piece)
  }

  pieces
}

// Removes the cells that join up with one, and gives them in the order that a patch has them.
fn take_piece(pairing: Pairing, edit left: Set<CellId>, start: CellId) -> List<CellId> {
  proved require left.has(start)
  claim result.has(start) and is_split(old left, result, left)
  claim every cell in result { is_apart(pairing, cell, left) }

  left.swap_remove(start)
  var piece: List<CellId> = [start], visited = 0
  while visited < piece.size {
    invariant piece.has(start) and is_split(old left, piece, left)
    invariant every at in 0..visited { is_apart(pairing, piece[at], left) }

    cell = piece[visited]
    for index in 0..4 {
      invariant piece.has(start) and is_split(old left, piece, left)
      invariant visited < piece.size and piece[visited] == cell
      invariant every at in 0..visited { is_apart(pairing, piece[at], left) }
      invariant every done in 0..index { not left.has(mesh.across(pairing, cell.side(done)).cell) }

      beyond = mesh.across(pairing, cell.side(index)).cell
      if left.swap_remove(beyond) { piece.push(beyond) }
    }

    visited += 1
  }

  piece.sorted_by(order_of)
}

// The loops around one piece, which is on their left. Each starts at its first side in the piece's
// order.
pub fn loops_around(pairing: Pairing, cells: [CellId]) -> List<List<Side>> {
  proved require every cell in cells { cell.is_in_range() and mesh.is_cell(pairing, cell) }
  claim every side: Side {
    result.sum(sides => times_in(sides, side)) == Int(is_border(pairing, cells, side))
  }

  claim every sides in result { closes(pairing, sides) }

  piece = Set.of(cells)
  var loops = List<List<Side>>(), walked = Set<Side>()
  for cell in piece {
    invariant are_whole_loops(pairing, piece, loops, walked)
    invariant every side: Side {
      if is_border(pairing, piece.keys(), side) and not _rest.has(side.cell) { walked.has(side) }
    }

    spec earlier = walked
    for index in 0..4 {
      invariant are_whole_loops(pairing, piece, loops, walked)
      invariant every side in earlier { walked.has(side) }
      invariant every done in 0..index {
        if is_border(pairing, piece.keys(), cell.side(done)) { walked.has(cell.side(done)) }
      }

      side = cell.side(index)
      if piece.has(mesh.across(pairing, side).cell) or walked.has(side) { continue }
      sides = loop_from(pairing, piece, side)
      spec before = walked
      walked.extend(sides)
      proof one_more_loop(pairing, piece, loops, before, sides, walked)
      loops.push(sides)
    }
  }

  loops
}

fn loop_from(pairing: Pairing, piece: Set<CellId>, start: Side) -> List<Side> {
  proved require are_cells(pairing, piece), is_border(pairing, piece.keys(), start)
  claim is_path(pairing, piece, result, start) and result[0] == start

  var sides: List<Side> = [start], side = next_side(pairing, piece, start)
  while side != start {
    invariant is_path(pairing, piece, sides, side) and sides[0] == start
    invariant is_border(pairing, piece.keys(), side)

    // Each side has just one before it, so the loop can't join itself midway.
    prove not sides.has(side)
    sides.push(side)
    side = next_side(pairing, piece, side)
  }

  sides
}

// Swings round the corner where a side ends, through the cells on its right, until it's back in the
// piece. So a loop keeps to one gap where the piece touches itself, and passes no corner twice.
fn next_side(pairing: Pairing, piece: Set<CellId>, side: Side) -> Side {
  proved require are_cells(pairing, piece), is_border(pairing, piece.keys(), side)
  claim is_border(pairing, piece.keys(), result) and follows(pairing, piece, side, result)

  proof first_swing(pairing, piece, side)
  var next = mesh.across(pairing, side)
  for swings in 0..5 {
    invariant has_swung(pairing, piece, side, next, swings) and not piece.has(next.cell)

    proof one_more_swing(pairing, piece, side, next, swings)
    next = mesh.across(pairing, next.cell.side((next.index + 3) % 4))
    if piece.has(next.cell) { return next }
  }

  panic("at most six cells meet at a corner")
}

pub fn start_of(pairing: Pairing, side: Side) -> CornerId {
  mesh.corners(pairing, side.cell)[side.index]
}

// The claims above are written in these terms.

pub spec fn are_cells(pairing: Pairing, cells: Set<CellId>) -> Bool {
  every cell in cells { cell.is_in_range() and mesh.is_cell(pairing, cell) }
}

// Whether a side has one of some cells on its left, and none of them on its right.
pub spec fn is_border(pairing: Pairing, cells: [CellId], side: Side) -> Bool {
  cells.has(side.cell) and not cells.has(mesh.across(pairing, side).cell)
}

// Whether some of the chosen cells share no side with the rest.
pub spec fn is_cut_off(pairing: Pairing, chosen: Set<CellId>, cells: [CellId]) -> Bool {
  every side: Side {
    if cells.has(side.cell) {
      beyond = mesh.across(pairing, side).cell
      chosen.has(side.cell) and chosen.has(beyond) == cells.has(beyond)
    }
  }
}

pub spec fn times_in(sides: [Side], side: Side) -> Int { sides.count(each => each == side) }

// Whether each side ends where the next starts, and the last where the first does.
pub spec fn closes(pairing: Pairing, sides: [Side]) -> Bool {
  opaque
  sides.size > 0 and every at, side in sides {
    end_of(pairing, side) == start_of(pairing, sides[if at + 1 < sides.size { at + 1 } else { 0 }])
  }
}

spec fn end_of(pairing: Pairing, side: Side) -> CornerId {
  mesh.corners(pairing, side.cell)[(side.index + 1) % 4]
}
