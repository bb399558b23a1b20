// Sorts cells into pieces, and walks round them. Nothing here depends on where the corners are.
import ./ids { CellId, Side }
import ./mesh
import ./pairing { Pairing }

// Groups the cells that join across sides. The pieces and their cells keep the order of `chosen`.
pub fn pieces_of(pairing: Pairing, chosen: Set<CellId>) -> List<List<CellId>> {
  var numbers = Map<CellId, Int>(), pieces = List<List<CellId>>()
  for cell in chosen {
    if not numbers.has(cell) {
      for joined in joined_to(pairing, chosen, cell) { numbers[joined] = pieces.size }
      pieces.push([])
    }

    pieces[numbers[cell]].push(cell)
  }

  pieces
}

fn joined_to(pairing: Pairing, chosen: Set<CellId>, start: CellId) -> Set<CellId> {
  var reached = Set.of([start]), visited = 0
  while visited < reached.size {
    cell = reached.key_at(visited)
    for index in 0..4 {
      beyond = mesh.across(pairing, cell.side(index)).cell
      if chosen.has(beyond) { reached.add(beyond) }
    }

    visited += 1
  }

  reached
}

// The loops around one piece, which has to be on their left. Each starts at its first side in the
// piece's order.
pub fn loops_around(pairing: Pairing, piece: Set<CellId>) -> List<List<Side>> {
  var loops = List<List<Side>>(), walked = Set<Side>()
  for cell in piece {
    for index in 0..4 {
      side = cell.side(index)
      if piece.has(mesh.across(pairing, side).cell) or walked.has(side) { continue }
      sides = loop_from(pairing, piece, side)
      walked.extend(sides)
      loops.push(sides)
    }
  }

  loops
}

fn loop_from(pairing: Pairing, piece: Set<CellId>, start: Side) -> List<Side> {
  var sides: List<Side> = [start], side = next_side(pairing, piece, start)
  while side != start {
    sides.push(side)
    side = next_side(pairing, piece, side)
  }

  sides
}

// Swings round the corner where a side ends, through the cells on its right, until it's back in the
// piece. So a loop keeps to one gap where the piece touches itself, and passes no corner twice.
fn next_side(pairing: Pairing, piece: Set<CellId>, side: Side) -> Side {
  var next = mesh.across(pairing, side)
  while not piece.has(next.cell) {
    next = mesh.across(pairing, next.cell.side((next.index + 3) % 4))
  }

  next
}
