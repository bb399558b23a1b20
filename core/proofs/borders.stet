// Proves that the loops have each side of a border once. The step from one side to the next can be
// undone, so no two loops ever merge.
part of borders

spec fn is_split(whole: Set<CellId>, piece: [CellId], rest: Set<CellId>) -> Bool {
  every cell: CellId {
    Int(whole.has(cell)) == Int(piece.has(cell)) + Int(rest.has(cell))
  }
}

spec fn is_apart(pairing: Pairing, cell: CellId, others: Set<CellId>) -> Bool {
  every index in 0..4 { not others.has(mesh.across(pairing, cell.side(index)).cell) }
}

proof fn both_are_cut_off(
  pairing: Pairing,
  chosen: Set<CellId>,
  whole: Set<CellId>,
  piece: [CellId],
  rest: Set<CellId>,
) {
  require are_cells(pairing, chosen), is_cut_off(pairing, chosen, whole.keys())
  require is_split(whole, piece, rest), every cell in piece { is_apart(pairing, cell, rest) }
  claim is_cut_off(pairing, chosen, piece) and is_cut_off(pairing, chosen, rest.keys())

  prove every side: Side {
    if piece.has(side.cell) { not rest.has(mesh.across(pairing, side).cell) }
  } by {
    prove side == side.cell.side(side.index)
  }

  prove every side: Side {
    if rest.has(side.cell) { not piece.has(mesh.across(pairing, side).cell) }
  } by {
    mesh.crossing_back_returns(pairing, side)
  }
}

// Undoes `next_side`, by swinging the other way at most some number of times.
spec fn side_before(pairing: Pairing, piece: Set<CellId>, side: Side, most: Int) -> Side {
  back = mesh.across(pairing, side)
  if most <= 0 or piece.has(back.cell) { return back }
  side_before(pairing, piece, back.cell.side((back.index + 1) % 4), most - 1)
}

spec fn previous(pairing: Pairing, piece: Set<CellId>, side: Side) -> Side {
  opaque
  side_before(pairing, piece, side, 5)
}

spec fn follows(pairing: Pairing, piece: Set<CellId>, side: Side, next: Side) -> Bool {
  previous(pairing, piece, next) == side and end_of(pairing, side) == start_of(pairing, next)
}

// Whether `next` starts where a side ends, and leads back to it within some swings.
spec fn has_swung(
  pairing: Pairing,
  piece: Set<CellId>,
  side: Side,
  next: Side,
  swings: Int,
) -> Bool {
  opaque
  max((next.cell.q - side.cell.q).abs(), (next.cell.r - side.cell.r).abs()) <= 2 + 2 * swings
    and mesh.is_cell(pairing, next.cell)
    and start_of(pairing, next) == end_of(pairing, side)
    and every most in swings..6 { side_before(pairing, piece, next, most) == side }
}

proof fn first_swing(pairing: Pairing, piece: Set<CellId>, side: Side) {
  require side.cell.is_in_range(), mesh.is_cell(pairing, side.cell), piece.has(side.cell)
  claim has_swung(pairing, piece, side, mesh.across(pairing, side), 0)

  mesh.crossing_back_returns(pairing, side)
  mesh.neighbors_share_corners(pairing, side)
}

proof fn one_more_swing(pairing: Pairing, piece: Set<CellId>, side: Side, next: Side, swings: Int) {
  require side.cell.is_in_range(), 0 <= swings < 5
  require has_swung(pairing, piece, side, next, swings), not piece.has(next.cell)

  spec behind = next.cell.side((next.index + 3) % 4)
  spec after = mesh.across(pairing, behind)
  claim has_swung(pairing, piece, side, after, swings + 1)
  claim if piece.has(after.cell) {
    is_border(pairing, piece.keys(), after) and follows(pairing, piece, side, after)
  }

  mesh.crossing_back_returns(pairing, behind)
  mesh.neighbors_share_corners(pairing, behind)
  prove behind.cell.side((behind.index + 1) % 4) == next
  prove every most in swings + 1..6 { side_before(pairing, piece, after, most) == side } by {
    prove side_before(pairing, piece, after, most) == side_before(pairing, piece, next, most - 1)
  }
}

// Whether some sides of a border each come once, and lead from one to another, and on to `next`.
spec fn is_path(pairing: Pairing, piece: Set<CellId>, sides: [Side], next: Side) -> Bool {
  sides.size > 0
    and sides.all_distinct(side => side)
    and (every side in sides { is_border(pairing, piece.keys(), side) })
    and (every at in 1..sides.size { follows(pairing, piece, sides[at - 1], sides[at]) })
    and follows(pairing, piece, sides[sides.size - 1], next)
}

spec fn are_whole_loops(
  pairing: Pairing,
  piece: Set<CellId>,
  loops: [List<Side>],
  walked: Set<Side>,
) -> Bool {
  (every side: Side {
    loops.sum(sides => times_in(sides, side)) == Int(walked.has(side))
  })
    and (every sides in loops { closes(pairing, sides) })
    and every side in walked {
      is_border(pairing, piece.keys(), side) and walked.has(previous(pairing, piece, side))
    }
}

proof fn one_more_loop(
  pairing: Pairing,
  piece: Set<CellId>,
  loops: [List<Side>],
  before: Set<Side>,
  sides: List<Side>,
  after: Set<Side>,
) {
  require are_whole_loops(pairing, piece, loops, before), sides.size > 0
  require is_path(pairing, piece, sides, sides[0]), not before.has(sides[0])
  require every side: Side { after.has(side) == (before.has(side) or sides.has(side)) }
  claim are_whole_loops(pairing, piece, loops + [sides], after)

  prove every at in 0..sides.size { not before.has(sides[at]) }
  prove every side: Side { times_in(sides, side) == Int(sides.has(side)) }
  prove every side in sides { sides.has(previous(pairing, piece, side)) }
  prove closes(pairing, sides)
}
