// Makes the pieces of some cells. borders.stet finds their loops, and this gives those their
// positions, and tells each outer one from the holes.
part of quadgrid

fn Grid.make_pieces(edit self, chosen: Set<CellId>) -> List<Piece> {
  proved require borders.are_cells(@pairing(), chosen)
  claim every id: CellId {
    result.count(piece => piece.cells.has(id)) == Int(chosen.has(id))
  }

  claim every side: Side {
    result.sum(piece => piece.times_walked(side)) == Int(is_border(@pairing(), chosen.keys(), side))
  }

  claim every piece in result { has_true_loops(@recipe(), piece) }
  claim @is_like(old self)

  var pieces = List<Piece>()
  groups = borders.pieces_of(@pairing(), chosen)
  unplaced_pieces = find_loops(@pairing(), groups)
  places = @place_in_batches(corners_on_loops(@pairing(), unplaced_pieces))
  for done, unplaced in unplaced_pieces {
    invariant pieces.size == done
    invariant every at, piece in pieces {
      piece.cells == groups[at] and has_true_loops(@recipe(), piece)
    }

    invariant every id: CellId {
      pieces.count(piece => piece.cells.has(id)) == groups[..done].count(group => group.has(id))
    }

    invariant every side: Side {
      pieces.sum(piece => piece.times_walked(side))
        == if is_border(@pairing(), chosen.keys(), side) {
          groups[..done].count(group => group.has(side.cell))
        } else {
          0
        }
    }

    piece = make_piece(@recipe(), unplaced, places)
    proof piece_has_its_share(@recipe(), chosen, piece)
    pieces.push(piece)
  }

  pieces
}

// A piece whose loops have no positions yet, so that each is just a list of its sides.
type UnplacedPiece { pairing: Pairing, cells: List<CellId>, loops: List<List<Side>> }
  claim every sides in @loops { borders.closes(@pairing, sides) }
  claim every side: Side {
    @loops.sum(sides => times_in(sides, side)) == Int(is_border(@pairing, @cells, side))
  }

fn find_loops(pairing: Pairing, groups: [List<CellId>]) -> List<UnplacedPiece> {
  proved require every cells in groups {
    every id in cells { id.is_in_range() and mesh.is_cell(pairing, id) }
  }

  claim result.size == groups.size
  claim every at, unplaced in result {
    unplaced.pairing == pairing and unplaced.cells == groups[at]
  }

  var unplaced_pieces = List<UnplacedPiece>()
  for cells in groups {
    unplaced_pieces.push(UnplacedPiece {
      pairing,
      cells,
      loops: borders.loops_around(pairing, cells),
    })
  }

  unplaced_pieces
}

// The corners where the sides of all the pieces' loops start.
fn corners_on_loops(pairing: Pairing, unplaced_pieces: [UnplacedPiece]) -> List<CornerId> {
  var starts = List<CornerId>()
  for unplaced in unplaced_pieces {
    for sides in unplaced.loops {
      starts.extend(sides.map(side => borders.start_of(pairing, side)))
    }
  }

  starts
}

fn make_piece(recipe: Recipe, unplaced: UnplacedPiece, places: Map<CornerId, Spot>) -> Piece {
  proved require unplaced.pairing == recipe.pairing, are_true_places(recipe, places)
  claim result.cells == unplaced.cells and has_true_loops(recipe, result)

  UnplacedPiece { cells, loops, .. } = unplaced
  var placed = List<Loop>(), areas = List<i128>()
  for done, sides in loops {
    invariant every each in placed { is_true_loop(recipe, each) }
    invariant every side: Side {
      placed.sum(each => times_in(each.sides, side))
        == loops[..done].sum(sides => times_in(sides, side))
    }

    spots = sides.map(side => places[borders.start_of(recipe.pairing, side)])
    areas.push(geometry.twice_area(spots))
    placed.push(Loop { sides, points: spots.map(to_point) })
  }

  // Holes go clockwise, so their areas are negative.
  outer = placed.remove(areas.find_where(area => area > 0) else panic("a piece has an outer loop"))
  Piece { cells, outer, holes: placed }
}

// The claims about pieces are written in these terms.

spec fn Piece.times_walked(self, side: Side) -> Int {
  opaque
  times_in(@outer.sides, side) + @holes.sum(hole => times_in(hole.sides, side))
}

// Whether a piece's loops close, and have each side of its own border once, and no others.
spec fn has_true_loops(recipe: Recipe, piece: Piece) -> Bool {
  opaque
  is_true_loop(recipe, piece.outer)
    and (every hole in piece.holes { is_true_loop(recipe, hole) })
    and every side: Side {
      piece.times_walked(side) == Int(is_border(recipe.pairing, piece.cells, side))
    }
}

// Whether a loop closes, and has the point where each of its sides starts.
spec fn is_true_loop(recipe: Recipe, placed: Loop) -> Bool {
  borders.closes(recipe.pairing, placed.sides)
    and placed.points.size == placed.sides.size
    and every at, side in placed.sides {
      identical(
        placed.points[at],
        to_point(place_of(recipe, borders.start_of(recipe.pairing, side))),
      )
    }
}

// A piece's border is its share of the border of all the chosen cells.
proof fn piece_has_its_share(recipe: Recipe, chosen: Set<CellId>, piece: Piece) {
  require borders.is_cut_off(recipe.pairing, chosen, piece.cells), has_true_loops(recipe, piece)
  claim every side: Side {
    piece.times_walked(side)
      == Int(is_border(recipe.pairing, chosen.keys(), side) and piece.cells.has(side.cell))
  }
}
