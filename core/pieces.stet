// Gives the loops of a piece their positions, and tells the outer one from the holes.
part of quadgrid

fn Grid.make_piece(edit self, cells: [CellId]) -> Piece {
  proved require every id in cells { @has(id) }
  claim result.cells == cells and has_true_loops(@recipe(), result)
  claim @is_like(old self)

  var loops = List<Loop>(), areas = List<i128>()
  walks = borders.loops_around(@pairing(), Set.of(cells))
  for done, sides in walks {
    invariant @is_like(old self) and every each in loops { is_true_loop(@recipe(), each) }
    invariant every side: Side {
      loops.sum(each => times_in(each.sides, side))
        == walks[..done].sum(walk => times_in(walk, side))
    }

    spots = @starts_of(sides)
    areas.push(geometry.twice_area(spots))
    loops.push(Loop { sides, points: spots.map(to_point) })
  }

  // Holes go clockwise, so their areas are negative.
  outer = loops.remove(areas.find_where(area => area > 0) else panic("a piece has an outer loop"))
  Piece { cells, outer, holes: loops }
}

fn Grid.starts_of(edit self, sides: [Side]) -> List<Spot> {
  claim result.size == sides.size
  claim every at, side in sides { result[at] == @place_of(borders.start_of(@pairing(), side)) }
  claim @is_like(old self)

  var spots = List<Spot>()
  for side in sides {
    spots.push(@relaxation.place(mesh.corners(@pairing(), side.cell)[side.index]))
    @trim_midway(spots.size)
  }

  spots
}

// The claims about pieces are written in these terms.

// Whether a side has a chosen cell on its left, and an unchosen one on its right.
spec fn is_border(pairing: Pairing, chosen: [CellId], side: Side) -> Bool {
  chosen.has(side.cell) and not chosen.has(mesh.across(pairing, side).cell)
}

spec fn Piece.times_walked(self, side: Side) -> Int {
  opaque
  times_in(@outer.sides, side) + @holes.sum(hole => times_in(hole.sides, side))
}

// Whether a piece's loops close, and have each side of its own border once, and no others.
spec fn has_true_loops(recipe: Recipe, piece: Piece) -> Bool {
  opaque
  is_true_loop(recipe, piece.outer)
    and (every hole in piece.holes { is_true_loop(recipe, hole) })
    and every side: Side {
      piece.times_walked(side) == Int(is_border(recipe.pairing, piece.cells, side))
    }
}

// Whether a loop closes, and has the point where each of its sides starts.
spec fn is_true_loop(recipe: Recipe, walk: Loop) -> Bool {
  borders.closes(recipe.pairing, walk.sides)
    and walk.points.size == walk.sides.size
    and every at, side in walk.sides {
      identical(walk.points[at], to_point(place_of(recipe, borders.start_of(recipe.pairing, side))))
    }
}

// A piece's border is its share of the border of all the chosen cells.
proof fn piece_has_its_share(recipe: Recipe, cells: [CellId], chosen: Set<CellId>, piece: Piece) {
  require every id: CellId { chosen.has(id) == cells.has(id) }
  require borders.is_cut_off(recipe.pairing, chosen, piece.cells), has_true_loops(recipe, piece)
  claim every side: Side {
    piece.times_walked(side)
      == Int(is_border(recipe.pairing, cells, side) and piece.cells.has(side.cell))
  }
}
