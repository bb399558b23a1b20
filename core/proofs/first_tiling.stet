// Proves that before any nudge, every spot is in exactly one cell. The triangles tile the plane,
// each splits into a piece at each of its vertices, and a cell is one piece or two.
import ../geometry { Spot, column_width, encloses, home, is_inside, row_height }
import ../ids { CellId, cell_left_of, center_left_of, first_edge, middle_of, vertex_of }
import ../lattice { Edge }
import ../mesh
import ../pairing { Pairing, pairs_are_apart }

pub spec fn has_at_first(pairing: Pairing, cell: CellId, spot: Spot) -> Bool {
  [a, b, c, d] = mesh.corners(pairing, cell)
  encloses(home(a), home(b), home(c), home(d), spot)
}

// A spot's q and r in the lattice, in parts of a step. The small terms move it a hair to the east
// and less to the north, which takes it off every line.
const step = 16 * 12 * column_width * row_height

spec fn fine_q(spot: Spot) -> Int { 16 * (spot.x * row_height - spot.y * column_width) + 4 }
spec fn fine_r(spot: Spot) -> Int { 32 * spot.y * column_width + 1 }

// Whether a spot's q and r are each within some steps of a cell's.
pub spec fn is_near(cell: CellId, spot: Spot, steps: Int) -> Bool {
  (fine_q(spot) - cell.q * step).abs() <= steps * step
    and (fine_r(spot) - cell.r * step).abs() <= steps * step
}

// The range has over 25 million steps to spare around a disk of two billion units.
pub proof fn near_cell_is_in_range(cell: CellId, spot: Spot) {
  require spot.is_within(2_000_000_000), is_near(cell, spot, 25_200_000)
  claim cell.is_in_range()

  // The range is a rhombus, and this is the distance across its slanted sides and along them.
  across = spot.x * row_height - spot.y * column_width
  along = spot.x * column_width + spot.y * row_height

  // Those two are at right angles, so neither is more than the spot's distance from the origin.
  prove across * across + along * along
    == (spot.x * spot.x + spot.y * spot.y) * (row_height * row_height + column_width * column_width)
  prove along * along >= 0
}

// How far a spot is to the left of an edge, where `step` is a triangle's height.
spec fn height(edge: Edge, spot: Spot) -> Int {
  (q, r) = (fine_q(spot) - edge.q * step, fine_r(spot) - edge.r * step)
  match edge.direction {
    :east => r
    :north_east => -q
    :north_west => -q - r
    :west => -r
    :south_west => q
    :south_east => q + r
  }
}

// A spot's weights on the vertices of the triangle on an edge's left, counterclockwise from the
// edge's start.
spec fn weights(edge: Edge, spot: Spot) -> (Int, Int, Int) {
  (second, third) = (-height(edge.left(), spot), height(edge, spot))
  (step - second - third, second, third)
}

spec fn is_in_triangle(edge: Edge, spot: Spot) -> Bool {
  (first, second, third) = weights(edge, spot)
  first > 0 and second > 0 and third > 0
}

// Whether a spot is in the triangle on an edge's left, and in its piece at the edge's start.
spec fn is_in_piece(pairing: Pairing, edge: Edge, spot: Spot) -> Bool {
  (first, second, third) = weights(edge, spot)
  if not is_in_triangle(edge, spot) { return false }
  if pairing.removes(edge) or pairing.removes(edge.left()) { return 2 * first > step }
  if pairing.removes(edge.next()) { return 2 * second < step and 2 * third < step }
  first > second and first > third
}

proof fn is_on_no_line(edge: Edge, spot: Spot) {
  spec first = weights(edge, spot).0
  spec second = weights(edge, spot).1
  spec third = weights(edge, spot).2
  claim first != 0 and second != 0 and third != 0
  claim first != second and second != third and third != first
  claim 2 * first != step and 2 * second != step and 2 * third != step
}

proof fn triangles_are_apart(one: Edge, other: Edge, spot: Spot) {
  require one.has_headroom(), is_in_triangle(one, spot), is_in_triangle(other, spot)
  claim other == one or other == one.next() or other == one.next().next()

  prove (one.q - other.q).abs() <= 1 and (one.r - other.r).abs() <= 1
}

proof fn one_piece_has_it(pairing: Pairing, edge: Edge, spot: Spot) {
  require edge.has_headroom(), is_in_triangle(edge, spot)
  claim Int(is_in_piece(pairing, edge, spot))
      + Int(is_in_piece(pairing, edge.next(), spot))
      + Int(is_in_piece(pairing, edge.next().next(), spot))
    == 1

  (first, second, third) = weights(edge, spot)
  is_on_no_line(edge, spot)
  prove weights(edge.next(), spot) == (second, third, first)
  prove weights(edge.next().next(), spot) == (third, first, second)
  pairs_are_apart(pairing, edge)
  pairs_are_apart(pairing, edge.next())
  pairs_are_apart(pairing, edge.next().next())
}

// Each side that a cell can have in a triangle compares the spot's weights.
proof fn sides_in_weights(edge: Edge, spot: Spot) {
  require edge.has_headroom()

  spec first = weights(edge, spot).0
  spec second = weights(edge, spot).1
  spec third = weights(edge, spot).2
  spec start = home(vertex_of(edge))
  spec center = home(center_left_of(edge))
  spec near = home(middle_of(edge))
  spec far = home(middle_of(edge.next()))
  spec left = home(middle_of(edge.left()))
  claim is_inside(start, near, spot) == (third > 0)
  claim is_inside(left, start, spot) == (second > 0)
  claim is_inside(near, center, spot) == (first > second)
  claim is_inside(center, left, spot) == (first > third)
  claim is_inside(near, left, spot) == (2 * first > step)
  claim is_inside(near, far, spot) == (2 * second < step)
  claim is_inside(far, left, spot) == (2 * third < step)
}

proof fn cell_is_its_pieces(pairing: Pairing, cell: CellId, spot: Spot) {
  require cell.has_headroom(), mesh.is_cell(pairing, cell)

  spec edge = first_edge(cell)
  claim has_at_first(pairing, cell, spot)
    == (is_in_piece(pairing, edge, spot)
      or pairing.removes(edge.left()) and is_in_piece(pairing, edge.left(), spot))

  is_on_no_line(edge, spot)
  sides_in_weights(edge, spot)
  sides_in_weights(edge.left(), spot)
  prove height(edge.left().left(), spot) == height(edge.left(), spot) - height(edge, spot)
}

proof fn pieces_are_apart(pairing: Pairing, one: Edge, other: Edge, spot: Spot) {
  require one.has_headroom(), is_in_piece(pairing, one, spot), is_in_piece(pairing, other, spot)
  claim one == other

  triangles_are_apart(one, other, spot)
  one_piece_has_it(pairing, one, spot)
}

pub proof fn at_first_no_two_have_it(pairing: Pairing, one: CellId, other: CellId, spot: Spot) {
  require one.has_headroom(), mesh.is_cell(pairing, one), has_at_first(pairing, one, spot)
  require other.has_headroom(), mesh.is_cell(pairing, other), has_at_first(pairing, other, spot)
  claim one == other

  cell_is_its_pieces(pairing, one, spot)
  cell_is_its_pieces(pairing, other, spot)
  pieces_are_apart(pairing, piece_of(pairing, one, spot), piece_of(pairing, other, spot), spot)
}

spec fn piece_of(pairing: Pairing, cell: CellId, spot: Spot) -> Edge {
  edge = first_edge(cell)
  if is_in_piece(pairing, edge, spot) { edge } else { edge.left() }
}

pub proof fn at_first_one_has_it(pairing: Pairing, spot: Spot) {
  require spot.is_exact()
  claim any cell: CellId {
    is_near(cell, spot, 1) and mesh.is_cell(pairing, cell) and has_at_first(pairing, cell, spot)
  }

  (q, r) = (fine_q(spot).floor_div(step), fine_r(spot).floor_div(step))
  points_north = fine_q(spot) + fine_r(spot) < (q + r + 1) * step
  edge = if points_north {
    Edge { q, r, direction: :east }
  } else {
    Edge { q: q + 1, r: r + 1, direction: :west }
  }

  one_piece_has_it(pairing, edge, spot)
  if is_in_piece(pairing, edge, spot) {
    piece_is_in_a_cell(pairing, edge, spot)
  } else if is_in_piece(pairing, edge.next(), spot) {
    piece_is_in_a_cell(pairing, edge.next(), spot)
  } else {
    piece_is_in_a_cell(pairing, edge.next().next(), spot)
  }
}

proof fn piece_is_in_a_cell(pairing: Pairing, piece: Edge, spot: Spot) {
  require piece.has_headroom(), is_in_piece(pairing, piece, spot)
  claim any cell: CellId {
    is_near(cell, spot, 1) and mesh.is_cell(pairing, cell) and has_at_first(pairing, cell, spot)
  }

  owner = cell_left_of(if pairing.removes(piece) { piece.right() } else { piece })
  pairs_are_apart(pairing, piece.right())
  cell_is_its_pieces(pairing, owner, spot)
  prove is_near(owner, spot, 1)
    and mesh.is_cell(pairing, owner)
    and has_at_first(pairing, owner, spot)
}
