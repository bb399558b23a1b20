// The pieces that some cells make, and the loops around them.
import quadgrid { Cell, CellId, CornerId, Grid, Loop, Piece, Point, Side }
import random
import vectors { vec2 }
import ./helpers { QuickScene, block_around, ends, ids_of, known_cell, origin_patch }

// Each piece's number of cells, and the numbers of sides in its loops, with the outer one first.
fn summary(pieces: [Piece]) -> Text {
  pieces
    .map(piece => "{piece.cells.size} in {loops_of(piece).map(each => each.sides.size)}")
    .join(", ")
}

fn loops_of(piece: Piece) -> List<Loop> { [piece.outer] + piece.holes }

fn sizes(edit grid: Grid, cells: [Cell]) -> List<Int> {
  grid.pieces(ids_of(cells)).map(piece => piece.cells.size).sorted()
}

test "a view and a patch are each one piece with no hole" {
  var grid = Grid(7)
  view = grid.window(vec2(-20.0, -12.0), vec2(20.0, 12.0), 2000)
  patch = grid.patch(origin_patch)
  expect summary(grid.pieces(ids_of(view))) == "1047 in [178]"
  expect summary(grid.pieces(ids_of(patch))) == "200 in [48]"
  expect grid.pieces(ids_of(patch))[0].cells == ids_of(patch)
}

test "a ring has a hole, and an island in it is its own piece" {
  var grid = Grid(7)
  inner = ids_of(grid.disc(vec2(0.0, 0.0), 3.0, 2000))
  ring = ids_of(grid.disc(vec2(0.0, 0.0), 6.0, 2000)).filter(id => not inner.has(id))
  expect summary(grid.pieces(ring)) == "85 in [42, 20]"
  expect summary(grid.pieces(ring + [known_cell])) == "85 in [42, 20], 1 in [4]"
}

test "a plot may be in several pieces" {
  var grid = Grid(7)
  (a, b, c, d) = (vec2(0.0, 0.0), vec2(10.0, 0.0), vec2(10.0, 10.0), vec2(0.0, 10.0))
  (triangle, bow_tie) = (grid.plot([a, b, c], 2000), grid.plot([a, c, b, d], 2000))
  expect sizes(edit grid, triangle) == [1, 48]
  expect sizes(edit grid, bow_tie) == [1, 1, 23, 24]
}

test "cells don't join by a corner, but a ring that closes at one has a hole" {
  var grid = Grid(7)
  apart = grid.pieces(grid.neighbors(known_cell))
  expect summary(apart) == "2 in [6], 1 in [4], 1 in [4]"
  expect apart.flat_map(piece => piece.cells) == [
    CellId { q: 0, r: 0, direction: :north_west },
    CellId { q: 0, r: 0, direction: :south_west },
    CellId { q: 1, r: 0, direction: :north_west },
    CellId { q: -1, r: 1, direction: :south_east },
  ]

  var six: List<CellId> = [
    CellId { q: -1, r: 1, direction: :south_west },
    CellId { q: 1, r: 0, direction: :west },
  ]
  six.extend(grid.neighbors(known_cell))
  ring = grid.pieces(six)
  expect summary(ring) == "6 in [10, 4]"
  corner = grid.cell(known_cell).quad.corners[2]
  expect loops_of(ring[0]).all(each => each.points.has(corner))
  expect grid.pieces(six.reversed().flat_map(id => [id, id])) == ring
}

test "no ids give no pieces, and one that the grid lacks is refused" {
  var grid = Grid(7)
  missing = CellId { q: 0, r: 0, direction: :north_east }
  beyond = CellId {
    q: each((1 << 30) + 1, Int.max_value(), Int.min_value()),
    r: 1,
    direction: :east,
  }

  expect grid.pieces([]) == []
  expect grid.pieces([known_cell, missing]) fails :no_such_cell(CellId {
    direction: :north_east,
    ..,
  })

  expect grid.pieces([known_cell, beyond]) fails :out_of_range
  expect grid.pieces(each([missing, beyond], [beyond, missing])) fails :no_such_cell(_)
}

test "cells at the rim have true borders" {
  var grid = Grid(7)
  id = CellId { q: 1 << 30, r: 0, direction: :east }
  expect summary(grid.pieces([id])) == "1 in [4]"
  expect grid.pieces([id])[0].outer.points == grid.cell(id).quad.corners
  (q, r) = (each(-1 << 30, 1 << 30), each(-1 << 30, 0, 1 << 30))
  nearby = block_around(edit grid, CellId { q, r, direction: :east }, 3)
  expect_true_pieces(edit grid, some_of(nearby, 1, each(0.7, 1.0)))
}

fn some_of(cells: [Cell], seed: Int, share: F64) -> List<Cell> {
  var rng = random.new(seed), chosen = List<Cell>()
  for cell in cells {
    if rng.float() < share { chosen.push(cell) }
  }

  chosen
}

fn signed_area(points: [Point]) -> F64 {
  var total = 0.0
  for at in 2..points.size {
    total += (points[at - 1] - points[0]).cross(points[at] - points[0])
  }

  total / 2.0
}

// The plain way to find pieces: while two cells share two corners, give both the lower number.
fn plain_pieces(cells: [Cell]) -> List<List<CellId>> {
  var owners = Map<(CornerId, CornerId), Int>()
  for at, cell in cells {
    for index in 0..4 { owners[ends(cell, index)] = at }
  }

  var numbers = List.filled_by(cells.size, at => at), is_settled = false
  while not is_settled {
    is_settled = true
    for (from, to), at in owners {
      other = owners.get((to, from)) else continue
      if numbers[other] < numbers[at] {
        numbers[at] = numbers[other]
        is_settled = false
      }
    }
  }

  List
    .filled_by(cells.size, at => at)
    .group_by(at => numbers[at])
    .map((_, group) => group.map(at => cells[at].id))
}

// Checks every rule about borders, knowing only the cells' corners.
fn expect_true_pieces(edit grid: Grid, cells: [Cell]) {
  by_id = Map.of(cells, cell => (cell.id, cell))
  all_ends = Set.of(cells.flat_map(cell => [0, 1, 2, 3].map(index => ends(cell, index))))
  var unwalked = all_ends.filter(((from, to)) => not all_ends.has((to, from)))
  pieces = grid.pieces(ids_of(cells))
  expect pieces.map(piece => piece.cells) == plain_pieces(cells)
  for piece in pieces {
    for Loop { sides, points } in loops_of(piece) {
      path = sides.map(side => ends(by_id[side.cell], side.index))
      for at, (from, to) in path {
        expect unwalked.swap_remove((from, to))
        expect to == path[(at + 1) % path.size].0
      }

      expect Set.of(path.map(((from, _)) => from)).size == path.size
      expect sides.all(side => piece.cells.has(side.cell))
      expect points == sides.map(side => by_id[side.cell].quad.corners[side.index])
    }

    expect signed_area(piece.outer.points) > 0.0
    expect piece.holes.all(hole => signed_area(hole.points) < 0.0)
  }

  expect unwalked.is_empty()
}

test "any cells have true borders, whatever their order and the calls before" (
  scene: QuickScene,
  share: u8,
) {
  var grid = scene.grid(), fresh = scene.grid(), rng = random.new(scene.seed)
  middle = grid.cell_at(scene.middle()).id

  // Around these shares, pieces touch themselves and each other at many corners.
  cells = some_of(block_around(edit grid, middle, 3), scene.seed, 0.45 + F64(share) / 512.0)
  expect_true_pieces(edit grid, cells)

  var shuffled = ids_of(cells + cells[..cells.size / 2])
  rng.shuffle(edit shuffled)
  expect fresh.pieces(shuffled) == grid.pieces(ids_of(cells))
}

test "three holes may meet at one corner" {
  var grid = Grid(7)
  nearby = block_around(edit grid, known_cell, 8)
  hub = nearby.filter(cell => grid.cells_around(cell.corners[0]).size == 6)[0].corners[0]
  ring = grid.cells_around(hub)
  block = block_around(edit grid, ring[0], 2)
  cells = block.filter(cell => not [ring[0], ring[2], ring[4]].has(cell.id))
  expect_true_pieces(edit grid, cells)
  expect grid.pieces(ids_of(cells)).flat_map(piece => piece.holes).size == 3
}

test "each loop starts at its first side, and holes go in the order of those sides" {
  var grid = Grid(7)
  gaps = [
    CellId { q: -2, r: 1, direction: :south_east },
    CellId { q: 2, r: -1, direction: :north_east },
    CellId { q: 1, r: -2, direction: :east },
  ]

  pieces = grid.pieces(ids_of(grid.disc(vec2(0.0, 0.0), 6.0, 2000)).filter(id => not gaps.has(id)))
  expect summary(pieces) == "109 in [42, 4, 4, 4]"
  expect loops_of(pieces[0]).map(each => each.sides[0]) == [
    CellId { q: 1, r: -3, direction: :east }.side(0),
    CellId { q: 1, r: -2, direction: :north_west }.side(0),
    CellId { q: 2, r: -1, direction: :east }.side(3),
    CellId { q: -1, r: 0, direction: :north_east }.side(2),
  ]
}
