import vectors { vec2 }
import ./tests/helpers { QuickScene, SmallScene, ends }
import ./tests/unit_square { is_in_unit_square }

const origin = PatchId { q: 0, r: 0 }

// The inside angle at each corner, in degrees. It's negative where a cell is concave.
fn angles(cell: Cell) -> List<F64> {
  List.filled_by(4, at => {
    [corner, next, _, previous] = cell.quad.turned(at).corners
    (next - corner).cross(previous - corner)
      .atan2((next - corner).dot(previous - corner))
      .to_degrees()
  })
}

fn mean(numbers: [F64]) -> F64 { numbers.sum() / F64(numbers.size) }

fn crookedness(cells: [Cell]) -> F64 {
  mean(cells.flat_map(angles).map(angle => (angle - 90.0).abs()))
}

test "every cell of a patch is convex, belongs to it, and is the same when asked for alone" (
  scene: SmallScene,
) {
  var grid = scene.grid(), other = scene.grid()
  for cell in reverse grid.patch(scene.patch()) {
    expect angles(cell).all(angle => 0.0 < angle < 180.0)
    expect grid.patch_of(cell.id) == scene.patch()
    expect other.cell(cell.id) == cell
  }
}

test "patches that are made apart agree on every corner of their border" (
  scene: SmallScene,
  direction: Direction,
) {
  var first = scene.grid(), second = scene.grid()
  var ours = Map<CornerId, Point>(), border = Set<CornerId>()
  for cell in first.patch(scene.patch()) {
    for at, corner in cell.corners { ours[corner] = cell.quad.corners[at] }
  }

  for cell in second.patch(scene.patch().neighbors()[Int(direction)]) {
    for at, corner in cell.corners {
      point = ours.get(corner) else continue
      expect point == cell.quad.corners[at]
      border.add(corner)
    }
  }

  expect border.size == 2 * scene.patch_radius + 1
}

// slow/most_rounds.stet tries the most that are allowed.
test "more rounds than a lookup could finish aren't an option" {
  expect Rounds.of(each(0, 200)) is not none
  expect Rounds.of(each(-1, 201, 10_000_000)) is none
}

test "a grid that forgets gives the same patches" {
  options = Options { pixels_per_unit: each(none, some(2)) }
  var keeps = Grid(5, options), forgets = Grid(5, Options { ..options, cache_limit: 0 })
  for patch in origin.neighbors() { expect keeps.patch(patch) == forgets.patch(patch) }
}

fn Grid.known_after(self, rounds: Size) -> Set<CornerId> {
  relaxation.known_after(@relaxation, rounds)
}

test "a few cells that are far apart all stay familiar" {
  var grid = Grid(7, Options { cache_limit: 2000 }), given = Set<CornerId>()
  for at in 0..8 {
    given.extend(grid.cell_at(vec2(100.0 * F64(at), 0.0)).corners)
  }

  expect given.difference(grid.known_after(grid.recipe().last_round())).size == 0
}

type Call = cell_at(i8) | cell(i8) | patch(i8) | window(i8) | pieces(i8)
type Calls = List<Call> where it.size <= 12
type SmallLimit = Int where 0 <= it <= 1500

fn Grid.run(edit self, call: Call) {
  match call {
    :cell_at(x) => _ = @cell_at(vec2(F64(x), 0.0))
    :cell(q) => _ = @cell(@cells_around(CornerId { q, r: 0, site: :vertex })[0])
    :patch(q) => _ = @patch(PatchId { q, r: 0 })
    :window(x) => _ = @window(vec2(F64(x), 0.0), vec2(F64(x) + 2.0, 1.0), 100)
    :pieces(q) => _ = @pieces(@cells_around(CornerId { q, r: 0, site: :vertex }))
  }
}

test "a grid keeps its finished corners while they're within the limit, and never hoards" (
  scene: QuickScene,
  cache_limit: SmallLimit,
  pixels_per_unit: PixelsPerUnit?,
  calls: Calls,
) {
  options = Options { patch_radius: 1, rounds: scene.rounds, cache_limit, pixels_per_unit }
  var grid = Grid(scene.seed, options), largest_call = 0
  for call in calls {
    last_round = grid.recipe().last_round()
    finished = grid.known_after(last_round)
    grid.run(call)
    if finished.size <= cache_limit { expect grid.known_after(last_round).has_all(finished) }

    var fresh = Grid(scene.seed, options)
    fresh.run(call)
    largest_call = max(largest_call, fresh.known_after(0).size)
    expect grid.known_after(0).size <= 2 * (cache_limit + largest_call)
  }
}

test "a long thin area, its border and scattered pieces all forget as they go" {
  (from, to) = (vec2(0.0, 0.0), vec2(4000.0, 0.0))
  options = Options { rounds: 2, cache_limit: 0 }
  var keeps = Grid(7, Options { rounds: 2, cache_limit: 1 << 56 })
  line = keeps.window(from, to, 10_000)
  cells = line.map(cell => cell.id)
  scattered = cells.filter(id => id.q % 5 == 0)
  var for_area = Grid(7, options), for_border = Grid(7, options), for_pieces = Grid(7, options)
  expect for_area.window(from, to, 10_000) == line
  expect for_border.pieces(cells) == keeps.pieces(cells)
  expect for_pieces.pieces(scattered) == keeps.pieces(scattered)
  for grid in [for_area, for_border, for_pieces] {
    expect grid.known_after(0).size < keeps.known_after(0).size / 2
  }
}

test "so does one long piece that's full of holes" {
  var keeps = Grid(7, Options { rounds: 1, cache_limit: 1 << 56 })
  var forgets = Grid(7, Options { rounds: 1, cache_limit: 0 })
  map = keeps.window(vec2(0.0, 0.0), each(vec2(600.0, 8.0), vec2(8.0, 600.0)), 10_000)
  cells = map.map(cell => cell.id).filter(id => id.direction != :east)
  expect forgets.pieces(cells) == keeps.pieces(cells)
  expect forgets.known_after(0).size < keeps.known_after(0).size / 2
}

test "by default, cells are gently irregular and about one unit in area" {
  seed = each(0..5)
  var grid = Grid(seed), stiff = Grid(seed, Options { rounds: 0 })
  cells = grid.patch(origin)
  expect cells.flat_map(angles).all(angle => 40.0 < angle < 150.0)
  expect cells.all(cell => 0.5 < cell.quad.area() < 1.7)
  expect 0.93 < mean(cells.map(cell => cell.quad.area())) < 1.07
  expect crookedness(cells) < 0.6 * crookedness(stiff.patch(origin))
}

test "cells on a patch's border are about as square as those inside" {
  var grid = Grid(3), border = List<Cell>(), inside = List<Cell>()
  for patch in origin.neighbors() {
    for cell in grid.patch(patch) {
      beyond = grid.neighbors(cell.id)
      if beyond.all(id => grid.patch_of(id) == patch) {
        inside.push(cell)
      } else {
        border.push(cell)
      }
    }
  }

  expect crookedness(border) < 1.25 * crookedness(inside)
}

test "an id that isn't this grid's is refused" {
  var grid = Grid(1), other = Grid(2)
  foreign = other.patch(origin).map(cell => cell.id).filter(id => not grid.has(id))[0]
  expect grid.cell(foreign) fails :no_such_cell(_)
  expect grid.patch_of(foreign) fails :no_such_cell(_)
  expect grid.neighbors(foreign) fails :no_such_cell(_)
  expect grid.row(foreign.side(0), 0) fails :no_such_cell(_)
}

test "an id that's out of range is refused" {
  var grid = Grid(1, Options { patch_radius: each(1, 4, 1 << 29) })
  far = each(Int.min_value(), -(1 << 30) - 1, (1 << 30) + 1, Int.max_value())
  (q, r) = each((far, 0), (0, far), (far, far))
  expect grid.cell(CellId { q, r, direction: :east }) fails :out_of_range
  expect grid.patch(PatchId { q, r }) fails :out_of_range
}

test "the last patch in range is whole" {
  var grid = Grid(1)
  for cell in grid.patch(PatchId { q: (1 << 28) - 1, r: 0 }) {
    expect grid.has(cell.id) and angles(cell).all(angle => 40.0 < angle < 150.0)
    expect grid.spots(cell.corners).all(spot => spot.x < 1 << 53 and spot.y < 1 << 53)
  }

  expect grid.patch(PatchId { q: 1 << 28, r: 0 }) fails :out_of_range
}

test "the proofs about artwork cover the farthest cells" {
  var grid = Grid(1)
  (q, r) = (each(-1 << 30, 1 << 30), each(-1 << 30, 1 << 30))
  for direction in Direction.all {
    id = CellId { q, r, direction }
    if not grid.has(id) { continue }
    expect grid.cell(id).quad.corners.all(point => point.max_abs_component() <= 4e9)
  }
}

test "a cell has four different neighbors, and artwork meets theirs" (
  scene: SmallScene,
  along: u8,
) {
  var grid = scene.grid()
  share = F64(along) / 256.0
  for cell in grid.patch(scene.patch()) {
    expect Set.of(grid.neighbors(cell.id)).size == 4
    for index, neighbor in grid.neighbors(cell.id) {
      beyond = grid.across(cell.id.side(index))
      expect beyond.cell == neighbor and grid.across(beyond) == cell.id.side(index)
      ours = cell.quad.turned(index)
      theirs = grid.cell(neighbor).quad.turned(beyond.index)
      expect ours.bend(vec2(share, 0.0)) == theirs.bend(vec2(1.0 - share, 0.0))
    }
  }
}

test "the cells around a corner are all those that have it" {
  var grid = Grid(8, Options { patch_radius: 2 })
  cells = grid.patch(origin)
  var nearby = copy cells
  for patch in origin.neighbors() { nearby.append(grid.patch(patch)) }
  for corner in cells.flat_map(cell => copy cell.corners[..]) {
    expected = nearby.filter(cell => cell.corners.has(corner)).map(cell => cell.id)
    expect Set.of(grid.cells_around(corner)) == Set.of(expected)
  }
}

test "a corner that the grid doesn't have is refused" {
  grid = Grid(8)
  for q in 0..20 {
    edge = lattice.Edge { q, r: 0, direction: :east }
    is_merged = [edge, edge.next(), edge.left()].any(side => grid.pairing().removes(side))
    center = CornerId { q, r: 0, site: :north_east_triangle }
    if is_merged {
      expect grid.cells_around(center) fails :no_such_corner(_)
    } else {
      expect grid.cells_around(center).size == 3
    }
  }

  expect grid.cells_around(CornerId {
    q: Int.max_value(),
    r: 0,
    site: :east_edge,
  }) fails :out_of_range

  expect grid.cells_around(CornerId { q: 1 << 30, r: 0, site: :east_edge }) fails :out_of_range
}

test "a step out of range is refused" {
  grid = Grid(8)
  rim = List
    .filled_by(9, r => CellId { q: 1 << 30, r, direction: :east })
    .filter(id => grid.has(id))[0]
  expect grid.across(grid.across(rim.side(0))) == rim.side(0)
  expect grid.across(rim.side(1)) fails :out_of_range
}

test "a row's exits don't touch, and it can be followed back" (
  scene: SmallScene,
  index: SideIndex,
) {
  var grid = scene.grid()
  start = grid.patch(scene.patch())[0].id.side(index)
  row = grid.row(start, 30)
  expect row.exits[0] == start and Set.of(row.exits).size == row.exits.size
  for at in 1..row.exits.size {
    (entry, exit) = (row.exits[at - 1], row.exits[at])
    (a, b) = ends(grid.cell(entry.cell), entry.index)
    (c, d) = ends(grid.cell(exit.cell), exit.index)
    expect not Set.of([a, b]).has_any(Set.of([c, d]))
  }

  back = grid.row(row.exits[row.exits.size - 1].opposite(), row.exits.size)
  expect back.cells() == row.cells().reversed() and back.is_loop == row.is_loop
}

test "a row that closes is a loop if all of it fits" {
  var grid = Grid(3)
  rows = grid.patch(origin).map(cell => grid.row(cell.id.side(0), 200))
  ring = rows.filter(row => row.is_loop)[0]
  (start, size) = (ring.exits[0], ring.exits.size)
  expect grid.row(start, each(size, size + 1, 3 * size)) == ring
  expect grid.row(start, size - 1) == Row { exits: ring.exits[..size - 1], is_loop: false }
  expect grid.row(start, 0) == Row { exits: [], is_loop: false }
}

test "a row is refused only if a cell that it would list is out of range" {
  grid = Grid(7)
  start = CellId { q: 1 << 30, r: 0, direction: :east }.side(1)
  expect grid.row(start, 1) == Row { exits: [start], is_loop: false }
  expect grid.row(start, 2) fails :out_of_range

  inward = grid.row(start.opposite(), 3)
  outward = inward.exits[2].opposite()
  expect grid.row(outward, 3).cells() == inward.cells().reversed()
  expect grid.row(outward, 4) fails :out_of_range
}

test "a point of a cell's artwork is found in that cell" (scene: SmallScene, x: u8, y: u8) {
  var grid = scene.grid()
  art = vec2(F64(x) + 1.0, F64(y) + 1.0) / 257.0
  for cell in grid.patch(scene.patch()) {
    point = cell.quad.bend(art)
    expect grid.cell_at(point) == cell
    expect cell.quad.unbend(point) is some(back) and (back - art).length() < 1e-5
  }
}

test "exactly one cell has each point, even on a corner or a side" {
  var grid = Grid(each(1, 2), Options { patch_radius: 2, rounds: each(0, 6) })
  var cells = grid.patch(origin), points = List<Point>()
  for cell in cells {
    for at in 0..9 {
      points.push(cell.quad.bend(vec2(F64(at % 3), F64(at / 3)) / 2.0))
    }
  }

  for at in 0..400 {
    points.push(vec2(F64(at % 20 - 10), F64(at / 20 - 10)) * 0.45)
  }

  for patch in origin.neighbors() { cells.append(grid.patch(patch)) }
  outlines = cells.map(cell => (cell.id, grid.spots(cell.corners)))
  for point in points {
    spot = to_spot(point) else panic("it's in range")
    owners = outlines.filter(((_, outline)) => geometry.sides_facing(outline, spot).is_empty())
    expect owners.map(((id, _)) => id) == [grid.cell_at(point).id]
  }
}

test "a point on a line goes to the east, or else to the north" {
  var grid = Grid(each(0..9), Options { rounds: 0 })
  expect grid.cell_at(vec2(0.0, 0.0)) == grid.cell_at(vec2(0.1, 0.001))
}

test "points are found two billion units out, and refused well beyond that" {
  var grid = Grid(4)
  point = vec2(each(-2e9, 0.0, 2e9), each(-2e9, 0.0, 2e9)).normalize_or_zero() * 2e9
  expect grid.cell_at(point).quad.unbend(point) is some(art) and is_in_unit_square(art)
  far = each(-3e9, 8e9, 1e300, F64.infinity(), 0.0 / 0.0)
  expect grid.cell_at(vec2(far, 0.0)) fails :out_of_range
  expect grid.cell_at(vec2(0.0, far)) fails :out_of_range
}

test "a disc that README.md says is refused at once is refused before any cell is made" (
  rounds: Rounds,
  pixels_per_unit: PixelsPerUnit?,
  max_cells: u32,
) {
  var grid = Grid(7, Options { rounds, pixels_per_unit })
  radius = 150.0 * F64(rounds + 2) + F64(max_cells).sqrt()
  expect grid.disc(vec2(0.0, 0.0), radius * each(1.0, 1.3, 1000.0), max_cells) fails :too_large
  expect grid.known_after(0).size == 0
}
