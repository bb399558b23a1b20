// Times long shapes that lie different ways, since none should cost much more than another.
import quadgrid { Cell, CellId, Grid, Options, Point }
import vectors { vec2 }

data Mistake { what: Text }

fn time_of(job: fn()) -> Duration {
  start = Clock.monotonic()
  job()
  Clock.monotonic() - start
}

// Checks that neither job takes over twice as long as the other. A busy machine can spoil one try.
fn check_alike(name: Str, one: fn(), other: fn()) {
  var tries = List<(Duration, Duration)>()
  while tries.size < 4 {
    (a, b) = (time_of(one), time_of(other))
    if max(a, b) <= min(a, b) * 2 { return }
    tries.push((a, b))
  }

  fail Mistake { what: "{name} took {tries}" }
}

fn every_fifth(cells: [Cell]) -> List<CellId> { cells.chunks(5).map(chunk => chunk[0].id) }

fn find_pieces(ids: [CellId], cache_limit: Size) {
  var grid = Grid(7, Options { cache_limit })
  _ = grid.pieces(ids) catch e { panic("{e}") }
}

// The numbers of cells in a map, of those chosen, and of their pieces, outer sides and holes.
fn check_counts(map: [Cell], expected: [Int]) {
  var grid = Grid(7, Options { cache_limit: 5000 })
  pieces = grid.pieces(every_fifth(map))
  counts = [
    map.size,
    every_fifth(map).size,
    pieces.size,
    pieces.sum(piece => piece.outer.sides.size),
    pieces.sum(piece => piece.holes.size),
  ]

  if counts != expected {
    fail Mistake { what: "a map has {counts}, and not {expected}" }
  }
}

fn check_wide_map() {
  var grid = Grid(7, Options { cache_limit: 5000 })
  wide = grid.window(vec2(0.0, 0.0), vec2(1000.0, 30.0), 40_000)
  upright = grid.window(vec2(0.0, 0.0), vec2(30.0, 1000.0), 40_000)
  check_counts(wide, [31_569, 6314, 5022, 22_638, 0])
  check_counts(upright, [31_528, 6306, 4991, 22_552, 0])
  check_alike(
    "the pieces of a wide map and an upright one",
    () => find_pieces(every_fifth(wide), 5000),
    () => find_pieces(every_fifth(upright), 5000),
  )
}

// A way to lay out a shape that's drawn along the x axis: turned, or bent through a right angle.
type Way = turned(F64) | bent

// At 60 and 120 degrees, a shape runs along the lattice.
const ways: List<Way> = [
  :turned(0.0),
  :turned(25.0),
  :turned(60.0),
  :turned(90.0),
  :turned(120.0),
  :bent,
]

fn Way.lay(self, point: Point, length: F64) -> Point {
  match self {
    :turned(degrees) => point.rotate(vec2(degrees.to_radians().cos(), degrees.to_radians().sin()))
    :bent => if point.x <= length / 2.0 {
      point
    } else {
      vec2(length / 2.0 - point.y, point.x - length / 2.0 + 30.0)
    }
  }
}

// The cells of a strip that's 500 units long, and lies between two heights before it's laid out.
fn strip(edit grid: Grid, way: Way, low: F64, high: F64) -> List<Cell> {
  bank = List.filled_by(11, at => 50.0 * F64(at))
  outline = bank.map(x => vec2(x, low)) + bank.reversed().map(x => vec2(x, high))
  grid.plot(outline.map(point => way.lay(point, 500.0)), 40_000)
}

// Whatever is chosen, a small cache should cost little more than one that never forgets.
fn check_any_borders(way: Way) {
  var grid = Grid(7), stripes = List<Cell>()
  map = strip(edit grid, way, 0.0, 30.0)
  for at in 0..8 {
    stripes.append(strip(edit grid, way, F64(4 * at), F64(4 * at + 2)))
  }

  for (name, ids) in [
    ("scattered cells", every_fifth(map)),
    ("long stripes", stripes.map(cell => cell.id)),
    ("a piece full of holes", map.map(cell => cell.id).filter(id => id.direction != :east)),
  ] {
    check_alike(
      "with a small cache and a huge one, {name}, {way},",
      () => find_pieces(ids, 5000),
      () => find_pieces(ids, 1 << 56),
    )
  }
}

// The outline of a river along the x axis, which is 1,000 units long and 3 wide.
fn river(points_per_unit: Size) -> List<Point> {
  bank = List.filled_by(1000 * points_per_unit + 1, at => {
    x = F64(at) / F64(points_per_unit)
    vec2(x, 0.5 * (x / 7.0).sin())
  })

  bank + bank.reversed().map(point => point + vec2(0.0, 3.0))
}

fn count_cells(points: [Point]) -> Size {
  var grid = Grid(7)
  (grid.plot(points, 10_000) catch e { panic("{e}") }).size
}

fn check_level_river() {
  level = river(64)
  upright = level.map(point => vec2(point.y, point.x))
  counts = (level.size, count_cells(level), count_cells(upright))
  if counts != (128_002, 3018, 3071) { fail Mistake { what: "the rivers have {counts}" } }
  check_alike(
    "a level river and an upright one",
    () => { _ = count_cells(level) },
    () => { _ = count_cells(upright) },
  )
}

// A plot should cost what its ground does, however finely its outline is drawn.
fn check_any_river(way: Way) {
  fine = river(64).map(point => way.lay(point, 1000.0))
  coarse = river(1).map(point => way.lay(point, 1000.0))
  check_alike(
    "with many points and with few, a river, {way},",
    () => { _ = count_cells(fine) },
    () => { _ = count_cells(coarse) },
  )
}

fn main() {
  for way in ways {
    check_any_river(way)
    check_any_borders(way)
  }

  check_level_river()
  check_wide_map()
}
