// Times long shapes that lie different ways, since none should cost much more than another.
import quadgrid { Cell, CellId, Grid, Options }
import vectors { vec2 }

data Mistake { what: Text }

fn time_of(job: fn()) -> Duration {
  start = Clock.monotonic()
  job()
  Clock.monotonic() - start
}

// Checks that neither job takes over twice as long as the other. A busy machine can spoil one try.
fn check_alike(name: Str, one: fn(), other: fn()) {
  var tries = List<(Duration, Duration)>()
  while tries.size < 4 {
    (a, b) = (time_of(one), time_of(other))
    if max(a, b) <= min(a, b) * 2 { return }
    tries.push((a, b))
  }

  fail Mistake { what: "{name} took {tries}" }
}

fn every_fifth(cells: [Cell]) -> List<CellId> { cells.chunks(5).map(chunk => chunk[0].id) }

fn find_pieces(ids: [CellId], cache_limit: Size) {
  var grid = Grid(7, Options { cache_limit })
  _ = grid.pieces(ids) catch e { panic("{e}") }
}

// The numbers of cells in a map, of those chosen, and of their pieces, outer sides and holes.
fn check_counts(map: [Cell], expected: [Int]) {
  var grid = Grid(7, Options { cache_limit: 5000 })
  pieces = grid.pieces(every_fifth(map))
  counts = [
    map.size,
    every_fifth(map).size,
    pieces.size,
    pieces.sum(piece => piece.outer.sides.size),
    pieces.sum(piece => piece.holes.size),
  ]

  if counts != expected {
    fail Mistake { what: "a map has {counts}, and not {expected}" }
  }
}

fn check_wide_map() {
  var grid = Grid(7, Options { cache_limit: 5000 })
  wide = grid.window(vec2(0.0, 0.0), vec2(1000.0, 30.0), 40_000)
  upright = grid.window(vec2(0.0, 0.0), vec2(30.0, 1000.0), 40_000)
  check_counts(wide, [31_569, 6314, 5022, 22_638, 0])
  check_counts(upright, [31_528, 6306, 4991, 22_552, 0])
  check_alike(
    "the pieces of a wide map and an upright one",
    () => find_pieces(every_fifth(wide), 5000),
    () => find_pieces(every_fifth(upright), 5000),
  )
}

fn main() { check_wide_map() }
