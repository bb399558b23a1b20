// What a grid remembers and forgets, which only this file can see. The other tests of the public
// calls are in tests/, by subject.
import vectors { vec2 }
import ./tests/helpers { QuickScene, origin_patch }

// The corners whose places are known after some rounds. With 0, that's all that are remembered.
pub fn known_after(grid: Grid, rounds: Size) -> Set<CornerId> {
  relaxation.known_after(grid.relaxation, rounds)
}

test "a grid that forgets gives the same patches" {
  options = Options { pixels_per_unit: each(none, some(2)) }
  var keeps = Grid(5, options), forgets = Grid(5, Options { ..options, cache_limit: 0 })
  for patch in origin_patch.neighbors() { expect keeps.patch(patch) == forgets.patch(patch) }
}

test "a few cells that are far apart all stay familiar" {
  var grid = Grid(7, Options { cache_limit: 2000 }), given = Set<CornerId>()
  for at in 0..8 {
    given.extend(grid.cell_at(vec2(100.0 * F64(at), 0.0)).corners)
  }

  expect given.difference(known_after(grid, grid.recipe().last_round())).size == 0
}

type Call = cell_at(i8) | cell(i8) | patch(i8) | window(i8) | pieces(i8)
type Calls = List<Call> where it.size <= 12
type SmallLimit = Int where 0 <= it <= 1500

fn Grid.run(edit self, call: Call) {
  match call {
    :cell_at(x) => _ = @cell_at(vec2(F64(x), 0.0))
    :cell(q) => _ = @cell(@cells_around(CornerId { q, r: 0, site: :vertex })[0])
    :patch(q) => _ = @patch(PatchId { q, r: 0 })
    :window(x) => _ = @window(vec2(F64(x), 0.0), vec2(F64(x) + 2.0, 1.0), 100)
    :pieces(q) => _ = @pieces(@cells_around(CornerId { q, r: 0, site: :vertex }))
  }
}

test "a grid keeps its finished corners while they're within the limit, and never hoards" (
  scene: QuickScene,
  cache_limit: SmallLimit,
  pixels_per_unit: PixelsPerUnit?,
  calls: Calls,
) {
  options = Options { patch_radius: 1, rounds: scene.rounds, cache_limit, pixels_per_unit }
  var grid = Grid(scene.seed, options), largest_call = 0
  for call in calls {
    last_round = grid.recipe().last_round()
    finished = known_after(grid, last_round)
    grid.run(call)
    if finished.size <= cache_limit { expect known_after(grid, last_round).has_all(finished) }

    var fresh = Grid(scene.seed, options)
    fresh.run(call)
    largest_call = max(largest_call, known_after(fresh, 0).size)
    expect known_after(grid, 0).size <= 2 * (cache_limit + largest_call)
  }
}

test "a long thin area, its border and scattered pieces all forget as they go" {
  (from, to) = (vec2(0.0, 0.0), vec2(4000.0, 0.0))
  options = Options { rounds: 2, cache_limit: 0 }
  var keeps = Grid(7, Options { rounds: 2, cache_limit: 1 << 56 })
  line = keeps.window(from, to, 10_000)
  cells = line.map(cell => cell.id)
  scattered = cells.filter(id => id.q % 5 == 0)
  var for_area = Grid(7, options), for_border = Grid(7, options), for_pieces = Grid(7, options)
  expect for_area.window(from, to, 10_000) == line
  expect for_border.pieces(cells) == keeps.pieces(cells)
  expect for_pieces.pieces(scattered) == keeps.pieces(scattered)
  for grid in [for_area, for_border, for_pieces] {
    expect known_after(grid, 0).size < known_after(keeps, 0).size / 2
  }
}

test "the borders of one long piece that's full of holes forget as they go" {
  var keeps = Grid(7, Options { rounds: 1, cache_limit: 1 << 56 })
  var forgets = Grid(7, Options { rounds: 1, cache_limit: 0 })
  map = keeps.window(vec2(0.0, 0.0), each(vec2(600.0, 8.0), vec2(8.0, 600.0)), 10_000)
  cells = map.map(cell => cell.id).filter(id => id.direction != :east)
  expect forgets.pieces(cells) == keeps.pieces(cells)
  expect known_after(forgets, 0).size < known_after(keeps, 0).size / 2
}

test "trimming forgets corners only when there are too many beyond the first job's" {
  var grid = Grid(1, Options { patch_radius: 2, rounds: 2 })
  for pass in 1..=2 {
    _ = grid.relaxation.place(CornerId { q: 0, r: 0, site: :vertex })
    first = grid.relaxation.size()
    grid.trim_to(0)
    expect grid.relaxation.size() == first

    _ = grid.relaxation.place(CornerId { q: 99 * pass, r: 0, site: :vertex })
    both = grid.relaxation.size()
    grid.trim_to(both - first)
    expect grid.relaxation.size() == both
    grid.trim_to(both - first - 1)
    expect 0 < grid.relaxation.size() <= both - first - 1
  }
}

test "trimming keeps the finished corners if they all fit, and otherwise none" {
  var grid = Grid(1, Options { patch_radius: 2, rounds: 2 })
  for q in [0, 99] {
    grid.trim_to(0)
    _ = grid.relaxation.place(CornerId { q, r: 0, site: :east_edge })
  }

  finished = known_after(grid, 2)
  var tight = copy grid
  tight.trim_to(finished.size - 1)
  expect tight.relaxation.size() == 0
  grid.trim_to(finished.size)
  expect known_after(grid, 0) == finished
}
