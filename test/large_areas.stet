// Times large areas against a patch. The limits leave room for a busy machine.
import quadgrid { Cell, Grid, Options, PatchId, Point, Problem }
import vectors { vec2 }

data Mistake { what: Text }

// The time that a call takes on a new grid, for each cell that it gives.
fn time_per_cell(call: fn(edit Grid) -> List<Cell> fails Problem) -> Duration {
  var grid = Grid(7, Options { patch_radius: 50 })
  start = Clock.monotonic()
  cells = call(edit grid)
  (Clock.monotonic() - start) / cells.size
}

fn check_solid_areas() {
  patch = time_per_cell((edit grid) => grid.patch(PatchId { q: 0, r: 0 }))
  circle = List.filled_by(10_000, at => {
    angle = (F64(at) * 0.036).to_radians()
    vec2(angle.cos(), angle.sin()) * 100.0
  })

  window = time_per_cell((edit grid) => grid.window(vec2(0.0, 0.0), vec2(180.0, 180.0), 40_000))
  disc = time_per_cell((edit grid) => grid.disc(vec2(0.0, 0.0), 100.0, 40_000))
  plot = time_per_cell((edit grid) => grid.plot(circle, 40_000))
  if max(window, max(disc, plot)) > patch * 5 {
    fail Mistake { what: "a patch's cell takes {patch}, and an area's {[window, disc, plot]}" }
  }

  // The rectangle around this has a thousand times its cells.
  strip = [vec2(0.0, 0.0), vec2(2.0, 0.0), vec2(2002.0, 2000.0), vec2(2000.0, 2000.0)]
  slanting = time_per_cell((edit grid) => grid.plot(strip, 5000))
  if slanting > patch * 100 {
    fail Mistake { what: "a patch's cell takes {patch}, and a slanting plot's {slanting}" }
  }
}

fn check_refusal(name: Str, call: fn(edit Grid) -> List<Cell> fails Problem) {
  var grid = Grid(7)
  start = Clock.monotonic()
  _ = call(edit grid) catch :too_large {
    if Clock.monotonic() - start <= 1s { return }
    fail Mistake { what: "a huge {name} took over a second to refuse" }
  }

  fail Mistake { what: "a huge {name} wasn't refused" }
}

fn main() {
  corners = [vec2(-1e9, -1e9), vec2(1e9, -1e9), vec2(1e9, 1e9), vec2(-1e9, 1e9)]
  check_refusal("window", (edit grid) => grid.window(corners[0], corners[2], 2000))
  check_refusal("plot", (edit grid) => grid.plot(corners, 2000))
  check_refusal("disc", (edit grid) => grid.disc(vec2(0.0, 0.0), 1e9, 2000))
  for far in [vec2(1e9, 0.0), vec2(0.0, 1e9), vec2(1e9, 1000.0), vec2(4_002_001.0, 0.0)] {
    check_refusal("thin window", (edit grid) => grid.window(vec2(0.0, 0.0), far, 1_000_000))
  }

  check_solid_areas()
}
