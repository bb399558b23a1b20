// Looks up a point with the most rounds that are allowed, which is the deepest recursion there is.
// It takes two minutes and 3.6 GB, so the gate doesn't run it:
//
//     stet build slow/most_rounds.stet -o tmp/most_rounds && tmp/most_rounds
import quadgrid { Grid, Options }
import vectors { vec2 }

fn main() -> u8 {
  var grid = Grid(7, Options { rounds: 200 })
  quad = grid.cell_at(vec2(0.0, 0.0)).quad
  if quad.corners[0] != vec2(-0.4269599914550781, 0.49071502685546875) {
    Log.line("the cell has moved, to {quad.corners}")
    return 1
  }

  0
}
