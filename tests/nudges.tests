// What the rounds of nudging do to the cells' shapes.
import quadgrid { Cell, Grid, Options, Rounds }
import ./helpers { angles, origin_patch }

fn mean(numbers: [F64]) -> F64 { numbers.sum() / F64(numbers.size) }

fn crookedness(cells: [Cell]) -> F64 {
  mean(cells.flat_map(angles).map(angle => (angle - 90.0).abs()))
}

test "by default, cells are gently irregular and about one unit in area" {
  seed = each(0..5)
  var grid = Grid(seed), stiff = Grid(seed, Options { rounds: 0 })
  cells = grid.patch(origin_patch)
  expect cells.flat_map(angles).all(angle => 40.0 < angle < 150.0)
  expect cells.all(cell => 0.5 < cell.quad.area() < 1.7)
  expect 0.93 < mean(cells.map(cell => cell.quad.area())) < 1.07
  expect crookedness(cells) < 0.6 * crookedness(stiff.patch(origin_patch))
}

test "cells on a patch's border are about as square as those inside" {
  var grid = Grid(3), border = List<Cell>(), inside = List<Cell>()
  for patch in origin_patch.neighbors() {
    for cell in grid.patch(patch) {
      beyond = grid.neighbors(cell.id)
      if beyond.all(id => grid.patch_of(id) == patch) {
        inside.push(cell)
      } else {
        border.push(cell)
      }
    }
  }

  expect crookedness(border) < 1.25 * crookedness(inside)
}

// slow/most_rounds.stet tries the most that are allowed.
test "more rounds than a lookup could finish aren't an option" {
  expect Rounds.of(each(0, 200)) is not none
  expect Rounds.of(each(-1, 201, 10_000_000)) is none
}
