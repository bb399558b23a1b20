// Every convex cell on a 4 by 4 lattice, which has every kind of tie with a rectangle.
fn small_cells() -> List<[Spot; 4]> {
  spots = List.filled_by(16, at => Spot { x: at % 4, y: at / 4 })
  var cells = List<[Spot; 4]>()
  for code in 0..16 * 16 * 16 * 16 {
    [a, b, c, d] = [code / 4096, code / 256 % 16, code / 16 % 16, code % 16]
    cell = [spots[a], spots[b], spots[c], spots[d]]
    if a < min(b, min(c, d)) and [0, 1, 2, 3].all(at => left(cell, at, cell[(at + 2) % 4]) > 0) {
      cells.push(cell)
    }
  }

  cells
}

fn left(cell: [Spot], side: Int, spot: Spot) -> Int {
  (a, b) = (cell[side], cell[(side + 1) % 4])
  (b.x - a.x) * (spot.y - a.y) - (b.y - a.y) * (spot.x - a.x)
}

// The points of a cell, in twelfths of a tick. Its sides cross whole lines at multiples of a sixth,
// so these have a point of any stretch between two crossings.
fn fine_points(cell: [Spot; 4]) -> List<Spot> {
  large = cell.map(spot => Spot { x: 120_000 * spot.x, y: 120_000 * spot.y })
  List.filled_by(37 * 37, at => Spot { x: at % 37, y: at / 37 }).filter(point => {
    shifted = Spot { x: 10_000 * point.x + 10, y: 10_000 * point.y + 1 }
    [0, 1, 2, 3].all(side => left(large, side, shifted) > 0)
  })
}

test "a rectangle meets a cell just if the cell has one of its points" {
  spans = List.filled_by(16, at => (at / 4, at % 4)).filter(((low, high)) => low <= high)
  for cell in small_cells() {
    // A rectangle has either all or none of the points that are between the same whole lines.
    places = Set.of(fine_points(cell).map(point => {
      (point.x / 12 + point.x.ceil_div(12), point.y / 12 + point.y.ceil_div(12))
    }))

    for (west, east) in spans {
      for (south, north) in spans {
        expect Rect { west, east, south, north }.meets_cell(cell)
          == places.any(((x, y)) => 2 * west <= x <= 2 * east and 2 * south <= y <= 2 * north)
      }
    }
  }
}
