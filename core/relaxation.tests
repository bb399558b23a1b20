import ./ids { Site }
import ./patches { PatchId }

const origin = PatchId { q: 0, r: 0 }

// The textbook way: sweep over every corner of a finite mesh. It's only right far from the rim.
fn swept(cells: [[CornerId; 4]], rounds: Size) -> Map<CornerId, Spot> {
  var spots = Map<CornerId, Spot>(), fans = Map<CornerId, Fan>()
  for cell in cells {
    for at, corner in cell {
      spots[corner] = home(corner)
      fans.get_or_insert(corner, [])
        .push([cell[(at + 1) % 4], cell[(at + 2) % 4], cell[(at + 3) % 4]])
    }
  }

  for _ in 0..rounds {
    for site in Site.all {
      for corner, fan in fans {
        if corner.site != site { continue }
        around = fan.map(others => [spots[others[0]], spots[others[1]], spots[others[2]]])
        if nudge(spots[corner], around, :squares) is some(moved) { spots[corner] = moved }
      }
    }
  }

  spots
}

test "tracing on demand gives what sweeping a large mesh does" {
  pairing = Pairing { seed: each(1, 2), radius: 2 }
  rounds = each(0, 1, 3)
  var cells = List<CellId>()
  for q in -3..=3 {
    for r in -3..=3 { cells.append(mesh.cells_in(pairing, PatchId { q, r })) }
  }

  expected = swept(cells.map(cell => mesh.corners(pairing, cell)), rounds)
  var relaxation = Relaxation(Recipe { pairing, rounds })
  for cell in mesh.cells_in(pairing, origin) {
    for corner in mesh.corners(pairing, cell) {
      expect relaxation.place(corner) == expected[corner]
    }
  }
}
