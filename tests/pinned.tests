// Fingerprints of what the first version gave, for many seeds, options and places. If one changes,
// the ids that users have saved name other cells or other places. So mend the code, not the table.
import codec
import json
import quadgrid { Cell, Grid, Options, PatchId, PatchRadius, Rounds }
import sha256
import vectors { vec2 }

const least = Int.min_value()
const most = Int.max_value()

// Covers each cell's id, its patch, its neighbors, its corners' ids and every bit of their places.
fn fingerprint(grid: Grid, cells: [Cell]) -> Text {
  var hash = sha256.Sha256.new()
  for cell in cells {
    hash.add(json.encode(cell.id))
    hash.add(json.encode(grid.patch_of(cell.id)))
    for neighbor in grid.neighbors(cell.id) { hash.add(json.encode(neighbor)) }
    for corner in cell.corners { hash.add(json.encode(corner)) }
    for point in cell.quad.corners {
      hash.add(point.x.bits().be_bytes())
      hash.add(point.y.bits().be_bytes())
    }
  }

  codec.hex(hash.digest()[..8])
}

// A patch's cells, in their order.
fn whole_patch(seed: Int, patch_radius: PatchRadius, rounds: Rounds, q: Int, r: Int) -> Text {
  var grid = Grid(seed, Options { patch_radius, rounds })
  cells = grid.patch(PatchId { q, r })
  fingerprint(grid, cells)
}

test whole_patch {
  0, 4, 6, 0, 0                   => "4023d7fe9f6c0e85"
  -1, 4, 6, -1, 2                 => "bcaca8da926e8844"
  least, 4, 6, 3, -5              => "9708e846aed870fb"
  most, 4, 6, -7, -9              => "f9e10b26ca323815"
  1 << 32, 4, 6, 0, 0             => "bd736e347eb44710"
  7, 1, 6, 0, 0                   => "32ffc1b34932ab8c"
  7, 2, 6, 1, 0                   => "b2fa3da9b3e6d1b2"
  7, 3, 6, 0, 1                   => "8513f0d3dc385816"
  7, 9, 6, -1, 1                  => "cca001e7d702f8ac"
  7, 4, 0, 0, 0                   => "dfc6c9f701a1c95a"
  7, 4, 1, 0, 0                   => "bfce3b5d32c2c180"
  7, 4, 7, 0, 0                   => "fe829f8f2d41612a"
  7, 4, 20, 0, 0                  => "14064658ac34008e"
  -7, 4, 6, 268_435_454, 0        => "0f6aee3ba8ee172f"
  -7, 4, 6, -268_435_454, 0       => "34367e22b9f1b3af"
  -7, 5, 2, 0, 107_374_181        => "bc408b4c2bea9fab"
  -7, 1, 9, 999_999, -500_000_000 => "942725417d5bd659"
}

// The cells under a square of points. This also reaches patches that are too large to list.
fn cells_near(seed: Int, patch_radius: PatchRadius, rounds: Rounds, x: F64, y: F64) -> Text {
  var grid = Grid(seed, Options { patch_radius, rounds }), cells = List<Cell>()
  for at in 0..100 {
    cells.push(grid.cell_at(vec2(x + F64(at % 10 - 5), y + F64(at / 10 - 5))))
  }

  fingerprint(grid, cells)
}

test cells_near {
  0, 4, 6, 0.0, 0.0                    => "80bd35f4886cd395"
  0, 4, 0, 0.0, 0.0                    => "291eaf0c1b2b84ad"
  -12_345, 4, 6, 2e9, 0.0              => "0a2dc6b288cc0c43"
  -12_345, 4, 6, -2e9, 0.5             => "4c20d3f3a90d6e31"
  least, 3, 3, 0.25, 2e9               => "08a8479a0090016f"
  most, 7, 12, 1.4e9, -1.4e9           => "61951dc4a9f2a5cc"
  7, 1000, 6, 2213.0, 0.0              => "79503c784d19b5f5"
  7, 1 << 29, 6, 0.0, 0.0              => "3fc124c4673b3f96"
  7, 1 << 29, 6, -1_188_495_360.0, 0.0 => "ddeb4e3f4e8815ed"
}
