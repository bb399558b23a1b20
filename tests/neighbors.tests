// The cells across a side, and those around a corner.
import quadgrid { Grid, Options }
import vectors { vec2 }
import ./helpers { SmallScene, origin_patch }

test "a cell has four different neighbors, and artwork meets theirs" (
  scene: SmallScene,
  along: u8,
) {
  var grid = scene.grid()
  share = F64(along) / 256.0
  for cell in grid.patch(scene.patch()) {
    expect Set.of(grid.neighbors(cell.id)).size == 4
    for index, neighbor in grid.neighbors(cell.id) {
      beyond = grid.across(cell.id.side(index))
      expect beyond.cell == neighbor and grid.across(beyond) == cell.id.side(index)
      ours = cell.quad.turned(index)
      theirs = grid.cell(neighbor).quad.turned(beyond.index)
      expect ours.bend(vec2(share, 0.0)) == theirs.bend(vec2(1.0 - share, 0.0))
    }
  }
}

test "the cells around a corner are all those that have it" {
  var grid = Grid(8, Options { patch_radius: 2 })
  cells = grid.patch(origin_patch)
  var nearby = copy cells
  for patch in origin_patch.neighbors() { nearby.append(grid.patch(patch)) }
  for corner in cells.flat_map(cell => copy cell.corners[..]) {
    expected = nearby.filter(cell => cell.corners.has(corner)).map(cell => cell.id)
    expect Set.of(grid.cells_around(corner)) == Set.of(expected)
  }
}
