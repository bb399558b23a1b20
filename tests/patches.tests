// The cells of a patch, and where patches meet.
import quadgrid { CornerId, Direction, Point }
import ./helpers { SmallScene, angles }

test "every cell of a patch is convex, belongs to it, and is the same when asked for alone" (
  scene: SmallScene,
) {
  var grid = scene.grid(), other = scene.grid()
  for cell in reverse grid.patch(scene.patch()) {
    expect angles(cell).all(angle => 0.0 < angle < 180.0)
    expect grid.patch_of(cell.id) == scene.patch()
    expect other.cell(cell.id) == cell
  }
}

test "patches that are made apart agree on every corner of their border" (
  scene: SmallScene,
  direction: Direction,
) {
  var first = scene.grid(), second = scene.grid()
  var ours = Map<CornerId, Point>(), border = Set<CornerId>()
  for cell in first.patch(scene.patch()) {
    for at, corner in cell.corners { ours[corner] = cell.quad.corners[at] }
  }

  for cell in second.patch(scene.patch().neighbors()[Int(direction)]) {
    for at, corner in cell.corners {
      point = ours.get(corner) else continue
      expect point == cell.quad.corners[at]
      border.add(corner)
    }
  }

  expect border.size == 2 * scene.patch_radius + 1
}
