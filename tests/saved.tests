// What a user's saved game relies on. If one of these fails, ids that were saved have lost their
// meaning.
import bytes { Bytes }
import json { Json }
import quadgrid { CellId, CornerId, Grid, PatchId, Side }
import vectors { vec2 }

data Village { patch: PatchId, house: CellId, door: Side, lamp: CornerId }

Village is Json, Bytes

test "ids keep their spelling in JSON" {
  house = CellId { q: 3, r: -1, direction: :north_west }
  village = Village {
    patch: PatchId { q: 1, r: 2 },
    house,
    door: house.side(2),
    lamp: CornerId { q: 3, r: -1, site: :vertex },
  }

  cell = `{"q":3,"r":-1,"direction":"north_west"}`
  text = `{"patch":{"q":1,"r":2},"house":`
    + cell
    + `,"door":{"cell":`
    + cell
    + `,"index":2},"lamp":{"q":3,"r":-1,"site":"vertex"}}`
  expect json.encode(village) == text
  expect json.decode<Village>(text) == village
  expect bytes.try_decode<Village>(bytes.encode(village)) == village
}

test "a seed still gives the grid that it first gave" {
  var grid = Grid(7)
  cell = grid.cell_at(vec2(1234.5, -678.9))
  cells = grid.patch(grid.patch_of(cell.id))
  expect cell.id == CellId { q: 735, r: -354, direction: :west }
  expect cell.quad.corners[2] == vec2(1234.6985731124878, -679.6690425872803)
  expect cells.size == 204
  expect cells.sum(each => each.quad.center().x) == 252023.8860964775
}
