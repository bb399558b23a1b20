type SmallRadius = Int where 1 <= it <= 3

test "the cell across a side has that side's corners, and leads back" (
  seed: Int,
  q: i16,
  r: i16,
  radius: SmallRadius,
) {
  pairing = Pairing { seed, radius }
  for cell in cells_in(pairing, PatchId { q, r }) {
    ours = corners(pairing, cell)
    expect Set.of(ours).size == 4
    for index in 0..4 {
      beyond = across(pairing, cell.side(index))
      theirs = corners(pairing, beyond.cell)
      expect is_cell(pairing, beyond.cell)
      expect ours[index] == theirs[(beyond.index + 1) % 4]
      expect ours[(index + 1) % 4] == theirs[beyond.index]
      expect across(pairing, beyond) == cell.side(index)
    }
  }
}

test "a patch is one piece with no holes, by Euler's formula" (seed: Int, radius: SmallRadius) {
  pairing = Pairing { seed, radius }
  cells = cells_in(pairing, PatchId { q: -1, r: 2 })
  var all_corners = Set<CornerId>()
  for cell in cells { all_corners.extend(corners(pairing, cell)) }
  side_count = (4 * cells.size + 12 * radius) / 2
  expect all_corners.size - side_count + cells.size == 1
}

test "a corner's cells make one ring, counterclockwise" (seed: Int, q: i16, radius: SmallRadius) {
  pairing = Pairing { seed, radius }
  for cell in cells_in(pairing, PatchId { q, r: 0 }) {
    for index, corner in corners(pairing, cell) {
      ring = sides_from(pairing, corner)
      expect 3 <= ring.size <= 6 and ring.has(cell.side(index))
      for at, side in ring {
        expect corners(pairing, side.cell)[side.index] == corner
        expect across(pairing, side.cell.side((side.index + 3) % 4)) == ring[(at + 1) % ring.size]
      }
    }
  }
}
