type SmallRadius = Int where 1 <= it <= 6

test "a patch has a hexagon's worth of triangles and of border" (
  q: i16,
  r: i16,
  radius: SmallRadius,
) {
  edges = edges_in(PatchId { q, r }, radius)
  expect edges.size == 3 * 6 * radius * radius
  expect edges.count(edge => is_border(edge, radius)) == 6 * radius
}

test "an edge is listed by its own patch" (
  q: i32,
  r: i32,
  direction: Direction,
  radius: SmallRadius,
) {
  edge = Edge { q, r, direction }
  expect edges_in(patch_of(edge, radius), radius).has(edge)
}

test "a patch shares one whole side with each neighbor" (q: i16, r: i16, radius: SmallRadius) {
  patch = PatchId { q, r }
  beyond = edges_in(patch, radius).map(edge => patch_of(edge.reversed(), radius))
  for neighbor in patch.neighbors() { expect beyond.count(other => other == neighbor) == radius }
}

test "a patch at the very end of the numbers has its neighbors refused" {
  (end, inward) = each((Int.min_value(), 1), (Int.max_value(), -1))
  (q, r) = each((end, 0), (0, end), (end, end))
  expect PatchId { q, r }.neighbors() fails :out_of_range
  expect PatchId { q: end + inward, r: end + inward }.neighbors().size == 6
}
