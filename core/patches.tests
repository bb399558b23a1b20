import ./bounds

type SmallRadius = Int where 1 <= it <= 6

test "a patch has a hexagon's worth of triangles and of border" (
  q: i16,
  r: i16,
  radius: SmallRadius,
) {
  edges = edges_in(PatchId { q, r }, radius)
  expect edges.size == 3 * 6 * radius * radius
  expect edges.count(edge => is_between_patches(edge, radius)) == 6 * radius
}

test "an edge is listed by its own patch" (
  q: i32,
  r: i32,
  direction: Direction,
  radius: SmallRadius,
) {
  edge = Edge { q, r, direction }
  expect edges_in(patch_of(edge, radius), radius).has(edge)
}

test "a patch shares one whole side with each neighbor" (q: i16, r: i16, radius: SmallRadius) {
  patch = PatchId { q, r }
  beyond = edges_in(patch, radius).map(edge => patch_of(edge.reversed(), radius))
  for neighbor in patch.neighbors() { expect beyond.count(other => other == neighbor) == radius }
}

test "a patch at the very end of the numbers has its neighbors refused" {
  (end, inward) = each((Int.min_value(), 1), (Int.max_value(), -1))
  (q, r) = each((end, 0), (0, end), (end, end))
  expect PatchId { q, r }.neighbors() fails :out_of_range
  expect PatchId { q: end + inward, r: end + inward }.neighbors().size == 6
}

test "a patch at the rim is in range just if all of its triangles are" {
  radius = each(1, 3, 4)
  (q, r) = each((1, 0), (-1, 0), (0, 1), (0, -1), (1, 1), (-1, 1))
  var answers = Set<Bool>()
  for inward in 0..16 {
    reach = bounds.max_coordinate - inward
    patch = patch_of(Edge { q: q * reach, r: r * reach, direction: :east }, radius)
    for near in patch.neighbors() {
      is_whole = edges_in(near, radius).all(edge => bounds.is_in_range(edge.q, edge.r))
      expect is_in_range(near, radius) == is_whole
      answers.add(is_whole)
    }
  }

  expect answers.size == 2
}
