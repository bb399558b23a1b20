// Proves that the bands of `patch_of` cut out hexagons, and that `edges_in` lists each one whole.
part of patches

pub proof fn patches_are_hexagons(patch: PatchId, radius: Radius, edge: Edge) {
  claim if edge.has_headroom() {
    (patch_of(edge, radius) == patch) == holds_triangle(patch, radius, edge)
  }

  if not edge.has_headroom() { return }
  other = edge.left().direction
  q = 3 * edge.q + edge.direction.dq + other.dq
  r = 3 * edge.r + edge.direction.dr + other.dr
  two_bands(q, radius, patch.q - patch.r)
  two_bands(r, radius, patch.q + 2 * patch.r)
  two_bands(q + r, radius, 2 * patch.q + patch.r)
  bands_add_up(q, r, 3 * radius)
}

// A hexagon spans the two bands that meet at its center.
proof fn two_bands(thirds: Int, radius: Int, center: Int) {
  require radius > 0
  claim (center - 1 <= thirds.floor_div(3 * radius) <= center)
    == (-3 * radius <= thirds - 3 * radius * center < 3 * radius)
}

proof fn bands_add_up(q: Int, r: Int, width: Int) {
  require width > 0
  claim 0 <= (q + r).floor_div(width) - q.floor_div(width) - r.floor_div(width) <= 1
}

// Whether a list has, once each, just the patch's edges that come before a place in the scan.
spec fn lists_those_before(
  edges: [Edge],
  patch: PatchId,
  radius: Int,
  r: Int,
  q: Int,
  turn: Int,
) -> Bool {
  edges.all_distinct(edge => edge) and every edge: Edge {
    edges.has(edge) == (holds_triangle(patch, radius, edge) and comes_before(edge, r, q, turn))
  }
}

spec fn comes_before(edge: Edge, r: Int, q: Int, turn: Int) -> Bool {
  if edge.r != r {
    edge.r < r
  } else if edge.q != q {
    edge.q < q
  } else {
    Int(edge.direction) < turn
  }
}
