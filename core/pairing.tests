import ./patches { PatchId }

type SmallRadius = Int where 1 <= it <= 5

// The textbook way: go through a patch's shuffled edges, and merge triangles that are still single.
fn removed_by_shuffling(pairing: Pairing, edges: [Edge]) -> Set<Edge> {
  var single = Set.of(edges), removed = Set<Edge>()
  for edge in edges.sorted_by(edge => pairing.rank(edge.undirected())) {
    if not (single.has(edge) and single.has(edge.reversed())) { continue }
    for half in [edge, edge.reversed()] {
      removed.add(half)
      for side in [half, half.reversed().right(), half.left().reversed()] {
        _ = single.swap_remove(side)
      }
    }
  }

  removed
}

test "pairing merges the pairs that a shuffle of the patch would" (
  seed: Int,
  q: i16,
  r: i16,
  radius: SmallRadius,
) {
  pairing = Pairing { seed, radius }
  edges = patches.edges_in(PatchId { q, r }, radius)
  expect Set.of(edges.filter(edge => pairing.removes(edge))) == removed_by_shuffling(pairing, edges)
}

test "about seven triangles in eight find a partner" {
  pairing = Pairing { seed: each(-1, 0, 1), radius: 20 }
  merged = patches.edges_in(PatchId { q: 0, r: 0 }, 20).count(edge => pairing.removes(edge))
  expect 2050 < merged < 2150  // There are 2,400 triangles.
}

test "each seed and each patch has a pattern of its own" {
  var patterns = Set<List<Bool>>()
  for seed in -5..5 {
    pairing = Pairing { seed, radius: 4 }
    for patch in (PatchId { q: 0, r: 0 }).neighbors() {
      patterns.add(patches.edges_in(patch, 4).map(edge => pairing.removes(edge)))
    }
  }

  expect patterns.size == 60
}
