// Divides the lattice's triangles among hexagonal patches.
part proofs/patches

import bytes { Bytes }
import json { Json }
import ./bounds
import ./lattice { Direction, Edge }
import ./problem { Problem }

// The number of triangles along a patch's side. The largest patch fills most of the grid's range.
pub type Radius = Int where 1 <= it <= 1 << 29

// Patch (0, 0) is centered on the origin. q counts patches to the east-north-east, and r to the
// north.
pub data PatchId { q: Int, r: Int }

pub PatchId is Json, Bytes

// The six patches that touch this one, counterclockwise. An id doesn't know its grid's range, so
// this only refuses one with a neighbor that no id could name.
pub fn PatchId.neighbors(self) -> List<PatchId> fails Problem {
  claim never panics
  claim fails == [@q, @r].any(number => number == Int.min_value() or number == Int.max_value())

  (least, most) = (Int.min_value(), Int.max_value())
  if not (least < @q < most and least < @r < most) { fail :out_of_range }
  Direction.all.map(direction => PatchId { q: @q + direction.dq, r: @r + direction.dr })
}

// The patch that has the triangle on an edge's left.
pub fn patch_of(edge: Edge, radius: Radius) -> PatchId {
  // The triangle's center, in thirds of a step, is never on a border.
  other = edge.left().direction
  q = 3 * edge.q + edge.direction.dq + other.dq
  r = 3 * edge.r + edge.direction.dr + other.dr

  // Three sets of bands, each one radius wide, cut the plane into the sixths of the hexagons.
  q_band = q.floor_div(3 * radius)
  r_band = r.floor_div(3 * radius)
  sum_band = (q + r).floor_div(3 * radius)
  PatchId { q: (q_band + sum_band + 2).floor_div(3), r: (r_band - q_band + 1).floor_div(3) }
}

// Whether the triangles on the two sides of an edge are in different patches.
pub fn is_between_patches(edge: Edge, radius: Radius) -> Bool {
  patch_of(edge, radius) != patch_of(edge.right(), radius)
}

// The q and r of a patch's central vertex. They're wide enough for any id that a caller makes up.
fn center_of(patch: PatchId, radius: Radius) -> (i128, i128) {
  (q, r) = (i128(patch.q), i128(patch.r))
  (radius * (q - r), radius * (q + 2 * r))
}

// Whether all of a patch's cells are in range.
pub fn is_in_range(patch: PatchId, radius: Radius) -> Bool {
  (q, r) = center_of(patch, radius)
  reach = bounds.max_coordinate - radius
  -reach <= q <= reach and -reach <= r <= reach
}

// Every edge that has one of the patch's triangles on its left, from south to north.
pub fn edges_in(patch: PatchId, radius: Radius) -> List<Edge> {
  spec is_whole = is_in_range(patch, radius)
  claim if is_whole {
    every edge in result { bounds.is_in_range(edge.q, edge.r) }
  }

  claim if is_whole {
    every edge: Edge { result.has(edge) == holds_triangle(patch, radius, edge) }
  }

  claim if is_whole { result.all_distinct(edge => edge) }

  center = center_of(patch, radius)
  (center_q, center_r) = (Int(center.0), Int(center.1))
  var edges = List<Edge>()
  for r in center_r - radius..center_r + radius + 1 {
    invariant if is_in_range(patch, radius) {
      lists_those_before(edges, patch, radius, r, center_q - radius, 0)
    }

    for q in center_q - radius..center_q + radius + 1 {
      for turn, direction in Direction.all {
        invariant if is_in_range(patch, radius) {
          lists_those_before(edges, patch, radius, r, q, turn)
        }

        edge = Edge { q, r, direction }
        proof patches_are_hexagons(patch, radius, edge)
        if patch_of(edge, radius) == patch { edges.push(edge) }
      }
    }
  }

  edges
}

// Whether the triangle on an edge's left is in a patch's hexagon.
pub spec fn holds_triangle(patch: PatchId, radius: Int, edge: Edge) -> Bool {
  (first, second) = (edge.direction, lattice.left_of(edge.direction))
  holds_vertex(patch, radius, edge.q, edge.r)
    and holds_vertex(patch, radius, edge.q + first.dq, edge.r + first.dr)
    and holds_vertex(patch, radius, edge.q + second.dq, edge.r + second.dr)
}

// Whether a vertex is at most `radius` steps from a patch's central one.
spec fn holds_vertex(patch: PatchId, radius: Int, q: Int, r: Int) -> Bool {
  east = q - radius * (patch.q - patch.r)
  north = r - radius * (patch.q + 2 * patch.r)
  east.abs() <= radius and north.abs() <= radius and (east + north).abs() <= radius
}
