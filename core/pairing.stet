// Merges random pairs of triangles, by removing the edge between them.
//
// The usual way is to shuffle a patch's edges, and remove each one whose triangles are both still
// single. Here an edge's place in the shuffle is a hash, so its fate can be found from a few edges
// nearby, without making the patch.
import ./lattice { Edge }
import ./patches { Radius }

pub data Pairing { seed: Int, radius: Radius }

// Whether the triangles on the two sides of an edge are merged.
pub fn Pairing.removes(self, edge: Edge) -> Bool { @wins(edge.undirected()) }

// Whether an undirected edge gets both of its triangles before any other edge of theirs does.
fn Pairing.wins(self, edge: Edge) -> Bool {
  decreases @rank(edge)
  claim if result {
    every rival in rivals(edge) { @rank(rival) >= @rank(edge) or not @wins(rival) }
  }

  // This keeps the steps below from overflowing. Ranks run out long before a chain of rivals could
  // get this far from the grid's range, so it changes no cell.
  if not edge.has_headroom() { return false }
  rank = @rank(edge)
  for rival in rivals(edge) {
    // allow(deep-input): n levels take n hashes in falling order, which is as rare as 1 in n!.
    if @rank(rival) < rank and @wins(rival) { return false }
  }

  not patches.is_between_patches(edge, @radius)
}

// The other four edges of an edge's two triangles.
fn rivals(edge: Edge) -> [Edge; 4] {
  back = edge.reversed()
  [
    edge.left().undirected(),
    edge.right().undirected(),
    back.left().undirected(),
    back.right().undirected(),
  ]
}

// An undirected edge's place in the shuffle. Rivals differ in direction, so they never tie.
// Any change to this changes every grid, and spoils the ids that users have saved.
fn Pairing.rank(self, edge: Edge) -> Int {
  hash = mix(mix(mix(mix(0, @seed), edge.q), edge.r), Int(edge.direction))
  Int(hash >> 32) * 3 + Int(edge.direction)
}

// Stirs a number into a hash, with SplitMix64's constants.
fn mix(hash: u64, number: Int) -> u64 {
  var bits = (hash ^ u64.wrap(number)) +% 0x9e37_79b9_7f4a_7c15
  bits = (bits ^ (bits >> 30)) *% 0xbf58_476d_1ce4_e5b9
  bits = (bits ^ (bits >> 27)) *% 0x94d0_49bb_1331_11eb
  bits ^ (bits >> 31)
}

// No triangle is merged twice.
pub proof fn pairs_are_apart(pairing: Pairing, edge: Edge) {
  require edge.q.abs() < 1 << 62, edge.r.abs() < 1 << 62
  claim not (pairing.removes(edge) and pairing.removes(edge.left()))
}
