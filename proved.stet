// Laws about several calls of the public methods. This file is only here to be proved.
import ./quadgrid { Grid, PatchId }

// Any two patches put a corner that they share at the same point, bit for bit, whatever their
// grids have made or forgotten before.
pub fn patches_agree(
  edit one: Grid,
  edit other: Grid,
  first: PatchId,
  second: PatchId,
) -> ProofOnly<Bool> {
  claim if succeeds and (old one).is_like(old other) { result }

  ours = one.patch(first)
  theirs = other.patch(second)
  proof_only(
    every a in ours {
      every b in theirs { agree_on_corners(a, b) }
    }
  )
}

spec fn agree_on_corners(a: quadgrid.Cell, b: quadgrid.Cell) -> Bool {
  every i in 0..4 {
    every j in 0..4 {
      if a.corners[i] == b.corners[j] { identical(a.quad.corners[i], b.quad.corners[j]) }
    }
  }
}
