# Notes

## Open questions
- How endless is "endless"? Positions are 64-bit floats, which can't stay exact forever. The grid
  reaches about two billion cells from the origin in every direction, and refuses anything beyond.
- How many rounds of nudging may a user ask for? The spec gives no limit, but the cost grows with
  their cube. At most 200 are allowed, which already takes two minutes and 3.6 GB for one lookup.
- Should `patch` refuse a patch that's too large to list? Today it tries, at about 630 bytes a cell.
  A radius of 600 takes 50 s and 2.9 GB, and one of 2,000 would need over 30 GB. A limit would
  give a `Problem` in place of running out of memory, but the right one depends on the machine.
- Should an id know its grid? Today it doesn't, and about three ids in four from another seed are
  accepted, as other cells. A mark of the seed and radius would catch that, but would change saved ids.

## Rules that must always hold
1. Every cell has exactly four sides and is convex. A nudge that would spoil that is refused.
2. Adjacent patches agree exactly on their shared corners, whichever was made first.
3. Stepping across a side and back returns to the same cell.
4. Every point is in exactly one cell, and every cell is in exactly one patch.
5. An id that I saved names the same cell, in the same place, whenever I use the same seed and options.
6. A row leaves each cell by the side opposite the one it came in by.
7. Artwork fills its cell, and meets the artwork next door without a gap.

## Other rules
- Triangles are paired only within a patch, and until no two single ones touch there.
- A point on a side or a corner belongs to the cell just east of it, or on a level side, just north.
- A nudge that would put two sides of a cell in line is refused too. The corner stays put for that round.
- A row may cross itself, and then lists that cell twice.
- An id from another seed or patch radius is refused only if this grid happens not to have it.
- A patch, a row or a list of neighbors that reaches out of range is refused whole. So is a point that isn't finite.
- A row may end on the last cell in range, though the next step would leave it.
- A patch id doesn't know its grid, so its `neighbors()` may be out of range. They're refused only if one wouldn't fit in an Int.
- For a point outside its shape, `unbend` gives a point outside the unit square, or none.
