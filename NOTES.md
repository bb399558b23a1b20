# Notes

## Open questions
None.

## Rules that must always hold
1. Every cell has exactly four sides and is convex. A nudge that would spoil that is refused.
2. Adjacent patches agree exactly on their shared corners, whichever was made first.
3. Stepping across a side and back returns to the same cell.
4. Every point is in exactly one cell, and every cell is in exactly one patch.
5. An id that I saved names the same cell, in the same place, whenever I use the same seed and options.
6. A row leaves each cell by the side opposite the one it came in by.
7. Artwork fills its cell, and meets the artwork next door without a gap.
8. The cell under any point of a window is among the window's cells.
9. When I cut a plot in two, between two of its points, each of its cells goes to exactly one part.
10. Every side between a chosen cell and an unchosen one is in exactly one loop, once. No other side is, and every loop closes.
11. Pixels per unit change no id, neighbor or row, and no cell's patch. With them off, every answer is as it was before that option.
12. A lookup gives the cell whose corners, as the grid gives them, surround the point.
13. A point that a lookup puts in a cell unbends into that cell's unit square.
14. In the demo, no wall or tower overlaps a roof.

## Other rules
- Triangles are paired only within a patch, and until no two single ones touch there.
- A point on a side or a corner belongs to the cell just east of it, or on a level side, just north.
- A nudge that would put two sides of a cell in line is refused too. The corner stays put for that round.
- With pixels per unit, each corner gets one last nudge after its rounds, even if there are none, to the nearest whole pixel from the origin. Exactly halfway goes east, or north.
- Corners take that nudge in the same turns as in a round. So where a cell would be spoiled, it's the corner whose turn would spoil it that stays off its pixel.
- The points that I give, and cells' centers, are never rounded to pixels.
- A row may cross itself, and then lists that cell twice.
- An id doesn't know its grid. One from another seed or patch radius is refused only if this grid happens not to have it.
- A patch has no size limit, even if it won't fit in memory.
- A patch, a row or a list of neighbors that reaches out of range is refused whole. So is a point that isn't finite.
- A row may end on the last cell in range, though the next step would leave it.
- A patch id doesn't know its grid, so its `neighbors()` may be out of range. They're refused only if one wouldn't fit in an Int.
- For a point that's outside its shape by at most 2⁻²⁰ of a unit, `unbend` gives the nearest point of the edge. That goes for any `Quad`, whatever its size.
- A window gets a cell for any point of it, even one that lies between two rounded points.
- An area reaches out of range if it would list a cell that's out of range, or if a lookup would refuse one of its outermost points. Those are a window's corners, a plot's points, and where a disc comes nearest to each side of the range.
- An outline's length is measured after its points are rounded.
- A huge area that only grazes the rim may be refused as too large, and not as out of range.
- An empty area is refused too if its points are out of range: a plot's one or two, or the middle of a disc with a negative radius.
- A radius is rounded before its sign is read, so one that rounds to 0 isn't negative.
- Cells in an area or a piece are in a patch's order: by r, then q, then direction. Pieces go by their first cells. A loop starts at its first side in that order, and holes go by those sides.
- Of several bad ids that are given for borders, the first in that order is the one refused.
- In the demo, the wall never runs through a pond, or between a house and the road that it faces. A house that the wall would touch faces another road if it can, and is otherwise left out.
