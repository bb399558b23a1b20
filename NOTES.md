# Notes

## Rules that must always hold
1. Every cell has exactly four sides and is strictly convex. A nudge that would make one concave, or put two of its sides in line, is refused, and the corner stays put for that round.
2. Adjacent patches agree exactly on their shared corners, whichever was made first.
3. Stepping across a side and back returns to the same cell.
4. Every point is in exactly one cell, and a lookup gives that cell: the one whose corners, as the grid gives them, surround the point.
5. Every cell is in exactly one patch.
6. An id that I saved names the same cell, in the same place, whenever I use the same seed and options.
7. A row leaves each cell by the side opposite the one it came in by.
8. Artwork fills its cell, so a point that a lookup puts in the cell unbends into the unit square. It meets the artwork next door without a gap.
9. The cell under any point of a window is among the window's cells.
10. When I cut a plot in two, between two of its points, each of its cells goes to exactly one part.
11. Every side between a chosen cell and an unchosen one is in exactly one loop, once. No other side is, and every loop closes.
12. Pixels per unit change no id, neighbor or row, and no cell's patch.
13. In the demo, no wall or tower overlaps a roof, and the wall never runs through a pond, or between a house and the road that it faces. A house that the wall would touch faces another road if it can, and is otherwise left out.

## Other rules
- Triangles are paired only within a patch, and until no two single ones touch there.
- Corners take their nudge onto a pixel in the same turns as in a round. So where a cell would be spoiled, it's the corner whose turn would spoil it that stays off its pixel.
- A row may cross itself, and then lists that cell twice.
- An id doesn't know its grid. One from another seed or patch radius is refused only if this grid happens not to have it. A patch id's `neighbors()` may be out of range, and are refused only if one wouldn't fit in an Int.
- A patch has no size limit, even if it won't fit in memory.
- A patch or a list of neighbors that reaches out of range is refused whole. A point that isn't finite is out of range.
- For a point that's outside its shape by at most 2⁻²⁰ of a unit, `unbend` gives the nearest point of the edge. That goes for any `Quad`, whatever its size.
- A window gets a cell for any point of it, even one that lies between two rounded points.
- An area reaches out of range if it would list a cell that's out of range, or if a lookup would refuse one of its outermost points, even if the area is empty. Those are a window's corners, a plot's points, and a disc's middle and the places where it comes nearest to each side of the range.
- An outline's length and a radius's sign are read after rounding, so a radius that rounds to 0 isn't negative.
- Cells in an area or a piece are in a patch's order: by r, then q, then direction. Pieces go by their first cells. A loop starts at its first side in that order, and holes go by those sides. Of several bad ids that are given for borders, the first in that order is the one refused.
