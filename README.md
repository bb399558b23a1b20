# quadgrid
An endless, gently irregular grid of four-sided cells, for villages and game boards that want square tiles without the stiffness of graph paper. From a seed, it fills hexagonal patches with triangles, merges random pairs, splits every shape into cells, and nudges the corners toward squareness. The nudging runs across the patches' borders, so they leave no straight seams.

## Start
Add it to a Stet project with `stet add PATH/TO/THIS/FOLDER grids/quadgrid`.

```stet
import grids/quadgrid { Grid }
import vectors { vec2 }

fn main() {
  var grid = Grid(7)  // 7 is the seed.

  cell = grid.cell_at(vec2(1234.5, -678.9))
  patch = grid.patch(grid.patch_of(cell.id))
  Console.print("{cell.id} is one of {patch.size} cells in its patch")
  Console.print("its neighbors are {grid.neighbors(cell.id)}")

  // Lay a road along a row. Turning each tile puts the bottom of its artwork on the row's exit.
  for exit in grid.row(cell.id.side(0), 5).exits {
    tile = grid.cell(exit.cell).quad.turned(exit.index)
    Console.print("road from {tile.bend(vec2(0.5, 1.0))} to {tile.bend(vec2(0.5, 0.0))}")
  }

  // Cut out a board of at most 500 cells, and walk round it.
  board = grid.disc(vec2(0.0, 0.0), 6.0, 500)
  for piece in grid.pieces(board.map(each => each.id)) {
    Console.print("{piece.cells.size} cells, with a wall through {piece.outer.points}")
  }
}
```

demo/main.stet draws a walled town and its fields:

    stet build demo/main.stet -o tmp/village
    tmp/village 7 > tmp/village.svg

## Calls
A cell is about one unit across, so scale points to suit your world. A `Cell` has an `id`, the ids of its four `corners`, and a `quad` with their positions. They go counterclockwise if y points up, and `id.side(i)` runs from corner i to the next.

| Call | What it gives |
|-|-|
| `grid.patch(patch_id)` | The cells of a patch. Start at `PatchId { q: 0, r: 0 }`, and grow by its `neighbors()`. |
| `grid.cell(id)`, `grid.cell_at(point)` | One cell, by its id or by a point in it |
| `grid.window(corner, opposite, max_cells)` | The cells that have any point of an upright rectangle, edges included. It may be a line or a point. |
| `grid.disc(middle, radius, max_cells)` | The cells whose centers are no farther than the radius. A negative one gets none. |
| `grid.plot(points, max_cells)` | The cells whose centers are inside a closed outline, which may be concave or cross itself. Inside is where a ray crosses it an odd number of times. Fewer than three points get none. |
| `grid.has(id)`, `grid.patch_of(id)` | Whether the grid has a cell, and which patch does |
| `grid.neighbors(id)` | The cells beyond its four sides |
| `grid.across(side)` | The same side, as the cell beyond has it |
| `grid.cells_around(corner_id)` | The three to six cells that meet at a corner |
| `grid.row(side, max_cells)` | The row that leaves by a side: its `exits`, its `cells()`, and whether it `is_loop`. `side.opposite()` goes the other way. Most rows run on and on, so `max_cells` has to fit in memory. |
| `grid.pieces(ids)` | The pieces that some cells make, each with its `cells`, its `outer` loop and its `holes`. A loop has `sides`, and the `points` where they start. |
| `quad.bend(art)`, `quad.unbend(point)` | Where a point of artwork in the unit square lands, and the reverse. Slanted lines curve, so bend several points along one. |
| `quad.turned(n)`, `quad.center()`, `quad.area()` | The shape with its artwork standing on side n, its middle and its size |

A point that `cell_at` puts in a cell unbends into that cell's unit square, ends included, however the tile is turned. **Exactly 1 can come back,** so for artwork that's 16 pixels wide, cap `floor(16 × x)` at 15. A point that's over 0.00001 units outside the shape gives a point outside the unit square, or none.

A grid's calls fail with a `Problem` for an id that the grid doesn't have, or a place outside its range, which is about two billion units each way.

Windows, discs and plots are *areas*. Their points and radii, and cells' centers, are first rounded to about a millionth of a unit, and after that the answers are exact. A point on a cell's side, or a center on a plot's outline, counts as a hair to the east, or on a level line, to the north. An area is refused whole: as `:out_of_range` if it reaches out of range or has a number that isn't finite, and otherwise as `:too_large` if it has more than `max_cells`. An area that's too large, and clips the range's ragged rim only well away from its corners, may be refused as `:too_large`.

**A window or a plot is also too large if its outline is longer than 4,000 + 8 × `max_cells` units.** A line's outline is twice its length.

These are sure to be refused at once:
- a window or a plot whose outline is too long
- a disc whose radius is over 150 × (`rounds` + 2) + √`max_cells` units.

At the very rim of the range, up to 2,000 cells are tried first, to see whether it's out of range. Any other area may be searched until one cell too many is found, so refusing it can cost as much as giving `max_cells` cells. With a million allowed and the default options, that's about 15 s for a solid area, and up to four minutes and 1.7 GB for a window that's a line. A hair-thin plot of the greatest length could take five times that. So keep `max_cells` near what you need.

Cells join into a piece across sides, and never by a corner alone. A loop's sides are those of the piece's own cells, with the piece on the left, so outer loops go counterclockwise, and holes clockwise. No loop passes a corner twice: where a ring closes only at a corner, its hole touches the outer loop there. An island in a hole is its own piece. No order in an answer depends on the order of your ids, or on earlier calls.

Ids work as Map keys, and can be saved as JSON or bytes. Save the seed and options with them, and not the grid. Pass options as in `Grid(7, Options { patch_radius: 3 })`.

| Option | Default | Meaning |
|-|-|-|
| `patch_radius` | 4 | Triangles along a patch's side, from 1 to 2²⁹. A patch has about 13 × radius² cells. Another radius is another grid. |
| `rounds` | 6 | How often each corner is nudged, from 0 to 200. It changes no id. |
| `cache_limit` | 100,000 | How many finished corners the grid is sure to remember. Past that, it may forget them all. The default takes up to about 90 MB, and more with more rounds. It changes no answer. |
| `pixels_per_unit` | off | Puts corners on whole pixels. It's `none`, or a power of two from 2 to 1,024. It changes no id. |

An option that's outside its range is a mistake, and panics. Check a number from outside with `Rounds.of(n)`, `PatchRadius.of(n)` or `PixelsPerUnit.of(n)`. Each gives none for a number that isn't allowed, so test for that: as `pixels_per_unit`, none would turn pixels off.

For pixel art, use `Grid(7, Options { pixels_per_unit: 16 })`, and don't round corners yourself. After its rounds, even if there are none, each corner gets one last nudge, to the nearest point that's whole pixels from the origin. Exactly halfway goes east, or north. Every call then goes by those corners, so a click picks the cell that's drawn there. Positions are still in units, and your points and cells' centers aren't rounded to pixels. It costs about as much as one more round.

**At 2 pixels per unit, about one corner in 70 stays off its pixel.** Every cell has to stay convex, so that last nudge is refused, like any other, where it would leave a cell with a straight or a concave corner. At 4, that happens to about one corner in three million. It hasn't been seen at 8 or more.

A cell takes roughly 10 µs to make, and a lookup on familiar ground 3 µs. The first lookup in a new place takes about 3 ms, which grows with the cube of `rounds`, to over a second at 50, and to two minutes and 3.6 GB at 200.

A solid area costs about as much for each cell as a patch does. A thin one costs about 0.3 ms for each unit of its length on new ground, whichever way it slants. `pieces` costs at most about what making its cells on new ground does, whichever way they lie, and needs no higher `cache_limit` for a large map.

A solid map has about one corner for each cell, and a lookup far from any other finishes about 25. So the default `cache_limit` keeps a map of about 90,000 cells familiar, or about 4,000 scattered places. If you jump around more than that, raise it. To get to know a map quickly, ask for its patches first.

**With many rounds, scattered lookups need a higher `cache_limit`,** even on a map of that size, since each leaves many partly nudged corners. At 50 rounds, 10,000 lookups in a square of 290 units take 261 s by default, and 10 s with a limit of 100 million.

## What's proved
These hold for every seed and all options.

The rules about cells, points, pixels, areas and borders assume that the call ends, and that neither it nor a nudge nearby panics. That part is only tested.

**Ids.** These calls are proved to end, and not to panic, short of running out of memory or stack.
- A step across a side reaches another cell, which has the same two corners there, and the step back returns to the same side of the same cell. From a cell of the grid, only a step at the very rim of the range can be refused. `neighbors` gives the cells of those four steps.
- A row leaves each cell opposite the side it came in by, and never repeats an exit. It's a loop exactly when its last exit leads back to its start, and otherwise has as many cells as you asked for. It's refused only if the grid doesn't have its first cell, or a cell that it would list is out of range.
- `cells_around` lists each cell that has the corner once, counterclockwise, and no others. It refuses only a corner that no cell has, or one at the rim of the range or beyond.
- `patch_of` gives every cell one patch, whose hexagon has the triangle that the cell is named for.

**Cells and points.**
- `cell`, `patch` and `cell_at` give only the grid's own cells, each with the four corners that go with its id. `cell` refuses just the ids that the grid doesn't have.
- Every cell is strictly convex, after any number of rounds, with or without pixels, and a nudge is refused only to keep it so.
- With the same seed and options, cells put a corner with the same id at the same point, bit for bit, whatever their grids made or forgot before. So neighbors meet, and patches agree. A cell's id gives that very cell in a new grid with the same seed, radius, rounds and pixels per unit.
- A patch that's returned lists each cell for which `patch_of` names it, once, and no others.
- No two cells overlap, and every point within two billion units of the origin is in a cell. A point on a side or a corner counts as a hair to the east, or on a level side, to the north.
- `cell_at` gives the one cell that has the point, and refuses only a point that no cell has. That its search always gets there is only tested.

Convexity and points are proved of the exact positions, which are whole multiples of 2⁻²⁰ of a unit. `cell_at` first rounds its point to one, and that's proved to move it by at most 10⁻⁵ along each axis.

**Pixels.**
- Turning pixels on either moves a corner to its nearest whole pixel, or leaves it where it was. Exactly halfway goes east, or north. It isn't proved that corners do reach their pixels, and at 2 or 4 per unit some don't.
- Pixels don't change which cells the grid has, their corners' ids, their patches, or any step across a side. Neighbors and rows are made of those steps.

**Areas and borders.**
- `window`, `disc` and `plot` give only the grid's own cells, each once, with its true corners, and no more than `max_cells` of them.
- Unless a window is refused, `cell_at` finds a cell under each point of it, and the window lists that cell. The point and the window's corners are compared after rounding.
- A plot counts a point as inside just if a ray from it crosses the outline an odd number of times. When a plot is cut between two of its points, each point that's inside it is inside exactly one part. That `plot` lists just the cells with such centers is only tested.
- `pieces` refuses just the lists with an id that the grid doesn't have, and puts each chosen cell in exactly one piece.
- Every side between a chosen cell and an unchosen one is in exactly one loop, once, and that's a loop of its cell's piece. No other side is in any. Each side of a loop ends where the next starts, the last ends where the first starts, and the loop's points are those corners' positions.

**Artwork.** For a shape within four billion units along each axis, each edge of the artwork lands along its side, to within 10⁻⁵ along each axis. Two shapes that are turned to stand on a side that they share meet there, to within twice that.

## What's only tested
- `cell`, `patch`, `cell_at`, the areas and `pieces` end, and don't panic. Arithmetic and indexes that aren't proved safe are checked at run time, and so is that a search stays near the range. A patch has to fit in memory, which one with a radius in the thousands doesn't.
- Exact positions turn into floats without loss, and a point is rounded to the nearest one.
- A patch is refused only if part of it is out of range, and a patch id's `neighbors()` are those that touch it.
- An area has exactly the cells that a plain search finds, in a patch's order, and is refused only for the reasons above. The proofs would allow a window with extra cells, a disc or a plot with the wrong ones, or a refusal of any area.
- A piece's cells all join up. Its outer loop goes counterclockwise, its holes go clockwise, and no loop passes a corner twice. The order of the ids and earlier calls change nothing.
- A solid area costs about what a patch does, and a huge square, disc or thin window is refused within a second. test/large_areas.stet times those. Which areas are sure to be refused at once is tested too.
- Borders cost about the same whichever way a map lies, and with a small cache as with a huge one. A thin plot costs about the same whichever way it runs, and with many points as with few. test/directions.stet times those.
- The pairs are those of a plain shuffle, and the positions those of a plain sweep over a large mesh.
- With pixels, corners are where a plain rounding puts them, taken in turns. One stays off its pixel only where rounding all of a cell's corners would spoil that cell.
- A grid remembers what `cache_limit` says, and its memory stays bounded.
- Nudging makes cells squarer, on the borders too, and leaves them about one unit in area. The proofs would allow a sliver, as long as it's convex.
- Artwork fills the inside of its cell, and `unbend` undoes `bend`. A point that a lookup puts in a cell unbends into its unit square, and one that's over 0.00001 units outside doesn't. The farthest cells are within the four billion units that the proofs about artwork cover.
- With pixels off, this version gives the grids that the first one gave, for 26 choices of seed, options and place, and saved ids read back.
- The demo's wall and towers miss its roofs, its ponds, and the paths from its houses to their roads.
- A lookup with 200 rounds finishes. That takes two minutes, so it's in slow/most_rounds.stet, which is run by hand.
