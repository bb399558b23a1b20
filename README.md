# quadgrid
This package grows an endless, gently irregular grid of four-sided cells. It's for villages and game boards that want square tiles without the stiffness of graph paper. You give it a seed, and it gives you cells, their neighbors, the cell under any point, and a way to bend square artwork to fit each one.

It fills hexagonal patches with triangles, merges random pairs, splits every shape into cells, and nudges the corners toward squareness. The nudging runs across the patches' borders, so they leave no straight seams.

## Make a board
Add the package to a Stet project with `stet add PATH/TO/THIS/FOLDER grids/quadgrid`. Then put this in src/main.stet, and run it with `stet run src/main.stet`.

```stet
import grids/quadgrid { Grid, Point }
import vectors { vec2 }

fn shown(point: Point) -> Text { "({point.x.to_fixed(2)}, {point.y.to_fixed(2)})" }

fn main() {
  var grid = Grid(7)  // 7 is the seed.

  // Cut out a round board, and allow it at most 500 cells.
  board = grid.disc(vec2(0.0, 0.0), 6.0, 500)
  for piece in grid.pieces(board.map(cell => cell.id)) {
    Console.print("The board has {piece.cells.size} cells.")
    Console.print("A wall round it has {piece.outer.sides.size} sides.")
  }

  // Find the cell under a click.
  clicked = grid.cell_at(vec2(2.5, -1.0))
  Console.print("The click is in {clicked.id}.")

  // Lay a road along a row. Turning each tile puts the bottom of its artwork on the row's exit.
  for exit in grid.row(clicked.id.side(0), 3).exits {
    tile = grid.cell(exit.cell).quad.turned(exit.index)
    (from, to) = (tile.bend(vec2(0.5, 1.0)), tile.bend(vec2(0.5, 0.0)))
    Console.print("The road runs from {shown(from)} to {shown(to)}.")
  }
}
```

It prints this:

```text
The board has 112 cells.
A wall round it has 42 sides.
The click is in CellId { q: 2, r: -1, direction: north_west }.
The road runs from (2.42, -1.93) to (2.90, -0.93).
The road runs from (2.90, -0.93) to (3.40, 0.03).
The road runs from (3.40, 0.03) to (4.05, 0.87).
```

For a larger example, demo/main.stet draws a walled town and its fields. Run it from this folder:

    stet build demo/main.stet -o tmp/village
    tmp/village 7 > tmp/village.svg

## Calls
A cell is about one unit across, so scale points to suit your world. A `Cell` has an `id`, the ids of its four `corners`, and a `quad` with their positions. They go counterclockwise if y points up, and `id.side(i)` runs from corner i to the next.

| Call | What it gives |
|-|-|
| `grid.cell(id)`, `grid.cell_at(point)` | One cell, by its id or by a point in it |
| `grid.patch(patch_id)` | The cells of a patch. Start at `PatchId { q: 0, r: 0 }`, and grow by its `neighbors()`. |
| `grid.has(id)`, `grid.patch_of(id)` | Whether the grid has a cell, and which patch does |
| `grid.neighbors(id)` | The cells beyond a cell's four sides |
| `grid.across(side)` | The same side, as the cell beyond has it |
| `grid.cells_around(corner_id)` | The three to six cells that meet at a corner |
| `grid.row(side, max_cells)` | The row that leaves by a side: its `exits`, its `cells()`, and whether it `is_loop`. `side.opposite()` goes the other way. |
| `grid.window(corner, opposite, max_cells)` | The cells that have any point of an upright rectangle, edges included. It may be a line or a point. |
| `grid.disc(middle, radius, max_cells)` | The cells whose centers are no farther than the radius. A negative one gets none. |
| `grid.plot(points, max_cells)` | The cells whose centers are inside a closed outline, which may be concave or cross itself. Inside is where a ray crosses it an odd number of times. Fewer than three points get none. |
| `grid.pieces(ids)` | The pieces that some cells make, each with its `cells`, its `outer` loop and its `holes`. A loop has `sides`, and the `points` where they start. |
| `quad.bend(art)`, `quad.unbend(point)` | Where a point of artwork in the unit square lands, and the reverse. Slanted lines curve, so bend several points along one. |
| `quad.turned(n)`, `quad.center()`, `quad.area()` | The shape with its artwork standing on side n, its middle and its size |

Windows, discs and plots are called *areas*. Their points and radii, and cells' centers, are first rounded to about a millionth of a unit, and after that the answers are exact. A point on a cell's side or corner, or a center on a plot's outline, counts as a hair to the east, or on a level line, to the north.

Cells join into a piece across sides, and never by a corner alone. A loop's sides are those of the piece's own cells, with the piece on the left, so outer loops go counterclockwise, and holes clockwise. No loop passes a corner twice: where a ring closes only at a corner, its hole touches the outer loop there. An island in a hole is its own piece. No order in an answer depends on the order of your ids, or on earlier calls.

A point that `cell_at` puts in a cell unbends into that cell's unit square, however the tile is turned. A point that's over 0.00001 units outside the shape gives a point outside the unit square, or none.

Ids work as Map keys, and can be saved as JSON or bytes. Save the seed and options with them, and not the grid.

## Options
Pass options as in `Grid(7, Options { patch_radius: 3 })`.

| Option | Default | Meaning |
|-|-|-|
| `patch_radius` | 4 | The number of triangles along a patch's side, from 1 to 2²⁹. A patch has about 13 × radius² cells. Another radius is another grid. |
| `rounds` | 6 | How often each corner is nudged, from 0 to 200. It changes no id. |
| `cache_limit` | 100,000 | How many finished corners the grid is sure to remember. Past that, it may forget them all. It changes no answer. |
| `pixels_per_unit` | `none` | A power of two from 2 to 1,024 puts corners on whole pixels, and `none` turns that off. It changes no id. |

An option that's outside its range is a mistake, and panics. Check a number from outside with `Rounds.of(n)`, `PatchRadius.of(n)` or `PixelsPerUnit.of(n)`. Each gives none for a number that isn't allowed, so test for that: as `pixels_per_unit`, none would turn pixels off.

For pixel art, use `Grid(7, Options { pixels_per_unit: 16 })`, and don't round corners yourself. After its rounds, even if there are none, each corner gets one last nudge, to the nearest point that's whole pixels from the origin. Exactly halfway goes east, or north. Every call then goes by those corners, so a click picks the cell that's drawn there. Positions are still in units, and your points and cells' centers aren't rounded to pixels.

## Limits
**The grid's range is about two billion units each way.** A grid's calls fail with a `Problem` for a place outside that, or for an id that the grid doesn't have.

**An area is refused whole.** It's `:out_of_range` if it reaches out of range or has a number that isn't finite. Otherwise it's `:too_large` if it has more than `max_cells`. An area that's too large, and clips the range's ragged rim only well away from its corners, may be refused as `:too_large`.

**A window or a plot is also too large if its outline is longer than 4,000 + 8 × `max_cells` units.** A line's outline is twice its length.

**A patch or a row has to fit in memory.** A patch with a radius in the thousands doesn't. Most rows run on and on, so they have all of their `max_cells`.

**`unbend` can give exactly 1.** So for artwork that's 16 pixels wide, cap `floor(16 × x)` at 15.

**Corners can stay off their pixels.** Every cell has to stay convex, so the last nudge is refused, like any other, where it would leave a cell with a straight or a concave corner. At 2 pixels per unit, that happens to about one corner in 70, and at 4, to about one in three million. It hasn't been seen at 8 or more.

## Costs
These times are rough, and are for the default options. Pixels cost about as much as one more round.

| Job | Cost |
|-|-|
| Making a cell | 10 µs |
| A lookup on familiar ground | 3 µs |
| The first lookup in a new place | 3 ms. That grows with the cube of `rounds`, to over a second at 50, and to two minutes and 3.6 GB at 200. |
| A solid area | About as much for each cell as a patch |
| A thin area on new ground | 0.3 ms for each unit of its length, whichever way it slants |
| `pieces` | At most about as much as making its cells on new ground, whichever way they lie |

**A refusal can cost as much as giving `max_cells` cells,** so keep `max_cells` near what you need. An area may be searched until one cell too many is found. With a million allowed, that's about 15 s for a solid area, and up to four minutes and 1.7 GB for a window that's a line. A hair-thin plot of the greatest length could take five times that.

Two kinds of area are sure to be refused at once. One is a window or a plot whose outline is too long. The other is a disc whose radius is over 150 × (`rounds` + 2) + √`max_cells` units. At the very rim of the range, up to 2,000 cells are tried first, to see whether the area is out of range.

The default `cache_limit` takes up to about 90 MB, and more with more rounds. A solid map has about one corner for each cell, and a lookup far from any other finishes about 25. So the default keeps a map of about 90,000 cells familiar, or about 4,000 scattered places. To get to know a map quickly, ask for its patches first.

**Raise `cache_limit` if you jump around more than that, or make scattered lookups with many rounds.** Each of those lookups leaves many partly nudged corners, even on a map of that size. At 50 rounds, 10,000 lookups in a square of 290 units take 261 s by default, and 10 s with a limit of 100 million. `pieces` needs no higher limit for a large map.

## What's proved
These hold for every seed and all options. The calls under Ids are proved to end, and not to panic, short of running out of memory or stack. The rules about cells, points, pixels, areas and borders assume that the call ends, and that neither it nor a nudge nearby panics.

### Ids
- A step across a side reaches another cell with the same two corners there, and the step back returns to the same side of the same cell. From a cell of the grid, only a step at the very rim of the range can be refused. `neighbors` gives the cells of those four steps.
- A row leaves each cell opposite the side it came in by, and never repeats an exit. It's a loop exactly when its last exit leads back to its start, and otherwise has as many cells as you asked for. It's refused only if the grid doesn't have its first cell, or a cell that it would list is out of range.
- `cells_around` lists just the cells that have the corner, once each, counterclockwise. It refuses only a corner that no cell has, or one at the rim or beyond.
- `patch_of` gives every cell one patch, whose hexagon has the triangle that the cell is named for.

### Cells and points
- `cell`, `patch`, `cell_at` and the areas give only the grid's own cells, each with its true corners. `cell` refuses just the ids that the grid doesn't have.
- Every cell is strictly convex, and a nudge is refused only to keep it so.
- With the same seed and options, a corner is at the same point, bit for bit, whatever a grid made or forgot before. So neighbors meet, patches agree, and a saved id gives the very same cell, even with another `cache_limit`.
- A patch that's returned lists just the cells for which `patch_of` names it, once each.
- No two cells overlap, and every point within two billion units of the origin is in one. `cell_at` gives that cell, and refuses only a point that no cell has.
- Turning pixels on either moves a corner to its nearest whole pixel, or leaves it where it was. It changes no id, no cell's patch and no step across a side. It isn't proved that corners do reach their pixels.

Convexity and points are proved of the exact positions, which are whole multiples of 2⁻²⁰ of a unit. Rounding a point to one moves it by at most 10⁻⁵ along each axis. Ties on a side, or between two pixels, go to the east or north as described above.

### Areas, borders and artwork
- An area lists no cell twice, and no more than `max_cells`.
- Unless a window is refused, it lists the cell that `cell_at` finds under each of its points, all compared after rounding.
- A plot counts a point as inside just if a ray from it crosses the outline an odd number of times. When a plot is cut between two of its points, each point inside it is inside exactly one part.
- `pieces` refuses just the lists with an id that the grid doesn't have, and puts each chosen cell in exactly one piece.
- Every side between a chosen cell and an unchosen one is in exactly one loop, once, and that's a loop of its cell's piece. No other side is in any. Each loop closes, and its points are where its sides start.
- For a shape within four billion units along each axis, each edge of the artwork lands along its side, to within 10⁻⁵ along each axis. Two shapes that are turned to stand on a side that they share meet there, to within twice that.

## What's only tested
- `cell`, `patch`, `cell_at`, the areas and `pieces` end, and don't panic. Arithmetic and indexes that aren't proved safe are checked at run time, and so is that a search stays near the range.
- Exact positions turn into floats without loss, and a point is rounded to the nearest one.
- A patch is refused only if part of it is out of range, and a patch id's `neighbors()` are those that touch it.
- An area has exactly the cells that a plain search finds, in a patch's order, and is refused only for the reasons under Limits. The proofs would allow a window with extra cells, a disc or a plot with the wrong ones, or a refusal of any area.
- A piece's cells all join up, and its loops turn the right way and pass no corner twice. The order of the ids and earlier calls change nothing.
- The grid is the one that a plain shuffle of the pairs, a plain sweep of nudges and a plain rounding to pixels would give. A corner stays off its pixel only where rounding all of a cell's corners would spoil that cell.
- Nudging makes cells squarer, on the patches' borders too, and leaves them about one unit in area. The proofs would allow a sliver, as long as it's convex.
- Artwork fills the inside of its cell, and `unbend` undoes `bend`. It puts points inside or outside the unit square as described under Calls. The farthest cells are within the four billion units that the proofs cover.
- A grid remembers what `cache_limit` says, and its memory stays bounded.
- A solid area costs about what a patch does, and a huge square, disc or thin window is refused within a second. Which areas are sure to be refused at once is tested too.
- Borders and thin plots cost about the same whichever way they lie. A small cache doesn't slow borders much, and many points don't slow a plot much.
- With pixels off, 26 choices of seed, options and place give the grids that the first version gave, and saved ids read back.
- The demo's wall and towers miss its roofs, its ponds, and the paths from its houses to their roads.
- A lookup with 200 rounds finishes. That test is slow/most_rounds.stet, which is run by hand.
