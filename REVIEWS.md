# Reviews

## 2027-01-08, of 36c141e

### Bugs, worst first
Each was seen from a separate program that imports the package. Options are the defaults unless given.

1. **At 4 pixels per unit, a corner can stay off its pixel, without warning.**
   - Input: `Grid(8, Options { pixels_per_unit: 4 })`, and the cell (127, 12, west).
   - Right: every corner is on a whole pixel. The ticket asks for that, and README.md said that one
     stays off "only at 2 per unit".
   - Got: corner 2 is at (293.2505922317505, 22.373339653015137), half a pixel off. So is corner 2 of
     (-121, 82, west), with seed 7 and 3 rounds. Seeds 0 to 59 have 11 such corners in 30 million cells.
   - The nearest pixel, (293.25, 22.25), would give (127, 11, north_east) a straight corner. So this is
     also NOTES.md's open question, whose choice "allow only 4 and up" wouldn't settle it.
2. **A long, thin plot with many points takes minutes if it's level, and seconds if it's upright.**
   - Input: seed 7, a river 40,000 units long and 3 wide, and `max_cells` 1,000,000. One bank is
     (i / 4, 0.5 sin(i / 28)) for i from 0 to 160,000, and the other comes back 3 units to the north.
   - Right: about 12 s. README.md says 0.3 ms for each unit of length, "whichever way it slants".
   - Got: 169 s, for 121,140 cells. With x and y swapped, it took 12 s, for 122,261. At half the length
     the times are 41 s and 5 s. At half the length with one point a unit, they're 16 s and 5 s.
3. **A huge, thin window takes three minutes to refuse.**
   - Input: `Grid(7).window(vec2(0.0, 0.0), vec2(1e9, 0.0), 1_000_000)`, which has about a billion cells.
   - Right: `:too_large` within a second. README.md says that a huge area "is refused at once".
   - Got: `:too_large` after 172 s. The window twice as long, from (-1e9, 0), is refused in 0.01 ms.
     With the same limit, the window from (0, 0) to (1e9, 1000) took 12 s to refuse. The plot (0, 0),
     (1e4, 0), (1.01e6, 1e6), (1e6, 1e6), of ten billion cells, took 10 s.

### Known gaps, for the owner to decide
- At 2 pixels per unit, about one corner in 70 stays off its pixel, and up to one in 43 with 0 rounds.
  Someone who rounds those to draw them gets the ticket's wrong clicks back.
- `pixels_per_unit: PixelsPerUnit.of(n)` turns pixels off, silently, for a number that isn't allowed.
  Passing the number itself panics, as it should.
- An id saved with another seed is usually taken. Seed 8 has 150 of the 200 ids in seed 7's patch (0, 0).
- Allowed options can stall a program. One lookup with 200 rounds takes minutes. `patch` with the
  largest radius isn't refused, and can never fit in memory. I stopped it after 8 s.
- In the demo, the wall or a tower clips a roof about twice in each picture.

### Tried, and found right
- 24,000 lookups, windows, discs, plots and sets of borders, against an exact model in Python. Most of
  their points were on corners, sides or centers, and an area was allowed just as many cells as it has.
  They covered pixels off, 2, 4, 16 and 1,024, the extreme seeds and radii, small caches and far places.
- Areas of cells, and `unbend` after `bend`, at 2, 4 and 8 pixels per unit, with up to 12 rounds, and up
  to 50 at 4. There were no slivers, and no corner was off its pixel at 8, in 3.9 million cells.
- Points and radii at the rim and far beyond it, empty plots, the limit on a plot's length, and the
  least and greatest `max_cells`.
- The demo with 4,000 seeds, and the two extreme ones. No wall or tower touches a pond. Six towers
  graze a path, by about the 0.001 of a unit that the SVG rounds to.

## 2027-01-08, of bcdc0b6
A second look at the same code, where the review above didn't look. Its bugs and gaps still stand.

### Bugs
This was seen from a separate program that imports the package.

1. **`pieces` takes minutes on a wide map, and seconds on the same map upright.**
   - Input: `Grid(7, Options { rounds: 20 })`, and the window from (0, 0) to (3000, 100), which has
     305,980 cells. Scatter woods over a fifth of them, by going through them in order with
     `rng = random.new(1)` and keeping each if `rng.below(100) < 20`. Give those 61,292 ids to `pieces`.
   - Right: about 15 s. Making every cell of the map from nothing takes that long, and so does `pieces`
     for the window from (0, 0) to (100, 3000), with 61,283 ids.
   - Got: 148 s, in the one call. With a `cache_limit` of 100 million it takes 0.6 s, but nothing in
     README.md says that `pieces` may cost more than its cells did.
   - The default options show it on larger maps. At 10,000 by 60 it takes 52 s, and 9 s upright. At
     10,000 by 200 it takes 169 s, and 25 s upright.

### Known gaps, for the owner to decide
- `unbend` can put a point of a cell just outside the unit square, by up to 5e-16. With seed 7 and 16
  pixels per unit, that's about one pixel's middle in 1,700. For (20.21875, 0.03125), in the cell that
  `cell_at` gives, x is -4.9e-18. Someone who floors that to pick a pixel of the artwork gets -1, and
  README.md doesn't say to clamp.
- With many rounds, the default `cache_limit` makes a map slow to get to know, even one that it can then
  keep. At 50 rounds, 10,000 random lookups in a square of 290 units took 269 s, and 12 s with a limit of
  100 million. README.md's advice helps: about as many cells took 28 s as patches, and 17 s as a window.

### Tried, and found right
- README.md's example, in a new project after `stet add`.
- Saving a seed, options and every kind of id as JSON and bytes, with ids as Map keys and in a Set.
  Damaged JSON for a side, and saved options that are out of range, are refused. So are made-up ids as
  large as an Int, by `cell`, `patch` and `pieces`.
- Windows, discs, plots and outer loops give the same checksums of their points from `stet build`,
  `stet run` and `stet run --js`, in tasks, with up to 20 rounds, with and without pixels, and far away.
- 90,000 cells for each of 1, 2, 6, 30 and 100 rounds and patch radii 1, 2, 4 and 1,000, at 8 pixels per
  unit. Every area was between 0.5 and 1.9, and no corner was off its pixel.
- 480 plots up to 240 units across, against an exact model, with 0 or 1 rounds so that they're sized up
  first. They included ones that cross or retrace themselves. Each of over 1,000 cells was given with
  just enough `max_cells`, and refused with one fewer.
- 44,000 pieces with 200,000 holes, from shuffled and repeated ids. Their order, their loops' directions
  and the areas inside them were right, and no loop passed a corner twice.
- The cache keeps 3,900 scattered places or a map of 84,000 cells familiar, and a view that scrolls for
  20,000 frames never stalls for more than 41 ms.
- The demo refuses an argument that isn't a whole number, or doesn't fit in one.
