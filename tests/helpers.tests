// What the tests share: one way to draw a grid and a place in it, and a few plain measures.
import quadgrid { Cell, CellId, CornerId, Grid, Options, PatchId, PixelsPerUnit, Point }
import vectors { vec2 }

// A cell beside the origin in the grid with seed 7, for tests that give exact answers.
pub const known_cell = CellId { q: 0, r: 0, direction: :east }
pub const origin_patch = PatchId { q: 0, r: 0 }

// The grid rounds each point to a whole number of these.
pub const tick = 1.0 / 1_048_576.0

// These go past the defaults.
type SmallRadius = Int where 1 <= it <= 12
type FewRounds = Int where 0 <= it <= 8

// Coarse pixels give the most ties, and the coarsest refuse some nudges.
pub table Pixels | per_unit: PixelsPerUnit {
  coarsest       | 2
  coarse         | 4
  usual          | 16
  finest         | 1024
}

// A grid, and a place up to 1.4 billion units along each axis, which is in range.
pub data Scene {
  seed: Int,
  patch_radius: SmallRadius,
  rounds: FewRounds,
  pixels: Pixels? = none,
  x: i32,
  y: i32,
}

// A whole patch costs the square of its radius, and new ground costs the cube of the rounds. So a
// test that makes a lot of either draws one of these.
pub type SmallScene = Scene where it.patch_radius <= 5
pub type QuickScene = Scene where it.patch_radius <= 6 and it.rounds <= 3

pub fn Scene.grid(self) -> Grid {
  Grid(@seed, Options {
    patch_radius: @patch_radius,
    rounds: @rounds,
    pixels_per_unit: @pixels?.per_unit,
  })
}

pub fn Scene.grid_with(self, pixels: Pixels?) -> Grid { Scene { ..self, pixels }.grid() }

pub fn Scene.middle(self) -> Point { vec2(F64(@x), F64(@y)) * 0.65 }

// The patch at a scene's middle. Finding it takes another grid, so that the test's own stays new.
pub fn Scene.patch(self) -> PatchId {
  var grid = Scene { ..self, rounds: 0, pixels: none }.grid()
  grid.patch_of(grid.cell_at(@middle()).id)
}

// The cells in range whose vertices are within some steps of a cell's, in a patch's order.
pub fn block_around(edit grid: Grid, middle: CellId, steps: Int) -> List<Cell> {
  var cells = List<Cell>()
  for r in middle.r - steps..=middle.r + steps {
    for q in middle.q - steps..=middle.q + steps {
      for direction in quadgrid.Direction.all {
        id = CellId { q, r, direction }
        if grid.has(id) { cells.push(grid.cell(id)) }
      }
    }
  }

  cells
}

// Every cell within eight units of a scene's middle, and some more.
pub fn Scene.cells(self, edit grid: Grid) -> List<Cell> {
  middle = grid.cell_at(@middle()).id
  block_around(edit grid, middle, 6)
}

// Picks a point within about five units of a scene's middle. It's often on a corner or a center, or
// level with one, or one tick from that.
pub data Pick { x: i8, y: i8, snap_x: Snap, snap_y: Snap }
pub type Snap = free | corner | center | past_corner | short_of_center

pub fn Scene.point(self, edit grid: Grid, pick: Pick) -> Point {
  point = @middle() + vec2(F64(pick.x), F64(pick.y)) / 48.0
  quad = grid.cell_at(point).quad
  corner = quad.corners[Int(pick.x).floor_mod(4)]
  choices = [point, corner, quad.center(), corner + tick, quad.center() - tick]
  vec2(choices[Int(pick.snap_x)].x, choices[Int(pick.snap_y)].y)
}

pub fn ticks(distance: F64) -> i128 {
  i128((distance / tick).round().to_int() else panic("it's in range"))
}

pub fn nearest_tick(point: Point) -> Point { (point / tick).map(F64.round) * tick }

pub fn ids_of(cells: [Cell]) -> List<CellId> { cells.map(cell => cell.id) }

// The corners where one of a cell's sides starts and ends.
pub fn ends(cell: Cell, index: Int) -> (CornerId, CornerId) {
  (cell.corners[index], cell.corners[(index + 1) % 4])
}

// The inside angle at each corner, in degrees. It's negative where a cell is concave.
pub fn angles(cell: Cell) -> List<F64> {
  List.filled_by(4, at => {
    [corner, next, _, previous] = cell.quad.turned(at).corners
    (next - corner).cross(previous - corner)
      .atan2((next - corner).dot(previous - corner))
      .to_degrees()
  })
}
