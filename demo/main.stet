// Prints an SVG of a walled town. The picture is a window, the town is a disc and the roads are
// rows of the grid. Each tile is square artwork that's bent to fit its cell. Its one optional
// argument is the seed.
import markup
import quadgrid { Cell, CellId, Grid, Options, PatchId, Piece, Point, Quad, Side }
import random { Rng }
import vectors { vec2 }

// A rectangle of artwork, in the unit square. Side 0 of a tile is at y = 0.
data Block { color: Str, x: (F64, F64), y: (F64, F64) }

// A block that has been bent to fit a cell.
data Shape { color: Text, quad: Quad }

const road = [Block { color: "#efe0b9", x: (0.22, 0.78), y: (0.0, 1.0) }]

// This runs from a house to the road that it faces.
const path = Block { color: "#efe0b9", x: (0.42, 0.58), y: (-0.25, 0.3) }

const roof = [
  Block { color: "#cf6a4c", x: (0.14, 0.86), y: (0.2, 0.5) },
  Block { color: "#a34a35", x: (0.14, 0.86), y: (0.5, 0.8) },
]

const field = [
  Block { color: "#dcc065", x: (0.06, 0.94), y: (0.06, 0.94) },
  Block { color: "#bf9f45", x: (0.2, 0.3), y: (0.14, 0.86) },
  Block { color: "#bf9f45", x: (0.45, 0.55), y: (0.14, 0.86) },
  Block { color: "#bf9f45", x: (0.7, 0.8), y: (0.14, 0.86) },
]

const pond = [Block { color: "#6fb1cf", x: (0.0, 0.75), y: (0.0, 0.75) }]

// These stand on a side of the town's border. A gate is two towers, with the road between them.
const wall = [Block { color: "#77726b", x: (-0.08, 1.08), y: (-0.11, 0.11) }]

const gate = [
  Block { color: "#4d4944", x: (-0.14, 0.22), y: (-0.26, 0.26) },
  Block { color: "#4d4944", x: (0.78, 1.14), y: (-0.26, 0.26) },
]

// How far the picture and the town reach from the origin.
const picture_reach = 19.0
const town_radius = 10.0

// Every lot within `crowded_radius` has a house, and they thin out to none over `thinning_width`.
const crowded_radius = 4.0
const thinning_width = 12.0

// A road goes up to `road_reach` cells each way from where it starts.
const road_count = 4
const road_reach = 80

// Neither the picture nor the town has this many cells.
const max_cells = 2000

// The picture gives coordinates to this many decimal places.
const decimals = 3

const greens = ["#a9c97f", "#9cc074", "#b4d08a"]

// Patches that touch get different greens.
fn green_of(patch: PatchId) -> Str { greens[(patch.q - patch.r).floor_mod(3)] }

fn coordinates(points: [Point]) -> Text {
  points.map(point => "{point.x.to_fixed(decimals)},{(-point.y).to_fixed(decimals)}").join(" ")
}

// A shape with its corners rounded as `coordinates` rounds them.
fn as_drawn(quad: Quad) -> Quad {
  scale = F64(10.0).powi(decimals)
  var drawn = quad
  for edit corner in drawn.corners { corner = (corner * scale).map(F64.round) / scale }
  drawn
}

// Lines that are parallel to the artwork's sides stay straight, so a block's corners are enough.
fn bent(block: Block, quad: Quad) -> Quad {
  Block { x, y, .. } = block
  (a, b) = (quad.bend(vec2(x.0, y.0)), quad.bend(vec2(x.1, y.0)))
  (c, d) = (quad.bend(vec2(x.1, y.1)), quad.bend(vec2(x.0, y.1)))
  Quad { corners: [a, b, c, d] }
}

fn draw(edit shapes: List<Shape>, artwork: [Block], quad: Quad) {
  for block in artwork {
    shapes.push(Shape { color: block.color, quad: bent(block, quad) })
  }
}

fn polygon(shape: Shape) -> Html {
  "<polygon fill='{shape.color}' points='{coordinates(shape.quad.corners)}'/>\n"
}

// Two convex shapes are apart if one of them is all beyond a side of the other.
fn is_clear_of(walls: [Shape], quad: Quad) -> Bool {
  walls.all(shape => is_beyond_a_side(shape.quad, quad) or is_beyond_a_side(quad, shape.quad))
}

fn is_beyond_a_side(quad: Quad, other: Quad) -> Bool {
  [0, 1, 2, 3].any(side => {
    [from, to, _, _] = other.turned(side).corners
    quad.corners.all(corner => (to - from).cross(corner - from) < 0.0)
  })
}

// A roof is compared as it's drawn, since rounding can put one that's barely clear under the wall.
fn is_roof_clear(walls: [Shape], lot: Quad) -> Bool {
  drawn = walls.map(shape => Shape { ..shape, quad: as_drawn(shape.quad) })
  roof.all(block => is_clear_of(drawn, as_drawn(bent(block, lot))))
}

// A path only has to stay open, and one that the wall grazes after rounding still is. So it's
// compared as it lies.
fn is_path_clear(walls: [Shape], lot: Quad) -> Bool { is_clear_of(walls, bent(path, lot)) }

// Both ends of each piece of road, along a few rows that cross the given cells.
fn lay_roads(grid: Grid, cells: [Cell], edit rng: Rng) -> Set<Side> {
  var ends = Set<Side>()
  for cell in rng.sample(cells, road_count) {
    start = cell.id.side(rng.below(4))
    for exit in grid.row(start, road_reach).exits + grid.row(start.opposite(), road_reach).exits {
      ends.extend([exit, exit.opposite()])
    }
  }

  ends
}

// A disc may have a stray cell that touches it only by a corner, and that stays outside the wall.
fn find_town(edit grid: Grid) -> Piece {
  cells = grid.disc(vec2(0.0, 0.0), town_radius, max_cells).map(cell => cell.id)
  grid.pieces(cells).max_by(piece => piece.cells.size) else panic("the disc has cells")
}

// The roads come first, and then the wall, with its gates. All else has to fit around those.
type Village { grid: Grid, rng: Rng, roads: Set<Side>, walls: List<Shape> = [] }

// A village that has its roads, and no wall yet.
fn Village.new(seed: Int) -> Village {
  var grid = Grid(seed, Options { patch_radius: 3 }), rng = random.new(seed)
  middle_cells = grid.patch(PatchId { q: 0, r: 0 })
  roads = lay_roads(grid, middle_cells, edit rng)
  Village { grid, rng, roads }
}

fn Village.build_wall(edit self) {
  var walls = List<Shape>(), gates = List<Shape>()
  for side in find_town(edit @grid).outer.sides {
    quad = @grid.cell(side.cell).quad.turned(side.index)
    if @roads.has(side) { draw(edit gates, gate, quad) } else { draw(edit walls, wall, quad) }
  }

  @walls = walls + gates
}

fn Village.has_road(self, cell: CellId) -> Bool {
  @roads.has(cell.side(0)) or @roads.has(cell.side(1))
}

// The sides of a cell that have a road beyond them.
fn Village.fronts_of(self, cell: CellId) -> List<Int> {
  neighbors = @grid.neighbors(cell)
  [0, 1, 2, 3].filter(index => @has_road(neighbors[index]))
}

// What a cell is for. The cells around a corner, away from the roads, share a pond or have fields.
type LandUse = road | house | pond | field | grass

const cells_in_a_pond = 6
const cells_in_a_farm = 4

fn Village.use_of(self, cell: Cell) -> LandUse {
  if @has_road(cell.id) { return :road }
  if not @fronts_of(cell.id).is_empty() { return :house }
  ring = @grid.cells_around(cell.corners[0])
  if ring.any(other => not @fronts_of(other).is_empty()) { return :grass }
  if ring.size == cells_in_a_pond { return :pond }
  if ring.size == cells_in_a_farm { :field } else { :grass }
}

fn Village.draw_roads(self, edit shapes: List<Shape>, cell: Cell) {
  for index in 0..2 {
    if @roads.has(cell.id.side(index)) { draw(edit shapes, road, cell.quad.turned(index)) }
  }
}

// A house faces the first road that it can without touching the wall, or else is left out.
fn Village.draw_house(edit self, edit shapes: List<Shape>, cell: Cell) {
  if @rng.float() * thinning_width + crowded_radius <= cell.quad.center().length() { return }
  lots = @fronts_of(cell.id).map(index => cell.quad.turned(index))
  lot = lots.first_where(quad => is_path_clear(@walls, quad) and is_roof_clear(@walls, quad))
    else return
  draw(edit shapes, [path], lot)
  draw(edit shapes, roof, lot)
}

// A pond takes up the whole ring, so it's left out if the wall touches any part of it.
fn Village.draw_pond(edit self, edit shapes: List<Shape>, cell: Cell) {
  for other in @grid.cells_around(cell.corners[0]) {
    water = bent(pond[0], @grid.cell(other).quad)
    if not is_clear_of(@walls, water) { return }
  }

  draw(edit shapes, pond, cell.quad)
}

// The picture's layers, from the bottom up.
data Layers { ground: List<Shape>, tiles: List<Shape>, walls: List<Shape> }

fn Village.layers(edit self) -> Layers {
  corner = vec2(picture_reach, picture_reach)
  var ground = List<Shape>(), tiles = List<Shape>()
  for cell in @grid.window(-corner, corner, max_cells) {
    ground.push(Shape { color: green_of(@grid.patch_of(cell.id)), quad: cell.quad })
    match @use_of(cell) {
      :road => @draw_roads(edit tiles, cell)
      :house => @draw_house(edit tiles, cell)
      :pond => @draw_pond(edit tiles, cell)
      :field => draw(edit tiles, field, cell.quad)
      :grass => {}
    }
  }

  Layers { ground, tiles, walls: @walls }
}

fn picture_of(seed: Int) -> Html {
  var village = Village(seed)
  village.build_wall()
  Layers { ground, tiles, walls } = village.layers()
  view = "{-picture_reach} {-picture_reach} {2.0 * picture_reach} {2.0 * picture_reach}"
  """
    <svg xmlns="http://www.w3.org/2000/svg" width="950" height="950" viewBox="{view}">
    <g stroke="#6f9654" stroke-width="0.04">{ground.map(polygon)}</g>
    {(tiles + walls).map(polygon)}</svg>
    """
}

fn main() -> u8 {
  seed = match Env.args() {
    [] => some(7)
    [argument] => argument.to_int()
    else => none
  }

  some(number) = seed else {
    Log.line("the only argument is the seed, which is a whole number")
    return 2
  }

  Console.print(picture_of(number).text())
  0
}
