// Prints an SVG of a walled town. The picture is a window, the town is a disc and the roads are
// rows of the grid. Each tile is square artwork that's bent to fit its cell. Its one optional
// argument is the seed.
import markup
import quadgrid { Cell, CellId, Grid, Options, PatchId, Piece, Point, Quad, Side }
import random { Rng }
import vectors { vec2 }

// A rectangle of artwork, in the unit square. Side 0 of a tile is at y = 0.
data Block { color: Str, x: (F64, F64), y: (F64, F64) }

const road = [Block { color: "#efe0b9", x: (0.22, 0.78), y: (0.0, 1.0) }]

const house = [
  Block { color: "#efe0b9", x: (0.42, 0.58), y: (-0.25, 0.3) },
  Block { color: "#cf6a4c", x: (0.14, 0.86), y: (0.2, 0.5) },
  Block { color: "#a34a35", x: (0.14, 0.86), y: (0.5, 0.8) },
]

const field = [
  Block { color: "#dcc065", x: (0.06, 0.94), y: (0.06, 0.94) },
  Block { color: "#bf9f45", x: (0.2, 0.3), y: (0.14, 0.86) },
  Block { color: "#bf9f45", x: (0.45, 0.55), y: (0.14, 0.86) },
  Block { color: "#bf9f45", x: (0.7, 0.8), y: (0.14, 0.86) },
]

const pond = [Block { color: "#6fb1cf", x: (0.0, 0.75), y: (0.0, 0.75) }]

// These stand on a side of the town's border. A gate is two towers, with the road between them.
const wall = [Block { color: "#77726b", x: (-0.08, 1.08), y: (-0.11, 0.11) }]

const gate = [
  Block { color: "#4d4944", x: (-0.14, 0.22), y: (-0.26, 0.26) },
  Block { color: "#4d4944", x: (0.78, 1.14), y: (-0.26, 0.26) },
]

// How far the picture and the town reach from the origin.
const picture_reach = 19.0
const town_radius = 10.0

const greens = ["#a9c97f", "#9cc074", "#b4d08a"]

// Patches that touch get different greens.
fn green_of(patch: PatchId) -> Str { greens[(patch.q - patch.r).floor_mod(3)] }

fn coordinates(points: [Point]) -> Text {
  points.map(point => "{point.x.to_fixed(3)},{(-point.y).to_fixed(3)}").join(" ")
}

// Lines that are parallel to the artwork's sides stay straight, so a block's corners are enough.
fn draw(edit shapes: List<Html>, artwork: [Block], quad: Quad) {
  for Block { color, x, y } in artwork {
    corners = [vec2(x.0, y.0), vec2(x.1, y.0), vec2(x.1, y.1), vec2(x.0, y.1)]
    points = coordinates(corners.map(corner => quad.bend(corner)))
    shapes.push("<polygon fill='{color}' points='{points}'/>\n")
  }
}

// Both ends of each piece of road, along a few rows that cross the given cells.
fn lay_roads(grid: Grid, cells: [Cell], edit rng: Rng) -> Set<Side> {
  var ends = Set<Side>()
  for cell in rng.sample(cells, 4) {
    start = cell.id.side(rng.below(4))
    for exit in grid.row(start, 80).exits + grid.row(start.opposite(), 80).exits {
      ends.extend([exit, exit.opposite()])
    }
  }

  ends
}

fn has_road(roads: Set<Side>, cell: CellId) -> Bool {
  roads.has(cell.side(0)) or roads.has(cell.side(1))
}

// Whether a cell is neither on a road nor beside one.
fn is_remote(grid: Grid, roads: Set<Side>, cell: CellId) -> Bool {
  not grid.neighbors(cell).any(neighbor => has_road(roads, neighbor))
}

fn draw_tile(edit shapes: List<Html>, grid: Grid, roads: Set<Side>, cell: Cell, edit rng: Rng) {
  ring = grid.cells_around(cell.corners[0])
  if has_road(roads, cell.id) {
    for index in 0..2 {
      if roads.has(cell.id.side(index)) { draw(edit shapes, road, cell.quad.turned(index)) }
    }
  } else if grid.neighbors(cell.id).find_where(neighbor => has_road(roads, neighbor))
      is some(front) {
    // Houses face the road, and thin out away from the middle.
    if rng.float() * 12.0 + 4.0 > cell.quad.center().length() {
      draw(edit shapes, house, cell.quad.turned(front))
    }
  } else if ring.all(other => is_remote(grid, roads, other)) {
    if ring.size == 6 { draw(edit shapes, pond, cell.quad) }
    if ring.size == 4 { draw(edit shapes, field, cell.quad) }
  }
}

// A disc may have a stray cell that touches it only by a corner, and that stays outside the wall.
fn find_town(edit grid: Grid) -> Piece {
  cells = grid.disc(vec2(0.0, 0.0), town_radius, 1000).map(cell => cell.id)
  grid.pieces(cells).max_by(piece => piece.cells.size) else panic("the disc has cells")
}

fn draw_wall(edit grid: Grid, town: Piece, roads: Set<Side>) -> List<Html> {
  var walls = List<Html>(), gates = List<Html>()
  for side in town.outer.sides {
    quad = grid.cell(side.cell).quad.turned(side.index)
    if roads.has(side) { draw(edit gates, gate, quad) } else { draw(edit walls, wall, quad) }
  }

  walls + gates
}

fn village(seed: Int) -> Html {
  var grid = Grid(seed, Options { patch_radius: 3 }), rng = random.new(seed)
  middle_cells = grid.patch(PatchId { q: 0, r: 0 })
  roads = lay_roads(grid, middle_cells, edit rng)
  town = find_town(edit grid)
  corner = vec2(picture_reach, picture_reach)
  var ground = List<Html>(), tiles = List<Html>()
  for cell in grid.window(-corner, corner, 2000) {
    green = green_of(grid.patch_of(cell.id))
    ground.push("<polygon fill='{green}' points='{coordinates(cell.quad.corners)}'/>\n")
    draw_tile(edit tiles, grid, roads, cell, edit rng)
  }

  tiles.append(draw_wall(edit grid, town, roads))
  view = "{-corner.x} {-corner.y} {2.0 * corner.x} {2.0 * corner.y}"
  """
    <svg xmlns="http://www.w3.org/2000/svg" width="950" height="950" viewBox="{view}">
    <g stroke="#6f9654" stroke-width="0.04">{ground}</g>
    {tiles}</svg>
    """
}

fn main() -> u8 {
  seed = match Env.args() {
    [] => some(7)
    [argument] => argument.to_int()
    else => none
  }

  some(number) = seed else {
    Log.line("the only argument is the seed, which is a whole number")
    return 2
  }

  Console.print(village(number).text())
  0
}
