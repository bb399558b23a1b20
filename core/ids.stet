// The names of cells, corners and sides. Each is a place in the lattice, and not a position in
// some list, so it's the same whichever patches have been made.
import bytes { Bytes }
import json { Json }
import ./bounds
import ./lattice { Direction, Edge }

// Splitting a triangle or a merged pair gives it one cell at each of its vertices. So the cells
// around a vertex lie between the edges that are left there, and each is named for the edge that
// has it on its left.
pub data CellId { q: Int, r: Int, direction: Direction }

// A corner is a vertex, or the middle of one of the three edges and two triangles that go with that
// vertex. The middle of a merged pair is the middle of the edge that was removed.
pub data CornerId { q: Int, r: Int, site: Site }

pub type Site =
  | vertex
  | east_edge
  | north_east_edge
  | north_west_edge
  | north_east_triangle
  | north_triangle

pub type SideIndex = Int where 0 <= it <= 3

// Side i of a cell runs counterclockwise from the cell's corner i to its next corner.
pub data Side { cell: CellId, index: SideIndex }

pub CellId is Json, Bytes
pub CornerId is Json, Bytes
pub Side is Json, Bytes

pub fn CellId.is_in_range(self) -> Bool { bounds.is_in_range(@q, @r) }

// Whether a search may visit a cell. This is far wider than the range.
pub fn CellId.is_in_reach(self) -> Bool { bounds.is_in_reach(@q, @r) }

pub spec fn CellId.has_headroom(self) -> Bool { bounds.has_headroom(@q, @r) }
pub spec fn CornerId.has_headroom(self) -> Bool { bounds.has_headroom(@q, @r) }

// Sorting by this puts cells in the order that a patch lists them, from south to north.
pub fn order_of(cell: CellId) -> (Int, Int, Int) { (cell.r, cell.q, Int(cell.direction)) }

pub fn CellId.side(self, index: SideIndex) -> Side { Side { cell: self, index } }

// The side of the same cell that doesn't touch this one.
pub fn Side.opposite(self) -> Side { @cell.side((@index + 2) % 4) }

pub fn cell_left_of(edge: Edge) -> CellId {
  CellId { q: edge.q, r: edge.r, direction: edge.direction }
}

pub fn first_edge(cell: CellId) -> Edge { Edge { q: cell.q, r: cell.r, direction: cell.direction } }

// The vertex that an edge leaves.
pub fn vertex_of(edge: Edge) -> CornerId { CornerId { q: edge.q, r: edge.r, site: :vertex } }

pub fn middle_of(edge: Edge) -> CornerId {
  Edge { q, r, direction } = edge
  match direction {
    :east => CornerId { q, r, site: :east_edge }
    :north_east => CornerId { q, r, site: :north_east_edge }
    :north_west => CornerId { q, r, site: :north_west_edge }
    :west => CornerId { q: q - 1, r, site: :east_edge }
    :south_west => CornerId { q, r: r - 1, site: :north_east_edge }
    :south_east => CornerId { q: q + 1, r: r - 1, site: :north_west_edge }
  }
}

// The center of the triangle on an edge's left.
pub fn center_left_of(edge: Edge) -> CornerId {
  Edge { q, r, direction } = edge
  match direction {
    :east => CornerId { q, r, site: :north_east_triangle }
    :north_east => CornerId { q, r, site: :north_triangle }
    :north_west => CornerId { q: q - 1, r, site: :north_east_triangle }
    :west => CornerId { q, r: r - 1, site: :north_triangle }
    :south_west => CornerId { q, r: r - 1, site: :north_east_triangle }
    :south_east => CornerId { q: q + 1, r: r - 1, site: :north_triangle }
  }
}
