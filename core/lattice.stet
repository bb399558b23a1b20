// The endless lattice of equilateral triangles that every grid is cut from.
import ./bounds

// Counterclockwise from east, with the step that each takes in the lattice's coordinates.
pub table Direction | dq: Int | dr: Int {
  east              | 1       | 0
  north_east        | 0       | 1
  north_west        | -1      | 1
  west              | -1      | 0
  south_west        | 0       | -1
  south_east        | 1       | -1
}

pub table left_of(direction: Direction) -> Direction {
  :east       => :north_east
  :north_east => :north_west
  :north_west => :west
  :west       => :south_west
  :south_west => :south_east
  :south_east => :east
}

fn opposite_of(direction: Direction) -> Direction { left_of(left_of(left_of(direction))) }
fn right_of(direction: Direction) -> Direction { left_of(left_of(opposite_of(direction))) }

// The edge that leaves a vertex in one direction. The vertex is q steps east of the origin and
// then r steps north-east. An edge also stands for the triangle on its left.
pub data Edge { q: Int, r: Int, direction: Direction }

// These two swing the edge by 60 degrees about the vertex that it leaves.
pub fn Edge.left(self) -> Edge { Edge { ..self, direction: left_of(@direction) } }
pub fn Edge.right(self) -> Edge { Edge { ..self, direction: right_of(@direction) } }

pub fn Edge.reversed(self) -> Edge {
  Edge { q: @q + @direction.dq, r: @r + @direction.dr, direction: opposite_of(@direction) }
}

// The next edge, counterclockwise, of the triangle on this one's left.
pub fn Edge.next(self) -> Edge { @reversed().right() }

// The one name that an edge shares with its reverse.
pub fn Edge.undirected(self) -> Edge {
  if @direction is :east | :north_east | :north_west { self } else { @reversed() }
}

pub fn Edge.has_headroom(self) -> Bool { bounds.has_headroom(@q, @r) }
