// The shapes that can be cut out of the grid. Each is all in one piece, counting its outline.
import ./geometry { Spot, to_spot }
import ./problem { Problem }
import ./quad { Point }
import ./rect { Rect }

pub type Area = window(Rect)

pub fn window(corner: Point, opposite: Point) -> Area fails Problem {
  :window(Rect(rounded(corner), rounded(opposite)))
}

fn rounded(point: Point) -> Spot fails Problem { to_spot(point) else fail :out_of_range }

// Spots of the area, among them one that's nearest to each side of the grid's range.
pub fn Area.outermost(self) -> List<Spot> {
  match self {
    :window(window) => copy window.corners()[..]
  }
}

// Whether a rectangle has any point of the area, or of its outline.
pub fn Area.touches(self, rect: Rect) -> Bool {
  match self {
    :window(window) => window.touches(rect)
  }
}

// Whether the area gets the cell with these corners.
pub fn Area.gets(self, cell: [Spot; 4]) -> Bool {
  match self {
    :window(window) => window.meets_cell(cell)
  }
}
