// Upright rectangles, with exact edges.
part proofs/rect

import ./geometry { Spot, encloses, is_beyond, is_convex, is_inside, sides_facing }
import ./proofs/winding

// It includes its edges, and may be a line or a point.
pub data Rect { west: Int, east: Int, south: Int, north: Int }

// The rectangle with two opposite corners.
pub fn Rect.new(a: Spot, b: Spot) -> Rect {
  Rect { west: min(a.x, b.x), east: max(a.x, b.x), south: min(a.y, b.y), north: max(a.y, b.y) }
}

// The smallest rectangle that has some spots, if there are any.
pub fn around(spots: [Spot]) -> Rect? {
  (xs, ys) = (spots.map(spot => spot.x), spots.map(spot => spot.y))
  Rect { west: try xs.min(), east: try xs.max(), south: try ys.min(), north: try ys.max() }
}

pub fn Rect.corners(self) -> [Spot; 4] {
  [
    Spot { x: @west, y: @south },
    Spot { x: @east, y: @south },
    Spot { x: @east, y: @north },
    Spot { x: @west, y: @north },
  ]
}

pub fn Rect.grown(self, margin: Int) -> Rect {
  Rect {
    west: @west - margin,
    east: @east + margin,
    south: @south - margin,
    north: @north + margin,
  }
}

// The smallest rectangle that has both.
pub fn Rect.joined(self, other: Rect) -> Rect {
  Rect {
    west: min(@west, other.west),
    east: max(@east, other.east),
    south: min(@south, other.south),
    north: max(@north, other.north),
  }
}

pub fn Rect.nearest_to(self, spot: Spot) -> Spot {
  Spot { x: spot.x.clamp(@west, @east), y: spot.y.clamp(@south, @north) }
}

pub fn Rect.has(self, spot: Spot) -> Bool {
  @west <= spot.x <= @east and @south <= spot.y <= @north
}

pub fn Rect.touches(self, other: Rect) -> Bool {
  @west <= other.east and other.west <= @east and @south <= other.north and other.south <= @north
}

// Whether a cell has any point of the rectangle, even one between two spots. They're both convex,
// so that's when each reaches the inner side of every edge of the other.
pub fn Rect.meets_cell(self, cell: [Spot; 4]) -> Bool {
  claim if is_convex(cell[0], cell[1], cell[2], cell[3]) and not result {
    every spot: Spot {
      not (@has(spot) and encloses(cell[0], cell[1], cell[2], cell[3], spot))
    }
  } by {
    prove every spot: Spot {
      not (@has(spot) and encloses(cell[0], cell[1], cell[2], cell[3], spot))
    } by {
      cell_spans_its_spots(cell[0], cell[1], cell[2], cell[3], spot)
    }
  }

  cell.any(corner => corner.x > @west)
    and cell.any(corner => corner.y > @south)
    and reaches_down_to(cell, cell.map(corner => corner.x), @east)
    and reaches_down_to(cell, cell.map(corner => corner.y), @north)
    and [0, 1, 2, 3].all(at => @reaches_inside(cell[at], cell[(at + 1) % 4]))
}

// Whether a cell has a point whose x, or whose y, is at most a limit. It never has a point at its
// far east or north, but at its far west or south it has a whole side, and may have a lone corner.
fn reaches_down_to(cell: [Spot; 4], coordinates: [Int], limit: Int) -> Bool {
  [0, 1, 2, 3].any(at => {
    coordinates[at] < limit
      or coordinates[at] == limit
        and (coordinates[(at + 1) % 4] == limit or sides_facing(cell, cell[at]).is_empty())
  })
}

fn Rect.reaches_inside(self, a: Spot, b: Spot) -> Bool {
  claim result or every spot: Spot { not (@has(spot) and is_inside(a, b, spot)) }

  @corners().any(corner => not is_beyond(a, b, corner))
}
