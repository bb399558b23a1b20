// How far from the origin things may be. There are four bounds, each well inside the next.
//
//     Bound     Steps of the lattice  What's inside it
//     range     2^30                  the cells that a grid has
//     exact     about 2^32            the spots that a caller's points may round to
//     reach     2^38                  the cells that a search may visit
//     headroom  2^40                  the edges whose neighbors can be worked out

// The largest q or r of a cell. Much farther out, an F64 couldn't hold a corner's exact position.
pub const max_coordinate = 1 << 30

pub fn is_in_range(q: Int, r: Int) -> Bool {
  -max_coordinate <= q <= max_coordinate and -max_coordinate <= r <= max_coordinate
}

// An F64 holds any whole number of ticks up to this. It's the only bound that isn't in steps.
pub const max_ticks = 1 << 53

pub fn is_exact(x: Int, y: Int) -> Bool {
  -max_ticks <= x <= max_ticks and -max_ticks <= y <= max_ticks
}

// A search can leave the range. This leaves headroom for all the cells that could trade points with
// one that it visits.
pub fn is_in_reach(q: Int, r: Int) -> Bool { -1 << 38 < q < 1 << 38 and -1 << 38 < r < 1 << 38 }

// Whether steps from a vertex are far from overflowing.
pub fn has_headroom(q: Int, r: Int) -> Bool { -1 << 40 < q < 1 << 40 and -1 << 40 < r < 1 << 40 }
