// Proves that after any number of rounds, every spot is in exactly one cell.
//
// That's so before any nudge, and the rest is an induction over turns. In one turn the corners of
// one site move, and no cell has two of those. The ring of cells around such a corner keeps its
// outline, and each stays convex, so as many of them have a spot afterward as did before.
import ../geometry { Spot, encloses, home, is_convex }
import ../ids { CellId, CornerId, Side }
import ../lattice
import ../mesh
import ../pairing { Pairing }
import ../relaxation { relaxed }
import ./first_tiling { is_near }
import ./winding { crossing }

// Whether a spot is in a cell after some rounds.
pub spec fn has_spot(pairing: Pairing, cell: CellId, rounds: Size, spot: Spot) -> Bool {
  [a, b, c, d] = mesh.corners(pairing, cell)
  encloses(
    relaxed(pairing, a, rounds),
    relaxed(pairing, b, rounds),
    relaxed(pairing, c, rounds),
    relaxed(pairing, d, rounds),
    spot,
  )
}

pub proof fn cells_never_overlap(
  pairing: Pairing,
  one: CellId,
  other: CellId,
  rounds: Size,
  spot: Spot,
) {
  require rounds <= 1 << 20
  require one.is_in_reach(), mesh.is_cell(pairing, one)
  require other.is_in_reach(), mesh.is_cell(pairing, other)
  claim if has_spot(pairing, one, rounds, spot) and has_spot(pairing, other, rounds, spot) {
    one == other
  }

  after_whole_rounds(pairing, one, rounds, spot)
  after_whole_rounds(pairing, other, rounds, spot)
  if has_spot(pairing, one, rounds, spot) and has_spot(pairing, other, rounds, spot) {
    no_two_have_it(pairing, one, other, 6 * rounds, spot)
  }
}

pub proof fn cells_leave_no_gap(pairing: Pairing, rounds: Size, spot: Spot) {
  require rounds <= 1 << 20, spot.is_in_reach()
  claim any cell: CellId {
    is_near(cell, spot, 24 * rounds + 1)
      and mesh.is_cell(pairing, cell)
      and has_spot(pairing, cell, rounds, spot)
  }

  one_has_it(pairing, 6 * rounds, spot)
  prove every cell: CellId {
    if is_owner(pairing, cell, 6 * rounds, spot) { has_spot(pairing, cell, rounds, spot) }
  } by {
    after_whole_rounds(pairing, cell, rounds, spot)
  }
}

// Once a cell is found to have a spot, no other has, and the cell isn't far from the spot.
pub proof fn owner_is_the_only_one(pairing: Pairing, owner: CellId, rounds: Size, spot: Spot) {
  require rounds <= 1 << 20, spot.is_in_reach()
  require owner.is_in_reach(), mesh.is_cell(pairing, owner), has_spot(pairing, owner, rounds, spot)
  claim every other: CellId {
    if other.is_in_reach()
        and mesh.is_cell(pairing, other)
        and has_spot(pairing, other, rounds, spot) {
      other == owner
    }
  }

  claim is_near(owner, spot, 24 * rounds + 1)
  claim if spot.is_within(2_000_000_000) { owner.is_in_range() }

  cells_leave_no_gap(pairing, rounds, spot)
  prove every other: CellId {
    if is_near(other, spot, 24 * rounds + 1)
        and mesh.is_cell(pairing, other)
        and has_spot(pairing, other, rounds, spot) {
      other == owner
    }
  } by {
    cells_never_overlap(pairing, owner, other, rounds, spot)
  }

  if spot.is_within(2_000_000_000) { first_tiling.near_cell_is_in_range(owner, spot) }
}

// A round has one turn for each of the six sites.
type Time = Int where 0 <= it <= 1 << 30

// Where a corner is after some turns, counted from the start of the first round.
spec fn place(pairing: Pairing, corner: CornerId, time: Time) -> Spot {
  opaque
  relaxation.midway(pairing, corner, time / 6 + 1, time % 6)
}

proof fn after_whole_rounds(pairing: Pairing, cell: CellId, rounds: Size, spot: Spot) {
  require rounds <= 1 << 20, cell.has_headroom()
  claim has_spot(pairing, cell, rounds, spot) == has_at(pairing, cell, 6 * rounds, spot)
}

spec fn moves(corner: CornerId, time: Int) -> Bool { Int(corner.site) == time % 6 }

proof fn others_stay(pairing: Pairing, corner: CornerId, time: Time) {
  require time < 1 << 30,
    corner.q.abs() < 1 << 41,
    corner.r.abs() < 1 << 41,
    not moves(corner, time)
  claim place(pairing, corner, time + 1) == place(pairing, corner, time)
}

spec fn has_at(pairing: Pairing, cell: CellId, time: Time, spot: Spot) -> Bool {
  opaque
  if not cell.has_headroom() { return false }
  [a, b, c, d] = mesh.corners(pairing, cell)
  encloses(
    place(pairing, a, time),
    place(pairing, b, time),
    place(pairing, c, time),
    place(pairing, d, time),
    spot,
  )
}

proof fn is_convex_at(pairing: Pairing, cell: CellId, time: Time) {
  require cell.has_headroom(), mesh.is_cell(pairing, cell)

  spec corners = mesh.corners(pairing, cell)
  claim is_convex(
    place(pairing, corners[0], time),
    place(pairing, corners[1], time),
    place(pairing, corners[2], time),
    place(pairing, corners[3], time),
  )

  relaxation.cells_are_convex_midway(pairing, cell, corners, time / 6 + 1, time % 6)
}

// How a turn changes the crossing of the side from one corner to another.
spec fn swing(pairing: Pairing, from: CornerId, to: CornerId, time: Time, spot: Spot) -> Int {
  require time < 1 << 30

  crossing(place(pairing, from, time + 1), place(pairing, to, time + 1), spot)
    - crossing(place(pairing, from, time), place(pairing, to, time), spot)
}

// 1 if a cell gains a spot in a turn, and -1 if it loses it.
spec fn gain(pairing: Pairing, cell: CellId, time: Time, spot: Spot) -> Int {
  require time < 1 << 30

  Int(has_at(pairing, cell, time + 1, spot)) - Int(has_at(pairing, cell, time, spot))
}

proof fn gain_is_all_swings(
  pairing: Pairing,
  cell: CellId,
  corners: [CornerId; 4],
  time: Time,
  spot: Spot,
) {
  require time < 1 << 30,
    cell.has_headroom(),
    mesh.is_cell(pairing, cell),
    corners == mesh.corners(pairing, cell)
  claim gain(pairing, cell, time, spot)
    == swing(pairing, corners[0], corners[1], time, spot)
      + swing(pairing, corners[1], corners[2], time, spot)
      + swing(pairing, corners[2], corners[3], time, spot)
      + swing(pairing, corners[3], corners[0], time, spot)

  [a, b, c, d] = corners
  is_convex_at(pairing, cell, time)
  is_convex_at(pairing, cell, time + 1)
  winding.outline_winds_once(
    place(pairing, a, time),
    place(pairing, b, time),
    place(pairing, c, time),
    place(pairing, d, time),
    spot,
  )
  winding.outline_winds_once(
    place(pairing, a, time + 1),
    place(pairing, b, time + 1),
    place(pairing, c, time + 1),
    place(pairing, d, time + 1),
    spot,
  )
}

proof fn still_cell_gains_nothing(
  pairing: Pairing,
  cell: CellId,
  corners: [CornerId; 4],
  time: Time,
  spot: Spot,
) {
  require time < 1 << 30, cell.has_headroom(), corners == mesh.corners(pairing, cell)
  require every corner in corners { not moves(corner, time) }
  claim gain(pairing, cell, time, spot) == 0
}

// The swing of a side of a cell.
spec fn swing_of(pairing: Pairing, side: Side, time: Time, spot: Spot) -> Int {
  opaque

  require time < 1 << 30

  corners = mesh.corners(pairing, side.cell)
  swing(pairing, corners[side.index], corners[(side.index + 1) % 4], time, spot)
}

proof fn shared_side_cancels(pairing: Pairing, side: Side, time: Time, spot: Spot) {
  require time < 1 << 30, side.cell.has_headroom(), mesh.is_cell(pairing, side.cell)
  claim swing_of(pairing, side, time, spot)
      + swing_of(pairing, mesh.across(pairing, side), time, spot)
    == 0

  mesh.neighbors_share_corners(pairing, side)
  corners = mesh.corners(pairing, side.cell)
  (from, to) = (corners[side.index], corners[(side.index + 1) % 4])
  winding.crossing_back_cancels(place(pairing, from, time), place(pairing, to, time), spot)
  winding.crossing_back_cancels(place(pairing, from, time + 1), place(pairing, to, time + 1), spot)
}

// Only the two sides at a cell's moving corner swing, and the second is the next cell's first.
proof fn gain_is_two_swings(pairing: Pairing, side: Side, next: Side, time: Time, spot: Spot) {
  require time < 1 << 30, side.cell.has_headroom(), mesh.is_cell(pairing, side.cell)
  require moves(mesh.corners(pairing, side.cell)[side.index], time)
  require next == mesh.across(pairing, side.cell.side((side.index + 3) % 4))
  claim gain(pairing, side.cell, time, spot)
    == swing_of(pairing, side, time, spot) - swing_of(pairing, next, time, spot)

  corners = mesh.corners(pairing, side.cell)
  others_stay(pairing, corners[(side.index + 1) % 4], time)
  others_stay(pairing, corners[(side.index + 2) % 4], time)
  others_stay(pairing, corners[(side.index + 3) % 4], time)
  gain_is_all_swings(pairing, side.cell, corners, time, spot)
  shared_side_cancels(pairing, side.cell.side((side.index + 3) % 4), time, spot)
}

// The same as `sides_from`, in a form that's known to return.
fn ring_around(pairing: Pairing, corner: CornerId) -> List<Side> {
  claim never panics except ["deep recursion"]
  claim terminates

  if lattice.has_headroom(corner.q, corner.r) { mesh.sides_from(pairing, corner) } else { [] }
}

spec fn owners(pairing: Pairing, ring: [Side], time: Time, spot: Spot) -> Int {
  ring.count(side => has_at(pairing, side.cell, time, spot))
}

// Going round a ring, the swings cancel, apart from the first and the last.
proof fn ring_keeps_its_owners(
  pairing: Pairing,
  corner: CornerId,
  ring: [Side],
  done: Int,
  time: Time,
  spot: Spot,
) {
  require time < 1 << 30,
    moves(corner, time),
    mesh.is_ring(pairing, corner, ring),
    0 <= done <= ring.size,
    ring.size > 0
  require every side in ring { side.cell.has_headroom() }
  decreases done
  claim owners(pairing, ring[..done], time + 1, spot) - owners(pairing, ring[..done], time, spot)
    == swing_of(pairing, ring[0], time, spot)
      - swing_of(pairing, ring[if done < ring.size { done } else { 0 }], time, spot)

  if done == 0 { return }
  ring_keeps_its_owners(pairing, corner, ring, done - 1, time, spot)
  gain_is_two_swings(
    pairing,
    ring[done - 1],
    ring[if done < ring.size { done } else { 0 }],
    time,
    spot,
  )
}

proof fn whole_ring_keeps_its_owners(
  pairing: Pairing,
  corner: CornerId,
  ring: [Side],
  time: Time,
  spot: Spot,
) {
  require time < 1 << 30,
    moves(corner, time),
    corner.q.abs() < (1 << 39) + 2,
    corner.r.abs() < (1 << 39) + 2
  require ring == ring_around(pairing, corner), ring.size > 0
  claim ring.all_distinct(side => side.cell)
  claim every side in ring { mesh.starts_at(pairing, side, corner) }
  claim owners(pairing, ring, time + 1, spot) == owners(pairing, ring, time, spot)

  mesh.sides_make_a_ring(pairing, corner)
  ring_keeps_its_owners(pairing, corner, ring, ring.size, time, spot)
}

// The cells that can trade spots with a cell in a turn: the ring around its moving corner, or if it
// has none, only itself.
spec fn team(pairing: Pairing, cell: CellId, time: Time) -> [Side] {
  opaque
  corners = mesh.corners(pairing, cell)
  at = corners.find_where(corner => moves(corner, time)) else return [cell.side(0)]
  ring_around(pairing, corners[at])
}

// Whether a cell would still have headroom after some moves to a teammate.
spec fn has_room(cell: CellId, moves_left: Int) -> Bool {
  max(cell.q.abs(), cell.r.abs()) + 4 * moves_left < 1 << 39
}

spec fn is_teammate(pairing: Pairing, cell: CellId, mate: CellId) -> Bool {
  (mate.q - cell.q).abs() <= 4 and (mate.r - cell.r).abs() <= 4 and mesh.is_cell(pairing, mate)
}

proof fn team_keeps_its_owners(pairing: Pairing, cell: CellId, time: Time, spot: Spot) {
  require time < 1 << 30, has_room(cell, 0), mesh.is_cell(pairing, cell)

  spec sides = team(pairing, cell, time)
  claim sides.any(side => side.cell == cell) and sides.all_distinct(side => side.cell)
  claim every side in sides { is_teammate(pairing, cell, side.cell) }
  claim owners(pairing, sides, time + 1, spot) == owners(pairing, sides, time, spot)

  corners = mesh.corners(pairing, cell)
  if corners.find_where(corner => moves(corner, time)) is some(at) {
    prove (corners[at].q - cell.q).abs() <= 2 and (corners[at].r - cell.r).abs() <= 2
    prove sides == ring_around(pairing, corners[at])
    mesh.corner_knows_its_cells(pairing, cell.side(at))
    whole_ring_keeps_its_owners(pairing, corners[at], sides, time, spot)
  } else {
    prove sides == [cell.side(0)]
    still_cell_gains_nothing(pairing, cell, corners, time, spot)
  }
}

proof fn teammates_share_a_team(pairing: Pairing, cell: CellId, mate: Side, time: Time) {
  require has_room(cell, 0), mesh.is_cell(pairing, cell), team(pairing, cell, time).has(mate)
  claim team(pairing, mate.cell, time) == team(pairing, cell, time)

  corners = mesh.corners(pairing, cell)
  if corners.find_where(corner => moves(corner, time)) is some(at) {
    prove (corners[at].q - cell.q).abs() <= 2 and (corners[at].r - cell.r).abs() <= 2
    prove team(pairing, cell, time) == ring_around(pairing, corners[at])
    mesh.sides_make_a_ring(pairing, corners[at])
    prove mesh.starts_at(pairing, mate, corners[at])
    theirs = mesh.corners(pairing, mate.cell)
    relaxation.sites_differ(pairing, mate.cell, theirs)
    prove theirs.find_where(corner => moves(corner, time)) == some(mate.index)
  }
}

proof fn starts_at_home(pairing: Pairing, cell: CellId, spot: Spot) {
  require has_room(cell, 0)
  claim has_at(pairing, cell, 0, spot) == first_tiling.has_at_first(pairing, cell, spot)
}

spec fn is_owner(pairing: Pairing, cell: CellId, time: Time, spot: Spot) -> Bool {
  has_room(cell, time) and mesh.is_cell(pairing, cell) and has_at(pairing, cell, time, spot)
}

proof fn two_owners(pairing: Pairing, sides: [Side], i: Int, j: Int, time: Time, spot: Spot) {
  require 0 <= i < j < sides.size
  require has_at(pairing, sides[i].cell, time, spot), has_at(pairing, sides[j].cell, time, spot)
  claim owners(pairing, sides, time, spot) >= 2
}

proof fn no_two_have_it(pairing: Pairing, one: CellId, other: CellId, time: Time, spot: Spot) {
  require is_owner(pairing, one, time, spot), is_owner(pairing, other, time, spot)
  decreases time
  claim one == other

  if time == 0 {
    starts_at_home(pairing, one, spot)
    starts_at_home(pairing, other, spot)
    first_tiling.at_first_no_two_have_it(pairing, one, other, spot)
    return
  }

  before = time - 1
  (ours, theirs) = (team(pairing, one, before), team(pairing, other, before))
  team_keeps_its_owners(pairing, one, before, spot)
  team_keeps_its_owners(pairing, other, before, spot)

  // Each team had the spot before the turn, so they had it in the same cell, and are the same team.
  our_owner = ours[ours.find_where(side => has_at(pairing, side.cell, before, spot)) else never]
  their_owner =
    theirs[theirs.find_where(side => has_at(pairing, side.cell, before, spot)) else never]
  no_two_have_it(pairing, our_owner.cell, their_owner.cell, before, spot)
  teammates_share_a_team(pairing, one, our_owner, before)
  teammates_share_a_team(pairing, other, their_owner, before)
  prove ours == theirs

  // That team had one owner, and so it still does.
  prove every side in ours {
    if has_at(pairing, side.cell, before, spot) { side.cell == our_owner.cell }
  } by {
    no_two_have_it(pairing, side.cell, our_owner.cell, before, spot)
  }

  prove owners(pairing, ours, before, spot) <= 1
  (i, j) = (
    ours.find_where(side => side.cell == one) else never,
    ours.find_where(side => side.cell == other) else never,
  )
  if i != j { two_owners(pairing, ours, min(i, j), max(i, j), time, spot) }
}

proof fn one_has_it(pairing: Pairing, time: Time, spot: Spot) {
  require spot.is_in_reach()
  decreases time
  claim any cell: CellId {
    is_near(cell, spot, 4 * time + 1) and is_owner(pairing, cell, time, spot)
  }

  if time == 0 {
    first_tiling.at_first_one_has_it(pairing, spot)
    prove every cell: CellId {
      if is_near(cell, spot, 1)
          and mesh.is_cell(pairing, cell)
          and first_tiling.has_at_first(pairing, cell, spot) {
        is_owner(pairing, cell, 0, spot)
      }
    } by {
      starts_at_home(pairing, cell, spot)
    }

    return
  }

  one_has_it(pairing, time - 1, spot)
  prove every earlier: CellId {
    if is_near(earlier, spot, 4 * time - 3) and is_owner(pairing, earlier, time - 1, spot) {
      any cell: CellId {
        is_near(cell, spot, 4 * time + 1) and is_owner(pairing, cell, time, spot)
      }
    }
  } by {
    a_teammate_has_it_next(pairing, earlier, time, spot)
  }
}

proof fn a_teammate_has_it_next(pairing: Pairing, earlier: CellId, time: Time, spot: Spot) {
  require spot.is_in_reach(), time > 0
  require is_near(earlier, spot, 4 * time - 3), is_owner(pairing, earlier, time - 1, spot)
  claim any cell: CellId {
    is_near(cell, spot, 4 * time + 1) and is_owner(pairing, cell, time, spot)
  }

  team_keeps_its_owners(pairing, earlier, time - 1, spot)
  sides = team(pairing, earlier, time - 1)
  owner = sides[sides.find_where(side => has_at(pairing, side.cell, time, spot)) else never].cell
  prove is_near(owner, spot, 4 * time + 1) and is_owner(pairing, owner, time, spot)
}
