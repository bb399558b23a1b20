// Proves that after any number of rounds, every spot is in exactly one cell.
//
// That's so before any nudge, and the rest is an induction over turns. In one turn the corners of
// one site move, and no cell has two of those. The ring of cells around such a corner keeps its
// outer sides, and each stays convex, so as many of them have a spot afterward as did before.
import ../bounds
import ../geometry { Spot, encloses, home, is_convex }
import ../ids { CellId, CornerId, Side }
import ../mesh
import ../pairing { Pairing }
import ../recipe { Recipe }
import ../relaxation { place_of }
import ./first_tiling { is_near }
import ./winding { crossing }

// Whether a spot is in a cell once its corners are finished.
pub spec fn has_spot(recipe: Recipe, cell: CellId, spot: Spot) -> Bool {
  [a, b, c, d] = mesh.corners(recipe.pairing, cell)
  encloses(place_of(recipe, a), place_of(recipe, b), place_of(recipe, c), place_of(recipe, d), spot)
}

pub proof fn cells_never_overlap(recipe: Recipe, one: CellId, other: CellId, spot: Spot) {
  require one.is_in_reach(), mesh.is_cell(recipe.pairing, one)
  require other.is_in_reach(), mesh.is_cell(recipe.pairing, other)
  claim if has_spot(recipe, one, spot) and has_spot(recipe, other, spot) { one == other }

  // Both cells are as the last turn left them.
  after_whole_rounds(recipe, one, spot)
  after_whole_rounds(recipe, other, spot)
  if has_spot(recipe, one, spot) and has_spot(recipe, other, spot) {
    no_two_have_it(recipe, one, other, 6 * recipe.last_round(), spot)
  }
}

pub proof fn cells_leave_no_gap(recipe: Recipe, spot: Spot) {
  require spot.is_exact()
  claim any cell: CellId {
    is_near(cell, spot, 24 * recipe.last_round() + 1)
      and mesh.is_cell(recipe.pairing, cell)
      and has_spot(recipe, cell, spot)
  }

  one_has_it(recipe, 6 * recipe.last_round(), spot)
  prove every cell: CellId {
    if is_owner(recipe, cell, 6 * recipe.last_round(), spot) { has_spot(recipe, cell, spot) }
  } by {
    after_whole_rounds(recipe, cell, spot)
  }
}

// Once a cell is found to have a spot, no other has, and the cell isn't far from the spot.
pub proof fn owner_is_the_only_one(recipe: Recipe, owner: CellId, spot: Spot) {
  require spot.is_exact()
  require owner.is_in_reach(), mesh.is_cell(recipe.pairing, owner), has_spot(recipe, owner, spot)
  claim every other: CellId {
    if other.is_in_reach()
        and mesh.is_cell(recipe.pairing, other)
        and has_spot(recipe, other, spot) {
      other == owner
    }
  }

  claim is_near(owner, spot, 24 * recipe.last_round() + 1)
  claim if spot.is_within(2_000_000_000) { owner.is_in_range() }

  cells_leave_no_gap(recipe, spot)
  prove every other: CellId {
    if is_near(other, spot, 24 * recipe.last_round() + 1)
        and mesh.is_cell(recipe.pairing, other)
        and has_spot(recipe, other, spot) {
      other == owner
    }
  } by {
    cells_never_overlap(recipe, owner, other, spot)
  }

  if spot.is_within(2_000_000_000) { first_tiling.near_cell_is_in_range(owner, spot) }
}

// A round has one turn for each of the six sites.
type Time = Int where 0 <= it <= 1 << 30

// Where a corner is after some turns, counted from the start of the first round.
spec fn place(recipe: Recipe, corner: CornerId, time: Time) -> Spot {
  opaque
  relaxation.midway(recipe, corner, time / 6 + 1, time % 6)
}

proof fn after_whole_rounds(recipe: Recipe, cell: CellId, spot: Spot) {
  require cell.has_headroom()
  claim has_spot(recipe, cell, spot) == has_at(recipe, cell, 6 * recipe.last_round(), spot)
}

spec fn moves(corner: CornerId, time: Int) -> Bool { Int(corner.site) == time % 6 }

proof fn others_stay(recipe: Recipe, corner: CornerId, time: Time) {
  require time < 1 << 30,
    corner.q.abs() < 1 << 41,
    corner.r.abs() < 1 << 41,
    not moves(corner, time)
  claim place(recipe, corner, time + 1) == place(recipe, corner, time)
}

spec fn has_at(recipe: Recipe, cell: CellId, time: Time, spot: Spot) -> Bool {
  opaque
  if not cell.has_headroom() { return false }
  [a, b, c, d] = mesh.corners(recipe.pairing, cell)
  encloses(
    place(recipe, a, time),
    place(recipe, b, time),
    place(recipe, c, time),
    place(recipe, d, time),
    spot,
  )
}

proof fn is_convex_at(recipe: Recipe, cell: CellId, time: Time) {
  require cell.has_headroom(), mesh.is_cell(recipe.pairing, cell)

  spec corners = mesh.corners(recipe.pairing, cell)
  claim is_convex(
    place(recipe, corners[0], time),
    place(recipe, corners[1], time),
    place(recipe, corners[2], time),
    place(recipe, corners[3], time),
  )

  relaxation.cells_are_convex_midway(recipe, cell, corners, time / 6 + 1, time % 6)
}

// How a turn changes the crossing of the side from one corner to another.
spec fn swing(recipe: Recipe, from: CornerId, to: CornerId, time: Time, spot: Spot) -> Int {
  require time < 1 << 30

  crossing(place(recipe, from, time + 1), place(recipe, to, time + 1), spot)
    - crossing(place(recipe, from, time), place(recipe, to, time), spot)
}

// 1 if a cell gains a spot in a turn, and -1 if it loses it.
spec fn gain(recipe: Recipe, cell: CellId, time: Time, spot: Spot) -> Int {
  require time < 1 << 30

  Int(has_at(recipe, cell, time + 1, spot)) - Int(has_at(recipe, cell, time, spot))
}

proof fn gain_is_all_swings(
  recipe: Recipe,
  cell: CellId,
  corners: [CornerId; 4],
  time: Time,
  spot: Spot,
) {
  require time < 1 << 30,
    cell.has_headroom(),
    mesh.is_cell(recipe.pairing, cell),
    corners == mesh.corners(recipe.pairing, cell)
  claim gain(recipe, cell, time, spot)
    == swing(recipe, corners[0], corners[1], time, spot)
      + swing(recipe, corners[1], corners[2], time, spot)
      + swing(recipe, corners[2], corners[3], time, spot)
      + swing(recipe, corners[3], corners[0], time, spot)

  [a, b, c, d] = corners
  is_convex_at(recipe, cell, time)
  is_convex_at(recipe, cell, time + 1)
  winding.cell_winds_once(
    place(recipe, a, time),
    place(recipe, b, time),
    place(recipe, c, time),
    place(recipe, d, time),
    spot,
  )
  winding.cell_winds_once(
    place(recipe, a, time + 1),
    place(recipe, b, time + 1),
    place(recipe, c, time + 1),
    place(recipe, d, time + 1),
    spot,
  )
}

proof fn still_cell_gains_nothing(
  recipe: Recipe,
  cell: CellId,
  corners: [CornerId; 4],
  time: Time,
  spot: Spot,
) {
  require time < 1 << 30, cell.has_headroom(), corners == mesh.corners(recipe.pairing, cell)
  require every corner in corners { not moves(corner, time) }
  claim gain(recipe, cell, time, spot) == 0
}

// The swing of a side of a cell.
spec fn swing_of(recipe: Recipe, side: Side, time: Time, spot: Spot) -> Int {
  opaque

  require time < 1 << 30

  corners = mesh.corners(recipe.pairing, side.cell)
  swing(recipe, corners[side.index], corners[(side.index + 1) % 4], time, spot)
}

proof fn shared_side_cancels(recipe: Recipe, side: Side, time: Time, spot: Spot) {
  require time < 1 << 30, side.cell.has_headroom(), mesh.is_cell(recipe.pairing, side.cell)
  claim swing_of(recipe, side, time, spot)
      + swing_of(recipe, mesh.across(recipe.pairing, side), time, spot)
    == 0

  mesh.neighbors_share_corners(recipe.pairing, side)
  corners = mesh.corners(recipe.pairing, side.cell)
  (from, to) = (corners[side.index], corners[(side.index + 1) % 4])
  winding.crossing_back_cancels(place(recipe, from, time), place(recipe, to, time), spot)
  winding.crossing_back_cancels(place(recipe, from, time + 1), place(recipe, to, time + 1), spot)
}

// Only the two sides at a cell's moving corner swing, and the second is the next cell's first.
proof fn gain_is_two_swings(recipe: Recipe, side: Side, next: Side, time: Time, spot: Spot) {
  require time < 1 << 30, side.cell.has_headroom(), mesh.is_cell(recipe.pairing, side.cell)
  require moves(mesh.corners(recipe.pairing, side.cell)[side.index], time)
  require next == mesh.across(recipe.pairing, side.cell.side((side.index + 3) % 4))
  claim gain(recipe, side.cell, time, spot)
    == swing_of(recipe, side, time, spot) - swing_of(recipe, next, time, spot)

  corners = mesh.corners(recipe.pairing, side.cell)
  others_stay(recipe, corners[(side.index + 1) % 4], time)
  others_stay(recipe, corners[(side.index + 2) % 4], time)
  others_stay(recipe, corners[(side.index + 3) % 4], time)
  gain_is_all_swings(recipe, side.cell, corners, time, spot)
  shared_side_cancels(recipe, side.cell.side((side.index + 3) % 4), time, spot)
}

// The same as `sides_from`, in a form that's known to return.
fn ring_around(pairing: Pairing, corner: CornerId) -> List<Side> {
  claim never panics except ["deep recursion"]
  claim terminates

  if bounds.has_headroom(corner.q, corner.r) { mesh.sides_from(pairing, corner) } else { [] }
}

spec fn owners(recipe: Recipe, ring: [Side], time: Time, spot: Spot) -> Int {
  ring.count(side => has_at(recipe, side.cell, time, spot))
}

// Going round a ring, the swings cancel, apart from the first and the last.
proof fn ring_keeps_its_owners(
  recipe: Recipe,
  corner: CornerId,
  ring: [Side],
  done: Int,
  time: Time,
  spot: Spot,
) {
  require time < 1 << 30,
    moves(corner, time),
    mesh.is_ring(recipe.pairing, corner, ring),
    0 <= done <= ring.size,
    ring.size > 0
  require every side in ring { side.cell.has_headroom() }
  decreases done
  claim owners(recipe, ring[..done], time + 1, spot) - owners(recipe, ring[..done], time, spot)
    == swing_of(recipe, ring[0], time, spot)
      - swing_of(recipe, ring[if done < ring.size { done } else { 0 }], time, spot)

  if done == 0 { return }
  ring_keeps_its_owners(recipe, corner, ring, done - 1, time, spot)
  gain_is_two_swings(
    recipe,
    ring[done - 1],
    ring[if done < ring.size { done } else { 0 }],
    time,
    spot,
  )
}

proof fn whole_ring_keeps_its_owners(
  recipe: Recipe,
  corner: CornerId,
  ring: [Side],
  time: Time,
  spot: Spot,
) {
  require time < 1 << 30,
    moves(corner, time),
    corner.q.abs() < (1 << 39) + 2,
    corner.r.abs() < (1 << 39) + 2
  require ring == ring_around(recipe.pairing, corner), ring.size > 0
  claim ring.all_distinct(side => side.cell)
  claim every side in ring { mesh.starts_at(recipe.pairing, side, corner) }
  claim owners(recipe, ring, time + 1, spot) == owners(recipe, ring, time, spot)

  mesh.sides_make_a_ring(recipe.pairing, corner)
  ring_keeps_its_owners(recipe, corner, ring, ring.size, time, spot)
}

// The cells that can trade spots with a cell in a turn: the ring around its moving corner, or if it
// has none, only itself.
spec fn team(recipe: Recipe, cell: CellId, time: Time) -> [Side] {
  opaque
  corners = mesh.corners(recipe.pairing, cell)
  at = corners.find_where(corner => moves(corner, time)) else return [cell.side(0)]
  ring_around(recipe.pairing, corners[at])
}

// Whether a cell would still have headroom after some moves to a teammate.
spec fn has_room(cell: CellId, moves_left: Int) -> Bool {
  max(cell.q.abs(), cell.r.abs()) + 4 * moves_left < 1 << 39
}

spec fn is_teammate(pairing: Pairing, cell: CellId, mate: CellId) -> Bool {
  (mate.q - cell.q).abs() <= 4 and (mate.r - cell.r).abs() <= 4 and mesh.is_cell(pairing, mate)
}

proof fn team_keeps_its_owners(recipe: Recipe, cell: CellId, time: Time, spot: Spot) {
  require time < 1 << 30, has_room(cell, 0), mesh.is_cell(recipe.pairing, cell)

  spec sides = team(recipe, cell, time)
  claim sides.any(side => side.cell == cell) and sides.all_distinct(side => side.cell)
  claim every side in sides { is_teammate(recipe.pairing, cell, side.cell) }
  claim owners(recipe, sides, time + 1, spot) == owners(recipe, sides, time, spot)

  corners = mesh.corners(recipe.pairing, cell)
  if corners.find_where(corner => moves(corner, time)) is some(at) {
    prove (corners[at].q - cell.q).abs() <= 2 and (corners[at].r - cell.r).abs() <= 2
    prove sides == ring_around(recipe.pairing, corners[at])
    mesh.corner_knows_its_cells(recipe.pairing, cell.side(at))
    whole_ring_keeps_its_owners(recipe, corners[at], sides, time, spot)
  } else {
    prove sides == [cell.side(0)]
    still_cell_gains_nothing(recipe, cell, corners, time, spot)
  }
}

proof fn teammates_share_a_team(recipe: Recipe, cell: CellId, mate: Side, time: Time) {
  require has_room(cell, 0), mesh.is_cell(recipe.pairing, cell), team(recipe, cell, time).has(mate)
  claim team(recipe, mate.cell, time) == team(recipe, cell, time)

  corners = mesh.corners(recipe.pairing, cell)
  if corners.find_where(corner => moves(corner, time)) is some(at) {
    prove (corners[at].q - cell.q).abs() <= 2 and (corners[at].r - cell.r).abs() <= 2
    prove team(recipe, cell, time) == ring_around(recipe.pairing, corners[at])
    mesh.sides_make_a_ring(recipe.pairing, corners[at])
    prove mesh.starts_at(recipe.pairing, mate, corners[at])
    theirs = mesh.corners(recipe.pairing, mate.cell)
    relaxation.sites_differ(recipe.pairing, mate.cell, theirs)
    prove theirs.find_where(corner => moves(corner, time)) == some(mate.index)
  }
}

proof fn starts_at_home(recipe: Recipe, cell: CellId, spot: Spot) {
  require has_room(cell, 0)
  claim has_at(recipe, cell, 0, spot) == first_tiling.has_at_first(recipe.pairing, cell, spot)
}

spec fn is_owner(recipe: Recipe, cell: CellId, time: Time, spot: Spot) -> Bool {
  has_room(cell, time) and mesh.is_cell(recipe.pairing, cell) and has_at(recipe, cell, time, spot)
}

proof fn two_owners(recipe: Recipe, sides: [Side], i: Int, j: Int, time: Time, spot: Spot) {
  require 0 <= i < j < sides.size
  require has_at(recipe, sides[i].cell, time, spot), has_at(recipe, sides[j].cell, time, spot)
  claim owners(recipe, sides, time, spot) >= 2
}

proof fn no_two_have_it(recipe: Recipe, one: CellId, other: CellId, time: Time, spot: Spot) {
  require is_owner(recipe, one, time, spot), is_owner(recipe, other, time, spot)
  decreases time
  claim one == other

  if time == 0 {
    starts_at_home(recipe, one, spot)
    starts_at_home(recipe, other, spot)
    first_tiling.at_first_no_two_have_it(recipe.pairing, one, other, spot)
    return
  }

  before = time - 1
  (ours, theirs) = (team(recipe, one, before), team(recipe, other, before))
  team_keeps_its_owners(recipe, one, before, spot)
  team_keeps_its_owners(recipe, other, before, spot)

  // Each team had the spot before the turn, so they had it in the same cell, and are the same team.
  our_owner = ours[ours.find_where(side => has_at(recipe, side.cell, before, spot)) else never]
  their_owner =
    theirs[theirs.find_where(side => has_at(recipe, side.cell, before, spot)) else never]
  no_two_have_it(recipe, our_owner.cell, their_owner.cell, before, spot)
  teammates_share_a_team(recipe, one, our_owner, before)
  teammates_share_a_team(recipe, other, their_owner, before)
  prove ours == theirs

  // That team had one owner, and so it still does.
  prove every side in ours {
    if has_at(recipe, side.cell, before, spot) { side.cell == our_owner.cell }
  } by {
    no_two_have_it(recipe, side.cell, our_owner.cell, before, spot)
  }

  prove owners(recipe, ours, before, spot) <= 1
  (i, j) = (
    ours.find_where(side => side.cell == one) else never,
    ours.find_where(side => side.cell == other) else never,
  )
  if i != j { two_owners(recipe, ours, min(i, j), max(i, j), time, spot) }
}

proof fn one_has_it(recipe: Recipe, time: Time, spot: Spot) {
  require spot.is_exact()
  decreases time
  claim any cell: CellId {
    is_near(cell, spot, 4 * time + 1) and is_owner(recipe, cell, time, spot)
  }

  if time == 0 {
    first_tiling.at_first_one_has_it(recipe.pairing, spot)
    prove every cell: CellId {
      if is_near(cell, spot, 1)
          and mesh.is_cell(recipe.pairing, cell)
          and first_tiling.has_at_first(recipe.pairing, cell, spot) {
        is_owner(recipe, cell, 0, spot)
      }
    } by {
      starts_at_home(recipe, cell, spot)
    }

    return
  }

  one_has_it(recipe, time - 1, spot)
  prove every earlier: CellId {
    if is_near(earlier, spot, 4 * time - 3) and is_owner(recipe, earlier, time - 1, spot) {
      any cell: CellId {
        is_near(cell, spot, 4 * time + 1) and is_owner(recipe, cell, time, spot)
      }
    }
  } by {
    a_teammate_has_it_next(recipe, earlier, time, spot)
  }
}

proof fn a_teammate_has_it_next(recipe: Recipe, earlier: CellId, time: Time, spot: Spot) {
  require spot.is_exact(), time > 0
  require is_near(earlier, spot, 4 * time - 3), is_owner(recipe, earlier, time - 1, spot)
  claim any cell: CellId {
    is_near(cell, spot, 4 * time + 1) and is_owner(recipe, cell, time, spot)
  }

  team_keeps_its_owners(recipe, earlier, time - 1, spot)
  sides = team(recipe, earlier, time - 1)
  owner = sides[sides.find_where(side => has_at(recipe, side.cell, time, spot)) else never].cell
  prove is_near(owner, spot, 4 * time + 1) and is_owner(recipe, owner, time, spot)
}
