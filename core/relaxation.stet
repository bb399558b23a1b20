// Relaxes the whole endless grid, and only works out the part that's asked for.
//
// In each round every corner is nudged once. So a corner's position depends only on a limited
// number of corners around it, which are traced on demand. Patches play no part in that, which is
// why they agree on their shared corners, and why their borders relax like everything else.
part proofs/pixels, proofs/relaxation

import ./geometry { Spot, home, is_convex, is_nearest_pixel, nudge }
import ./ids { CellId, CornerId, SideIndex }
import ./mesh
import ./pairing { Pairing }
import ./recipe { Recipe }

// For each cell around a corner, its other three corners.
type Fan = List<[CornerId; 3]>

// spots[n] is where a corner is after n rounds.
type Track { fan: Fan, spots: List<Spot> }

pub type Relaxation { pub readonly recipe: Recipe, tracks: Map<CornerId, Track> }
  // What's remembered is what would be worked out afresh.
  claim every corner, track in @tracks { is_track_of(@recipe, corner, track) }

pub fn Relaxation.new(recipe: Recipe) -> Relaxation { Relaxation { recipe, tracks: Map() } }

// How many corners are remembered, finished or not.
pub fn Relaxation.size(self) -> Size { @tracks.size }

// Forgets some corners. cache.stet decides when.
pub fn Relaxation.keep_at_most(edit self, limit: Size) {
  require limit < @size()

  // A finished corner took a thousand or so that have had fewer rounds, so those go first.
  lengths = @tracks.map((_, track) => track.spots.size).sorted()
  longest_dropped = lengths[lengths.size - 1 - limit]
  @tracks.retain((_, track) => track.spots.size > longest_dropped)
}

// Where a corner ends up.
pub fn Relaxation.place(edit self, corner: CornerId) -> Spot {
  claim result == place_of(@recipe, corner)
  claim @recipe == old @recipe

  @spot(corner, @recipe.last_round())
}

// Where a corner is after some rounds.
fn Relaxation.spot(edit self, corner: CornerId, rounds: Size) -> Spot {
  decreases (rounds, Int(corner.site), 1)
  claim result == relaxed(@recipe, corner, rounds)
  claim @recipe == old @recipe

  track = @tracks.get_or_insert_by(corner, () => new_track(@recipe, corner))
  if rounds < track.spots.size { return track.spots[rounds] }

  fan = copy track.fan

  // allow(deep-input): each round adds at most one level for each of the six sites.
  before = @spot(corner, rounds - 1)
  cells = @look_around(corner, rounds, fan)
  after = nudge(before, cells, @recipe.aim_in(rounds)) else before
  edit spots = @tracks[corner].spots
  if spots.size != rounds { panic("a nudge depends only on those before it") }
  spots.push(after)
  after
}

// Where the corners of a fan are when it's its corner's turn in a round.
fn Relaxation.look_around(
  edit self,
  corner: CornerId,
  round: Size,
  fan: [[CornerId; 3]],
) -> List<[Spot; 3]> {
  require round > 0
  decreases (round, Int(corner.site), 0)
  claim result == seen_around(@recipe, corner, round, fan)
  claim @recipe == old @recipe

  var cells = List<[Spot; 3]>()
  for done, [b, c, d] in fan {
    // Tracing one corner may remember others, but never changes where any of them is.
    invariant @recipe == old @recipe and cells == seen_around(@recipe, corner, round, fan[..done])

    cells.push([
      @spot(b, rounds_seen(corner, b, round)),
      @spot(c, rounds_seen(corner, c, round)),
      @spot(d, rounds_seen(corner, d, round)),
    ])
  }

  cells
}

fn new_track(recipe: Recipe, corner: CornerId) -> Track {
  claim is_track_of(recipe, corner, result)

  fan = fan_of(recipe.pairing, corner) else panic("only the grid's own corners are relaxed")
  Track { fan, spots: [home(corner)] }
}

// How many rounds another corner has had when it's this corner's turn in a round. They go in order
// of site. A cell's corners all differ in site, so only one of them moves at a time.
fn rounds_seen(corner: CornerId, other: CornerId, round: Int) -> Int {
  if Int(other.site) < Int(corner.site) { round } else { round - 1 }
}

// This is none for a corner that the grid doesn't have.
fn fan_of(pairing: Pairing, corner: CornerId) -> Fan? {
  sides = mesh.sides_from(pairing, corner)
  if sides.is_empty() { none } else { sides.map(side => mesh.corners_after(pairing, side)) }
}

// Defines where a corner ends up.
pub spec fn place_of(recipe: Recipe, corner: CornerId) -> Spot {
  relaxed(recipe, corner, recipe.last_round())
}

// Defines where a corner is after some rounds, with nothing remembered.
pub spec fn relaxed(recipe: Recipe, corner: CornerId, rounds: Size) -> Spot {
  decreases (rounds, Int(corner.site), 2, 0)

  if rounds == 0 { return home(corner) }
  before = relaxed(recipe, corner, rounds - 1)
  fan = fan_of(recipe.pairing, corner) else return before
  nudge(before, seen_around(recipe, corner, rounds, fan), recipe.aim_in(rounds)) else before
}

spec fn seen_around(
  recipe: Recipe,
  corner: CornerId,
  round: Size,
  fan: [[CornerId; 3]],
) -> [[Spot; 3]] {
  require round > 0
  decreases (round, Int(corner.site), 1, fan.size)
  claim result.size == fan.size
  claim every at, others in fan { result[at] == seen(recipe, corner, round, others) }

  last = fan.last() else return []
  seen_around(recipe, corner, round, fan[..fan.size - 1]) + [seen(recipe, corner, round, last)]
}

// Where the other corners of a cell are when it's a corner's turn in a round.
spec fn seen(recipe: Recipe, corner: CornerId, round: Size, others: [CornerId; 3]) -> [Spot; 3] {
  require round > 0
  decreases (round, Int(corner.site), 0, 0)

  [
    relaxed(recipe, others[0], rounds_seen(corner, others[0], round)),
    relaxed(recipe, others[1], rounds_seen(corner, others[1], round)),
    relaxed(recipe, others[2], rounds_seen(corner, others[2], round)),
  ]
}

spec fn is_track_of(recipe: Recipe, corner: CornerId, track: Track) -> Bool {
  fan_of(recipe.pairing, corner) == some(track.fan)
    and every rounds, spot in track.spots { spot == relaxed(recipe, corner, rounds) }
}
