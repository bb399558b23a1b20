// Laws about a grid as a whole, which an importer's proofs can use too. Those about calls that edit
// a grid can't be `proof fn`s, and are in proved.stet.
part of quadgrid

// Every point within two billion units is in exactly one cell. This doesn't rely on any search.
pub proof fn every_point_is_in_one_cell(grid: Grid, point: Point) {
  claim if to_spot(point) is some(spot) and spot.is_within(2_000_000_000) {
    any id: CellId { grid.is_only_owner(id, spot) }
  }

  spot = to_spot(point) else return
  if not spot.is_within(2_000_000_000) { return }
  tiling.cells_leave_no_gap(grid.recipe(), spot)
  prove every id: CellId {
    if id.is_in_reach()
        and mesh.is_cell(grid.pairing(), id)
        and grid.covers(grid.corners_of(id), spot) {
      grid.is_only_owner(id, spot)
    }
  } by {
    tiling.owner_is_the_only_one(grid.recipe(), id, spot)
  }
}

spec fn Grid.is_only_owner(self, id: CellId, spot: Spot) -> Bool {
  @has(id) and every other: CellId {
    if @has(other) { @covers(@corners_of(other), spot) == (other == id) }
  }
}

// Pixels put a corner on the one that's nearest to where it is without them, or else leave it
// there.
pub proof fn pixels_only_round_corners(seed: Int, options: Options, corner: CornerId) {
  spec before = Grid(seed, Options { ..options, pixels_per_unit: none }).place_of(corner)
  spec after = Grid(seed, options).place_of(corner)
  claim if options.pixels_per_unit is some(pixels) {
    after == before or geometry.is_nearest_pixel(after, before, pixels)
  }

  relaxation.corner_goes_to_its_pixel(Grid(seed, options).recipe(), corner)
}

// Pixels change no id, no neighbor and no cell's patch. A row is settled by its steps across sides.
pub proof fn pixels_change_no_id(seed: Int, options: Options, side: Side) {
  spec grid = Grid(seed, options)
  spec plain = Grid(seed, Options { ..options, pixels_per_unit: none })
  claim grid.has(side.cell) == plain.has(side.cell)
  claim if grid.has(side.cell) { grid.corners_of(side.cell) == plain.corners_of(side.cell) }
  claim if grid.has(side.cell) { grid.patch_of(side.cell) == plain.patch_of(side.cell) }
  claim (grid.across(side) succeeds) == (plain.across(side) succeeds)
  claim if grid.across(side) returns beyond { plain.across(side) == beyond }
}

// A step from any cell but the very last ones in range succeeds, and so does the step back.
pub proof fn stepping_back_returns(grid: Grid, side: Side) {
  spec reach = max(side.cell.q.abs(), side.cell.r.abs())
  claim if grid.has(side.cell) and reach < 1 << 30 { grid.across(side) succeeds }
  claim if grid.across(side) returns beyond {
    beyond.cell != side.cell and grid.across(beyond) == side
  }

  if side.cell.is_in_range() and mesh.is_cell(grid.pairing(), side.cell) returns true {
    mesh.crossing_back_returns(grid.pairing(), side)
  }
}
