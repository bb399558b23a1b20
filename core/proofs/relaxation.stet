// Proves that relaxing keeps every cell convex, by induction over the turns of every round.
part of relaxation

pub proof fn cells_stay_convex(recipe: Recipe, cell: CellId, corners: [CornerId; 4]) {
  require cell.has_headroom(),
    mesh.is_cell(recipe.pairing, cell),
    mesh.corners(recipe.pairing, cell) == corners
  claim is_convex(
    place_of(recipe, corners[0]),
    place_of(recipe, corners[1]),
    place_of(recipe, corners[2]),
    place_of(recipe, corners[3]),
  )

  if recipe.last_round() == 0 {
    starts_convex(recipe.pairing, cell, corners)
  } else {
    cells_are_convex_midway(recipe, cell, corners, recipe.last_round(), 6)
  }
}

pub proof fn cells_are_convex_midway(
  recipe: Recipe,
  cell: CellId,
  corners: [CornerId; 4],
  round: Size,
  turns: Size,
) {
  require cell.has_headroom(),
    mesh.is_cell(recipe.pairing, cell),
    mesh.corners(recipe.pairing, cell) == corners
  require round > 0
  decreases round
  claim is_convex_midway(recipe, corners[0], corners[1], corners[2], corners[3], round, turns)

  if round == 1 {
    starts_convex(recipe.pairing, cell, corners)
  } else {
    cells_are_convex_midway(recipe, cell, corners, round - 1, 6)
  }

  sites_differ(recipe.pairing, cell, corners)
  is_in_fan(recipe.pairing, cell, corners, 0)
  is_in_fan(recipe.pairing, cell, corners, 1)
  is_in_fan(recipe.pairing, cell, corners, 2)
  is_in_fan(recipe.pairing, cell, corners, 3)
  round_keeps_convex(recipe, corners[0], corners[1], corners[2], corners[3], round, turns)
}

proof fn starts_convex(pairing: Pairing, cell: CellId, corners: [CornerId; 4]) {
  require cell.has_headroom(), mesh.corners(pairing, cell) == corners
  claim is_convex(home(corners[0]), home(corners[1]), home(corners[2]), home(corners[3]))

  cases cell.direction
}

pub spec fn take_turns(a: CornerId, b: CornerId, c: CornerId, d: CornerId) -> Bool {
  a.site != b.site
    and a.site != c.site
    and a.site != d.site
    and b.site != c.site
    and b.site != d.site
    and c.site != d.site
}

pub proof fn sites_differ(pairing: Pairing, cell: CellId, corners: [CornerId; 4]) {
  require cell.has_headroom(), mesh.corners(pairing, cell) == corners
  claim take_turns(corners[0], corners[1], corners[2], corners[3])
}

// Whether corner a, if it's ever nudged, looks at the cell that goes on through b, c and d.
spec fn watches(pairing: Pairing, a: CornerId, b: CornerId, c: CornerId, d: CornerId) -> Bool {
  fan = fan_of(pairing, a) else return true
  fan.has([b, c, d])
}

proof fn is_in_fan(pairing: Pairing, cell: CellId, corners: [CornerId; 4], at: SideIndex) {
  require cell.has_headroom(), mesh.is_cell(pairing, cell), mesh.corners(pairing, cell) == corners
  claim watches(
    pairing,
    corners[at],
    corners[(at + 1) % 4],
    corners[(at + 2) % 4],
    corners[(at + 3) % 4],
  )

  mesh.corner_knows_its_cells(pairing, cell.side(at))
}

// Where a corner is when the first few sites have had their turns in a round.
pub spec fn midway(recipe: Recipe, corner: CornerId, round: Size, turns: Int) -> Spot {
  require round > 0

  relaxed(recipe, corner, if Int(corner.site) < turns { round } else { round - 1 })
}

pub spec fn is_convex_midway(
  recipe: Recipe,
  a: CornerId,
  b: CornerId,
  c: CornerId,
  d: CornerId,
  round: Size,
  turns: Int,
) -> Bool {
  require round > 0

  is_convex(
    midway(recipe, a, round, turns),
    midway(recipe, b, round, turns),
    midway(recipe, c, round, turns),
    midway(recipe, d, round, turns),
  )
}

proof fn round_keeps_convex(
  recipe: Recipe,
  a: CornerId,
  b: CornerId,
  c: CornerId,
  d: CornerId,
  round: Size,
  turns: Size,
) {
  require round > 0, take_turns(a, b, c, d), is_convex_midway(recipe, a, b, c, d, round, 0)
  require watches(recipe.pairing, a, b, c, d), watches(recipe.pairing, b, c, d, a)
  require watches(recipe.pairing, c, d, a, b), watches(recipe.pairing, d, a, b, c)
  decreases turns
  claim is_convex_midway(recipe, a, b, c, d, round, turns)

  if turns == 0 { return }
  round_keeps_convex(recipe, a, b, c, d, round, turns - 1)
  if Int(a.site) == turns - 1 { turn_keeps_convex(recipe, a, b, c, d, round) }
  if Int(b.site) == turns - 1 { turn_keeps_convex(recipe, b, c, d, a, round) }
  if Int(c.site) == turns - 1 { turn_keeps_convex(recipe, c, d, a, b, round) }
  if Int(d.site) == turns - 1 { turn_keeps_convex(recipe, d, a, b, c, round) }
}

proof fn turn_keeps_convex(
  recipe: Recipe,
  a: CornerId,
  b: CornerId,
  c: CornerId,
  d: CornerId,
  round: Size,
) {
  require round > 0, take_turns(a, b, c, d), watches(recipe.pairing, a, b, c, d)
  require is_convex_midway(recipe, a, b, c, d, round, Int(a.site))
  claim is_convex_midway(recipe, a, b, c, d, round, Int(a.site) + 1)

  // This cell is among those that the nudge was shown, and it keeps all of those convex.
  if fan_of(recipe.pairing, a) is some(fan) and fan.find([b, c, d]) is some(at) {
    cells = seen_around(recipe, a, round, fan)
    prove cells[at] == seen(recipe, a, round, [b, c, d])
  }
}
