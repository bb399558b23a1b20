// Proves that pixels leave the rounds as they were, and then move a corner only to its nearest one.
part of relaxation

pub proof fn corner_goes_to_its_pixel(recipe: Recipe, corner: CornerId) {
  spec before = place_of(without_pixels(recipe), corner)
  spec after = place_of(recipe, corner)
  claim after == before
    or recipe.pixels_per_unit is some(pixels) and is_nearest_pixel(after, before, pixels)

  rounds_ignore_pixels(recipe, corner, recipe.rounds)
}

spec fn without_pixels(recipe: Recipe) -> Recipe { Recipe { ..recipe, pixels_per_unit: none } }

proof fn rounds_ignore_pixels(recipe: Recipe, corner: CornerId, rounds: Size) {
  require rounds <= recipe.rounds
  decreases (rounds, Int(corner.site), 1, 0)
  claim relaxed(recipe, corner, rounds) == relaxed(without_pixels(recipe), corner, rounds)

  if rounds == 0 { return }
  rounds_ignore_pixels(recipe, corner, rounds - 1)
  if fan_of(recipe.pairing, corner) is some(fan) { fan_ignores_pixels(recipe, corner, rounds, fan) }
}

proof fn fan_ignores_pixels(recipe: Recipe, corner: CornerId, round: Size, fan: [[CornerId; 3]]) {
  require 0 < round <= recipe.rounds
  decreases (round, Int(corner.site), 0, fan.size)
  claim seen_around(recipe, corner, round, fan)
    == seen_around(without_pixels(recipe), corner, round, fan)

  [b, c, d] = fan.last() else return
  fan_ignores_pixels(recipe, corner, round, fan[..fan.size - 1])

  // Each of the three had its last nudge in an earlier turn.
  rounds_ignore_pixels(recipe, b, rounds_seen(corner, b, round))
  rounds_ignore_pixels(recipe, c, rounds_seen(corner, c, round))
  rounds_ignore_pixels(recipe, d, rounds_seen(corner, d, round))
}
