import ./ids { Site }

data Place { q: i32, r: i32, site: Site, is_near: Bool }

fn Place.corner(self) -> CornerId {
  (q, r) = if @is_near { (@q % 20, @r % 20) } else { (@q, @r) }
  CornerId { q, r, site: @site }
}

test "each corner is in one batch, and no batch is too wide or too tall" (
  places: List<Place>,
  span: u8,
) {
  corners = places.map(place => place.corner())
  batches = split(corners, span)
  expect batches.sum(batch => batch.size) == corners.size
  expect Set.of(batches.flat_map(batch => batch)) == Set.of(corners)
  for batch in batches {
    for a in batch.map(home) {
      for b in batch.map(home) {
        expect max(a.x - b.x, a.y - b.y) <= Int(span) * ticks_per_unit
      }
    }
  }
}
