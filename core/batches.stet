// Splits corners into batches that each lie close together, whatever shape they make.
import ./geometry { home, ticks_per_unit }
import ./ids { CornerId }
import ./rect

// Halves the corners across their longer way, until no batch is over `span` units wide or tall. So
// a strip is taken from end to end, and batches that come close together mostly lie close together.
pub fn split(take corners: List<CornerId>, span: Size) -> List<List<CornerId>> {
  bounds = rect.around(corners.map(home)) else return []
  (width, height) = (bounds.east - bounds.west, bounds.north - bounds.south)
  if max(width, height) <= span * ticks_per_unit { return [corners] }

  var near = List<CornerId>(), far = List<CornerId>()
  for corner in take corners {
    spot = home(corner)
    offset = if width > height { spot.x - bounds.west } else { spot.y - bounds.south }
    if offset <= max(width, height) / 2 { near.push(corner) } else { far.push(corner) }
  }

  // allow(may-not-terminate): each level halves the longer way, so there are about 70 at most.
  split(near, span) + split(far, span)
}
