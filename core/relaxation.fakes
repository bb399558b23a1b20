// Lets the grid's tests see what it remembers, which changes no answer.

// The corners whose places are known after some rounds. With 0, that's all that are remembered.
pub fn known_after(relaxation: Relaxation, rounds: Size) -> Set<CornerId> {
  var known = Set<CornerId>()
  for corner, track in relaxation.tracks {
    if rounds < track.spots.size { known.add(corner) }
  }

  known
}
