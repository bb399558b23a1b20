// When the grid forgets corners, which changes no answer. It may do so at three times:
// - at the start of a call that gives cells (`trim_cache`)
// - now and then during the search of an area (`trim_during_search`)
// - before each batch of the corners of borders (`place_in_batches`).
part of quadgrid

fn Grid.trim_cache(edit self) { @trim_to(@cache_limit) }

// Trimming goes through all that's remembered, so a search only considers it this often.
const visits_between_trims = 1024

// A solid area adds about one corner for each visit, and so keeps them all. A thin one leaves
// dozens that are partly nudged, so a long one has to forget as it goes.
const corners_kept_per_visit = 2

fn Grid.trim_during_search(edit self, visited: Size) {
  if visited % visits_between_trims != 0 { return }
  @trim_to(max(@cache_limit, corners_kept_per_visit * visited))
}

// Where some corners are. Taken row by row, a wide map's corners would be forgotten between one row
// and the next, so they go in batches that lie close together.
fn Grid.place_in_batches(edit self, take corners: List<CornerId>) -> Map<CornerId, Spot> {
  claim are_true_places(@recipe(), result)
  claim @is_like(old self)

  var places = Map<CornerId, Spot>()
  for batch in batches.split(corners, @batch_span()) {
    @trim_cache()
    for corner in batch { places[corner] = @relaxation.place(corner) }
  }

  places
}

// A corner depends on those within about three units for each round. A batch is wider than that, so
// that little of its work is for its surroundings, which may be forgotten after it.
const span_per_round = 8
const span_with_no_rounds = 24

// How many units wide or tall a batch may be.
fn Grid.batch_span(self) -> Size {
  span_with_no_rounds + span_per_round * @recipe().last_round()
}

// Once more than `limit` corners have been added, this keeps at most that many. A job is the work
// between two calls of this. The first job's corners don't count as added, or one that needs more
// than the limit would have to start from nothing every time.
fn Grid.trim_to(edit self, limit: Size) {
  size = @relaxation.size()
  if size == 0 { return }
  after_first_job = @size_after_first_job else size
  if size - after_first_job <= limit {
    @size_after_first_job = after_first_job
  } else {
    @relaxation.keep_at_most(limit)
    @size_after_first_job = none
  }
}

spec fn are_true_places(recipe: Recipe, places: Map<CornerId, Spot>) -> Bool {
  opaque
  every corner, spot in places { spot == place_of(recipe, corner) }
}
