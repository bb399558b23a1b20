import ./geometry { home }
import ./ids { CornerId }

type Reach = Int where 0 <= it <= 150
data Place { x: Reach, y: Reach }
type Places = List<Place> where it.size <= 6

fn Place.point(self) -> Point { vec2(F64(@x), F64(@y)) }

// The vertices whose cells would be in an area even if they drifted by a step, in any direction.
fn deep_vertices(area: Area) -> Int {
  var count = 0
  for r in -45..125 {
    for q in -70..110 {
      spot = home(CornerId { q, r, site: :vertex })
      if area.holds(Rect(spot, spot).grown(18 * geometry.column_width)) { count += 1 }
    }
  }

  count
}

test "an area is only sure of the cells of vertices that are deep inside it" (places: Places) {
  points = places.map(place => place.point())
  area = plot(points)
  expect area.fewest_cells(1) <= 3 * deep_vertices(area)
}

test "a window or a disc is sure of a good part of its area, and no more than it has" {
  (view, board) = (window(vec2(0.0, 0.0), vec2(192.0, 128.0)), disc(vec2(90.0, 90.0), 96.0))
  expect 192 * 128 / 3 < view.fewest_cells(1) <= 3 * deep_vertices(view)
  expect 3 * 96 * 96 / 3 < board.fewest_cells(1) <= 3 * deep_vertices(board)
}

test "what's outside a plot doesn't count, even if the outline goes round it" {
  square: List<Point> = [vec2(0.0, 0.0), vec2(1e6, 0.0), vec2(1e6, 1e6), vec2(0.0, 1e6)]
  expect plot(square).fewest_cells(146) > 400_000_000_000
  expect plot(square + square).fewest_cells(146) == 0
  expect plot([square[0], square[2], square[2] + 1.0]).fewest_cells(146) == 0
}
