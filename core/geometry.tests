fn at(x: F64, y: F64) -> Spot {
  Spot { x: whole_ticks(x * F64(ticks_per_unit)), y: whole_ticks(y * F64(ticks_per_unit)) }
}

const square = [at(1.0, 0.0), at(1.0, 1.0), at(0.0, 1.0)]

test "a corner of a unit square stays where it is" {
  expect nudge(at(0.0, 0.0), [square], :squares) == at(0.0, 0.0)
}

test "a corner that's out of place ends up much nearer to it" {
  x = each(-0.3, 0.0, 0.3)
  moved = nudge(at(x, 0.3), [square], :squares) else panic("the nudge is safe")
  expect way(at(0.0, 0.0), moved).length() < way(at(0.0, 0.0), at(x, 0.3)).length() / 2.0
}

test "a nudge that would make a cell concave is refused" {
  // The large cells pull the corner north-east, through the far side of the shallow one.
  large = [at(2.0, 0.0), at(2.0, 2.0), at(0.0, 2.0)]
  shallow = [at(0.75, -0.65), at(0.6, 0.6), at(-0.65, 0.75)]
  expect nudge(at(0.0, 0.0), [large, large], :squares) is not none
  expect nudge(at(0.0, 0.0), [large, large, shallow], :squares) is none
}

test "a corner goes to the nearest pixel, and from halfway to the east or north" {
  (from, to) = each((0.124, 0.0), (0.125, 0.25), (-0.125, 0.0), (-0.126, -0.25), (-0.375, -0.25))
  expect nudge(at(from, 0.0), [square], :pixel(4)) == at(to, 0.0)
  expect nudge(at(0.0, from), [square], :pixel(4)) == at(0.0, to)
}

test "a nudge to a pixel is refused if it would put two sides in line" {
  expect nudge(at(0.3, 0.3), [square], :pixel(4)) == at(0.25, 0.25)
  expect nudge(at(0.3, 0.3), [square], :pixel(2)) is none
}

test "a straight corner doesn't count as convex" {
  expect not stays_convex(at(0.5, 0.5), square)
  expect stays_convex(at(0.5, 0.499999), square)
}

type Ticks = Int where -1 << 53 <= it <= 1 << 53

test "a spot's point is exact" (x: Ticks, y: Ticks) {
  point = to_point(Spot { x, y })
  expect (point.x * 1_048_576.0).to_int() == x and (point.y * 1_048_576.0).to_int() == y
  expect to_spot(point) == Spot { x, y }
}

test "a point goes to the nearest spot" (x: i32, y: i32) {
  offset = vec2(each(-0.49, 0.49), each(-0.49, 0.49)) / 1_048_576.0
  expect to_spot(to_point(Spot { x, y }) + offset) == Spot { x, y }
}
