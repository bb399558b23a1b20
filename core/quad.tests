import ../tests/unit_square { is_in_unit_square }

const square = Quad { corners: [vec2(1.0, 1.0), vec2(3.0, 1.0), vec2(3.0, 3.0), vec2(1.0, 3.0)] }
const kite = Quad { corners: [vec2(0.0, 0.0), vec2(1.0, 0.0), vec2(3.0, 3.0), vec2(0.0, 1.0)] }
const wedge = Quad { corners: [vec2(0.1, 0.3), vec2(5.3, 0.3), vec2(2.9, 1.7), vec2(2.6, 1.7)] }
const clockwise = Quad { corners: [vec2(0.0, 0.0), vec2(0.0, 1.0), vec2(3.0, 3.0), vec2(1.0, 0.0)] }

test "artwork's corners land exactly on the shape's" {
  quad = each(square, kite, wedge)
  for at, art in [vec2(0.0, 0.0), vec2(1.0, 0.0), vec2(1.0, 1.0), vec2(0.0, 1.0)] {
    expect quad.bend(art) == quad.corners[at]
  }
}

expect square.bend(vec2(0.25, 0.75)) == vec2(1.5, 2.5)
expect kite.center() == vec2(1.0, 1.0)
expect square.area() == 4.0 and kite.area() == 3.0 and clockwise.area() == 3.0

test "unbending undoes bending" (x: u8, y: u8, turns: Int) {
  art = vec2(F64(x), F64(y)) / 255.0
  for shape in [square, kite, wedge, clockwise] {
    quad = shape.turned(turns)
    expect quad.unbend(quad.bend(art)) is some(back) and (back - art).length() < 1e-12
  }
}

test "a point outside the shape is outside the artwork" {
  expect square.unbend(vec2(5.0, 0.0)) == vec2(2.0, -0.5)
  expect kite.unbend(vec2(-1.0, -1.0)) is none
  expect square.unbend(vec2(F64.infinity(), 0.0)) is none
}

test "a point that's too far away to work out isn't in the artwork" {
  expect kite.unbend(vec2(0.0, -1e160)) is none
}

type Exponent = Int where 1 <= it <= 308

test "no distant point is in the artwork" (exponent: Exponent, east: i8, north: i8) {
  if east == 0 and north == 0 { return }
  way = vec2(F64(east), F64(north))
  for shape in [square, kite, wedge, clockwise] {
    for turns in 0..4 {
      quad = shape.turned(turns)
      point = quad.corners[0] + way * F64(10.0).powi(exponent)
      art = quad.unbend(point) else continue
      expect art.is_finite() and not is_in_unit_square(art)
    }
  }
}

test "turning stands the artwork on another side" {
  expect square.turned(1).bend(vec2(0.5, 0.0)) == vec2(3.0, 2.0)
  expect square.turned(-1) == square.turned(3) and square.turned(4) == square
}

test "a point within a tick of any shape unbends onto its edge, and a farther one doesn't" {
  expect square.unbend(vec2(0.9999995, 2.0)) == vec2(0.0, 0.5)
  expect square.unbend(vec2(3.0000005, 3.0000005)) == vec2(1.0, 1.0)
  expect square.unbend(vec2(0.999998, 2.0)) is some(art)
    and art.y == 0.5
    and (art.x + 0.000001).abs() <= 1e-12
}
