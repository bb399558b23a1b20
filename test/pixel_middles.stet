// Unbends the middle of every pixel of a large view, which is too many for an unoptimized test.
import quadgrid { Grid, Options }
import vectors { vec2 }

fn main() -> u8 {
  var grid = Grid(7, Options { pixels_per_unit: 16 }), outside = 0
  for at in 0..640 * 640 {
    point = (vec2(F64(at % 640), F64(at / 640)) + 0.5) / 16.0
    art = grid.cell_at(point).quad.unbend(point)
    if not (art is some(it) and 0.0 <= it.x <= 1.0 and 0.0 <= it.y <= 1.0) { outside += 1 }
  }

  if outside == 0 { return 0 }
  Log.line("{outside} pixels are outside their artwork")
  1
}
