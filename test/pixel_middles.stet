// Unbends the middle of every pixel of a large view, which is too many for an unoptimized test.
import quadgrid { Grid, Options }
import vectors { vec2 }
import ../tests/unit_square { is_in_unit_square }

fn main() -> u8 {
  var grid = Grid(7, Options { pixels_per_unit: 16 }), outside = 0
  for at in 0..640 * 640 {
    point = (vec2(F64(at % 640), F64(at / 640)) + 0.5) / 16.0
    art = grid.cell_at(point).quad.unbend(point)
    if not (art is some(it) and is_in_unit_square(it)) { outside += 1 }
  }

  if outside == 0 { return 0 }
  Log.line("{outside} pixels are outside their artwork")
  1
}
