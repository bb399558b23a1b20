// This isn't in helpers.tests, since a script in test/ uses it too.
import vectors { Vec2 }

// Whether a point of artwork is in the unit square, ends included, or within a margin of it.
pub fn is_in_unit_square(art: Vec2<F64>, margin: F64 = 0.0) -> Bool {
  -margin <= art.x <= 1.0 + margin and -margin <= art.y <= 1.0 + margin
}
