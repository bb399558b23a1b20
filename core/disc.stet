// Discs, with exact edges.
import vectors { vec2 }
import ./geometry { Spot, column_width, row_height }
import ./rect { Rect }

// With a negative radius, it has nothing.
pub data Disc { middle: Spot, radius: Int }

pub fn Disc.has(self, spot: Spot) -> Bool {
  (x, y, radius) = (i128(spot.x - @middle.x), i128(spot.y - @middle.y), i128(@radius))
  radius >= 0 and x * x + y * y <= radius * radius
}

pub fn Disc.touches(self, rect: Rect) -> Bool { @has(rect.nearest_to(@middle)) }

// Its middle, and the spots where it comes nearest to each side of the grid's range.
pub fn Disc.outermost(self) -> List<Spot> {
  var spots: List<Spot> = [@middle]
  if @radius < 0 { return spots }
  slant = vec2(F64(row_height), F64(column_width)).normalize_or_zero() * F64(@radius)
  (x, y) = (toward_zero(slant.x), toward_zero(slant.y))
  for (east, north) in [(0, @radius), (0, -@radius), (x, -y), (-x, y)] {
    spots.push(Spot { x: @middle.x + east, y: @middle.y + north })
  }

  spots
}

fn toward_zero(ticks: F64) -> Int { ticks.trunc().to_int() else panic("it's within the radius") }
