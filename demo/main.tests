import codec
import sha256
import system { Env, FakeEnv, FakeLog, FakeStdout, Log, Stdout }
import ../tests/unit_square { is_in_unit_square }

with Env = FakeEnv.new(), Log = FakeLog.new(), Stdout, Console = FakeStdout.new()

test "the demo prints the picture for seed 7 if it's given no seed" {
  Env.arguments = each([], ["7"])
  expect main() == 0
  expect Stdout.out.size == 333_890 and Stdout.out.utf8_lossy().count("<polygon") == 3665
  expect codec.hex(sha256.sha256(Stdout.out))
    == "c48020d3cf0c9f7afaa3d80dca16b4978b122f740406ad872be492fa7063d3f8"
}

test "the demo refuses any arguments but one whole number" {
  Env.arguments = each(["x"], ["1.5"], ["1", "2"])
  expect main() == 2
  expect Stdout.out.is_empty()
  expect Log.lines == ["the only argument is the seed, which is a whole number"]
}

test "a village has roads, houses and fields, and depends on its seed" {
  picture = picture_of(7).text()
  expect picture.starts_with("<svg") and picture.ends_with("</svg>")
  expect [road[0], roof[0], field[0]].all(block => picture.contains(block.color))
  expect picture != picture_of(8).text()
}

// The shapes of one color, as they're read back from a picture.
fn shapes_in(picture: Str, color: Str) -> List<Quad> {
  picture.lines().filter(line => line.contains(color)).map(line => {
    (_, after) = line.cut_text("points=")
    numbers = (after else panic("it's a polygon")).split_in(ascii_set("'\", "))
      .filter_map(word => word.to_float())
    [a, b, c, d] =
      [0, 2, 4, 6].map(at => vec2(numbers[at], -numbers[at + 1])) else panic("it has four")
    Quad { corners: [a, b, c, d] }
  })
}

fn covers(shapes: [Quad], point: Point) -> Bool {
  shapes.any(shape => {
    (shape.corners[0] - point).length() < 3.0
      and shape.unbend(point) is some(art)
      and is_in_unit_square(art, margin: 0.001)
  })
}

test "the ground fills the picture, out to its edges" {
  picture = picture_of(each(7, 8)).text()
  expect picture.contains(`viewBox="-19 -19 38 38"`)
  ground = greens.flat_map(green => shapes_in(picture, green))
  for at in 0..20 * 20 {
    expect covers(ground, vec2(F64(at % 20), F64(at / 20)) * 2.0 - 19.0)
  }
}

test "the wall goes all round the town, and is open just where a road passes" {
  seed = each(7, 8, 9)
  picture = picture_of(seed).text()
  paving = shapes_in(picture, road[0].color).filter(shape => shape.area() > 0.2)
  (walls, towers) = (shapes_in(picture, wall[0].color), shapes_in(picture, gate[0].color))
  var village = Village(seed), gates = 0
  points = find_town(edit village.grid).outer.points
  for at, from in points {
    way = points[(at + 1) % points.size] - from
    is_gate = covers(paving, from + way * 0.5)
    expect covers(walls, from + way * 0.5) != is_gate
    for share in [0.1, 0.9] {
      expect covers(if is_gate { towers } else { walls }, from + way * share)
    }

    if is_gate { gates += 1 }
  }

  expect gates > 0 and towers.size == 2 * gates
}

// Points along the middle of the wall, and along its two faces, with those of the towers.
fn along_the_wall(picture: Str) -> List<Point> {
  (shapes_in(picture, wall[0].color) + shapes_in(picture, gate[0].color)).flat_map(shape => {
    List.filled_by(3 * 13, at => shape.bend(vec2(F64(at / 3) / 12.0, F64(at % 3) / 2.0)))
  })
}

fn expect_wall_is_clear(seed: Int) {
  picture = picture_of(seed).text()
  ponds = shapes_in(picture, pond[0].color)
  paths = shapes_in(picture, path.color).filter(shape => shape.area() < 0.2)
  expect paths.size == shapes_in(picture, roof[0].color).size
  for point in along_the_wall(picture) {
    expect not covers(ponds, point)
    expect not covers(paths, point)
  }

  expect_roofs_are_clear(picture)
}

test "the wall misses the roofs, the ponds, and the paths from houses to their roads" {
  expect_wall_is_clear(each(0..=20))
}

test "towers that lean far out miss the roofs, the ponds and the paths" {
  expect_wall_is_clear(each(239, 537, 2320))
}

test "with seed 12, the wall leaves room for ponds and houses" {
  picture = picture_of(12).text()
  expect picture.contains(pond[0].color) and picture.contains(roof[0].color)
}

// In the picture's thousandths of a unit, so that this is exact.
fn turn(a: Point, b: Point, c: Point) -> F64 {
  ((b - a) * 1000.0).map(F64.round).cross(((c - a) * 1000.0).map(F64.round))
}

// Two shapes overlap if their sides cross, or if one has a corner inside the other.
fn overlap(one: Quad, other: Quad) -> Bool {
  if (one.corners[0] - other.corners[0]).length() > 4.0 { return false }
  has_inside(one, other.corners) or has_inside(other, one.corners) or [0, 1, 2, 3].any(ours => {
    [a, b, _, _] = one.turned(ours).corners
    [0, 1, 2, 3].any(theirs => {
      [c, d, _, _] = other.turned(theirs).corners
      turn(a, b, c) * turn(a, b, d) < 0.0 and turn(c, d, a) * turn(c, d, b) < 0.0
    })
  })
}

fn has_inside(quad: Quad, points: [Point]) -> Bool {
  points.any(point => {
    [0, 1, 2, 3].all(at => turn(quad.corners[at], quad.corners[(at + 1) % 4], point) > 0.0)
  })
}

fn expect_roofs_are_clear(picture: Str) {
  walls = shapes_in(picture, wall[0].color) + shapes_in(picture, gate[0].color)
  for slope in shapes_in(picture, roof[0].color) + shapes_in(picture, roof[1].color) {
    expect not walls.any(shape => overlap(shape, slope))
  }
}

test "with seed 1, no wall or tower is on a roof, and the other houses stay" {
  picture = picture_of(1).text()
  expect_roofs_are_clear(picture)
  expect shapes_in(picture, roof[0].color).size >= 132
}

test "no wall or tower is on a roof with any seed" (seed: Int) {
  set_time_limit(120s)
  expect_roofs_are_clear(picture_of(seed).text())
}

test "no wall or tower is on a roof that's only clear until the picture is rounded" {
  expect_roofs_are_clear(picture_of(each(26, 154, 186)).text())
}

test "every house that's clear of the wall is kept" {
  seed = each(1, 7, 12)
  picture = picture_of(seed).text()
  walls = shapes_in(picture, wall[0].color) + shapes_in(picture, gate[0].color)

  // These are the same village's tiles, as they'd be with no wall.
  var unwalled = Village(seed)
  tiles = unwalled.layers().tiles
  for at, tile in tiles {
    if tile.color != roof[0].color { continue }
    path_and_roof = tiles[at - 1..at + 2]
    is_clear = path_and_roof.all(part => not walls.any(shape => overlap(shape, part.quad)))
    expect picture.contains(polygon(tile).text()) == is_clear
  }
}

test "a house is kept if the wall only grazes its path once the picture is rounded" {
  expect picture_of(72).text().contains("3.640,8.062 3.899,8.082 3.577,7.428 3.363,7.435")
}
