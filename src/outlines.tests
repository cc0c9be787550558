import random { Rng }
import ./geometry { map_reach }

fn polygon(corners: [(Int, Int)]) -> Outline { Outline(corners.map(((x, y)) => Point { x, y })) }

fn rectangle(x: Int, y: Int, width: Int, depth: Int) -> Outline {
  polygon([(x, y), (x + width, y), (x + width, y + depth), (x, y + depth)])
}

fn are_joined(a: Outline, b: Outline) -> Bool {
  expect a.shares_wall(b) == b.shares_wall(a)
  a.shares_wall(b)
}

fn house() -> Outline { rectangle(0, 0, 10_000, 10_000) }

test "all of a wall can be shared, or any part of it" {
  expect are_joined(house(), rectangle(10_000, each(0, 4_000, 9_999, -9_999), 10_000, 10_000))
  expect are_joined(house(), rectangle(3_000, 10_000, 2_000, 2_000))
}

test "a corner isn't a wall" {
  expect not are_joined(house(), rectangle(10_000, 10_000, 10_000, 10_000))
  expect not are_joined(house(), polygon([(10_000, 5_000), (15_000, 0), (15_000, 10_000)]))
}

test "a gap of up to 2 cm is closed, if it's at least 10 cm long" {
  expect are_joined(house(), rectangle(10_020, each(0, 9_900), 10_000, 10_000))
  expect not are_joined(house(), rectangle(10_021, 0, 10_000, 10_000))
  expect not are_joined(house(), rectangle(10_001, 9_901, 10_000, 10_000))
}

test "a slanted wall is shared although its corners were rounded" {
  wedge = polygon([(0, 0), (30_000, 10_000), (0, 10_000)])
  expect are_joined(wedge, polygon([(10_000, 3_333), (20_000, 6_666), (20_000, 0)]))
  expect not are_joined(wedge, polygon([(10_000, 3_233), (20_000, 6_566), (20_000, 0)]))
}

test "outlines that overlap are joined" {
  expect are_joined(house(), house())
  expect are_joined(house(), rectangle(4_000, 4_000, 2_000, 2_000))
  expect are_joined(house(), rectangle(-5_000, 4_000, 20_000, 2_000))
}

test "a shed in the bay of a U-shaped building stands alone" {
  u = [(0, 0), (9, 0), (9, 9), (7, 9), (7, 2), (2, 2), (2, 9), (0, 9)]
  expect not are_joined(
    polygon(u.map(((x, y)) => (x * meter, y * meter))),
    rectangle(3_000, 3_000, 2_000, 6_000),
  )
}

test "the largest outlines are compared in the map's corner" {
  (x, y) = (map_reach - max_width, -map_reach)
  expect are_joined(
    rectangle(x, y, max_width, max_width),
    rectangle(x - max_width, y, max_width, max_width),
  )
}

test "rectangles on a grid are joined if they have more than a point in common, however it's turned" {
  (cosine, sine) = each((1_000, 0), (800, 600), (-280, 960))
  fixed = turned_rectangle(3, 3, 3, 3, cosine, sine)
  for x in 0..8 {
    for y in 0..8 {
      for width in 1..6 {
        for depth in 1..6 {
          (across, along) = (min(x + width, 6) - max(x, 3), min(y + depth, 6) - max(y, 3))
          have_more_than_a_point = across >= 0 and along >= 0 and across + along > 0
          expect are_joined(fixed, turned_rectangle(x, y, width, depth, cosine, sine))
            == have_more_than_a_point
        }
      }
    }
  }
}

fn turned_rectangle(x: Int, y: Int, width: Int, depth: Int, cosine: Int, sine: Int) -> Outline {
  corners = rectangle(x, y, width, depth).corners
  polygon(corners.map(at => (at.x * cosine - at.y * sine, at.x * sine + at.y * cosine)))
}

test "repeated corners are dropped" {
  expect polygon([(0, 0), (5, 0), (5, 0), (0, 5), (0, 0)]) == polygon([(0, 0), (5, 0), (0, 5)])
}

test "a flawed outline is refused" {
  expect polygon([]) fails :no_area
  expect polygon([(1, 1), (1, 1), (1, 1)]) fails :no_area
  expect polygon([(0, 0), (1, 1), (5, 5)]) fails :no_area
  expect rectangle(0, 0, 1, max_width + 1) fails :too_wide
  expect polygon(List.filled_by(max_corners + 1, i => (Int(i), i * i))) fails :too_many_corners
}

// A plain model of contact. A shape is a fan of triangles around its first corner, and two shapes
// have more than a point in common if two of their triangles do.
type Corner = (Int, Int)
type Triangle = [Corner; 3]

// This is positive if the three go counterclockwise.
fn turn(a: Corner, b: Corner, c: Corner) -> Int {
  (b.0 - a.0) * (c.1 - a.1) - (b.1 - a.1) * (c.0 - a.0)
}

fn fan(shape: [Corner]) -> List<Triangle> {
  List.filled_by(shape.size - 2, i => [shape[0], shape[i + 1], shape[i + 2]])
}

fn covers(triangle: Triangle, point: Corner) -> Bool {
  [0, 1, 2].all(i => turn(triangle[i], triangle[(i + 1) % 3], point) >= 0)
}

// Whether one has a side with all of the other beyond it. A margin of 0 lets them touch.
fn are_parted(a: Triangle, b: Triangle, margin: Int) -> Bool {
  [(a, b), (b, a)].any(((one, other)) => {
    [0, 1, 2].any(i => other.all(point => turn(one[i], one[(i + 1) % 3], point) <= -margin))
  })
}

fn share_more_than_a_point(a: Triangle, b: Triangle) -> Bool {
  common = [a[0], a[1], a[2], b[0], b[1], b[2]].filter(it => covers(a, it) and covers(b, it))
  not are_parted(a, b, 0) or common.any(point => point != common[0])
}

// A shape of three to five of these points, which needn't be convex.
fn random_shape(edit rng: Rng, points: [Corner]) -> List<Corner> {
  loop {
    shape = rng.sample(points, 3 + rng.below(min(3, points.size - 2)))
    triangles = fan(shape)
    if triangles.all(a => {
      turn(a[0], a[1], a[2]) > 0 and triangles.all(b => a == b or are_parted(a, b, 0))
    }) {
      return shape
    }
  }
}

fn in_meters(shape: [Corner]) -> List<Corner> { shape.map(((x, y)) => (x * meter, y * meter)) }

// The same outline from another corner, perhaps the other way around.
fn redrawn(edit rng: Rng, shape: [Corner]) -> Outline {
  first = rng.below(shape.size)
  var corners = shape[first..] + shape[..first]
  if rng.chance(0.5) { corners.reverse() }
  polygon(corners)
}

test "shapes with any ground or length of edge in common are joined" (seed: u64) {
  var rng = random.new(seed)

  // The grid is coarse, so that corners often fall on the other shape's edges and corners.
  grid: List<Corner> = List.filled_by(25, i => (i % 5, i / 5))
  for _ in 0..30 {
    first = random_shape(edit rng, grid)
    covered = grid.filter(point => fan(first).any(triangle => covers(triangle, point)))
    second = random_shape(edit rng, if rng.chance(0.3) { covered } else { grid })
    (a, b) = (redrawn(edit rng, in_meters(first)), redrawn(edit rng, in_meters(second)))
    if fan(first).any(one => fan(second).any(other => share_more_than_a_point(one, other))) {
      expect are_joined(a, b)
    } else if fan(first).all(one => fan(second).all(other => are_parted(one, other, 1))) {
      expect not are_joined(a, b)
    }
  }
}
