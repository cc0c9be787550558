import math { tau }
import random { Rng }
import ./geometry { map_reach }

fn new_outline(corners: [(Int, Int)]) -> Outline {
  Outline(corners.map(((x, y)) => Point { x, y }))
}

// This isn't tested for flaws, since walls are also found with outlines that were saved earlier.
fn polygon(shape: [(Int, Int)]) -> Outline {
  var corners = shape.map(((x, y)) => Point { x, y })
  corners.dedup()
  if corners.first() == corners.last() { _ = corners.pop() }
  Outline { bounds: Bounds.around(corners), corners }
}

fn rectangle(x: Int, y: Int, width: Int, depth: Int) -> Outline {
  polygon([(x, y), (x + width, y), (x + width, y + depth), (x, y + depth)])
}

fn are_joined(a: Outline, b: Outline) -> Bool {
  expect a.shares_wall(b) == b.shares_wall(a)
  a.shares_wall(b)
}

fn house() -> Outline { rectangle(0, 0, 10_000, 10_000) }

test "all of a wall can be shared, or any part of it" {
  expect are_joined(house(), rectangle(10_000, each(0, 4_000, 9_999, -9_999), 10_000, 10_000))
  expect are_joined(house(), rectangle(3_000, 10_000, 2_000, 2_000))
}

test "a corner isn't a wall" {
  expect not are_joined(house(), rectangle(10_000, 10_000, 10_000, 10_000))
  expect not are_joined(house(), polygon([(10_000, 5_000), (15_000, 0), (15_000, 10_000)]))
}

test "a gap of up to 2 cm is closed, if it's at least 10 cm long" {
  expect are_joined(house(), rectangle(10_020, each(0, 9_900), 10_000, 10_000))
  expect not are_joined(house(), rectangle(10_021, 0, 10_000, 10_000))
  expect not are_joined(house(), rectangle(10_001, 9_901, 10_000, 10_000))
}

test "a stretch can end in the middle of a wall" {
  // The gap widens by 1 mm in 10 cm, or a little faster.
  widening = [(10_019, 0), (20_000, 0)]
  expect are_joined(house(), polygon(widening + [(10_029, 1_000)]))
  expect not are_joined(house(), polygon(widening + [(10_029, 990)]))
}

test "the limits of 2 cm and 10 cm are exact on a slanted wall" {
  // Each step is 5 mm.
  fixed = turned_rectangle(0, 0, 2_000, 2_000, 4, 3)
  expect are_joined(fixed, turned_rectangle(2_004, 1_980, 2_000, 2_000, 4, 3))
  expect not are_joined(fixed, turned_rectangle(2_004, 1_981, 2_000, 2_000, 4, 3))
  expect not are_joined(fixed, turned_rectangle(2_005, 0, 2_000, 2_000, 4, 3))
}

test "a stretch goes on around a corner, even the outline's first" {
  // The stretch is 2 mm longer on the outside of the bend.
  (reach, is_shared) = each((48, true), (47, false))
  nook = [(-1, -1), (-1, 50), (-900, 50), (-900, -900), (reach, -900), (reach, -1)]
  expect are_joined(house(), polygon(nook)) == is_shared
}

test "stretches with a break between them don't add up" {
  front = [(10_010, 0), (10_010, 90), (10_030, 90), (10_030, 140), (10_010, 140), (10_010, 230)]
  expect not are_joined(house(), polygon(building_behind(front, 20_000)))
}

test "the back of a thin building doesn't face its neighbor" {
  (y, is_shared) = each((9_900, true), (9_901, false))
  wedge = polygon([(10_001, y), (10_501, 20_000), (10_001, 20_000)])
  hollow_wedge = polygon([(10_001, y), (10_002, 9_950), (10_501, 20_000), (10_001, 20_000)])
  expect are_joined(house(), wedge) == is_shared
  expect are_joined(house(), hollow_wedge) == is_shared
  expect are_joined(house(), rectangle(10_001, 5_000, 5, 10_000 - y)) == is_shared
}

test "outlines that cross themselves can share a wall on either loop" {
  // The loops that face each other are the smaller ones, which go the other way around.
  bow = [(0, 0), (0, 1_000), (9_000, -3_000), (9_000, 4_000)]
  crossing_at_a_corner = [
    (0, 0),
    (0, 1_000),
    (500, 500),
    (9_000, -3_000),
    (9_000, 4_000),
    (500, 500),
  ]
  shape = each(bow[..], crossing_at_a_corner[..])
  (gap, is_shared) = each((20, true), (21, false))
  west = polygon(shape.map(((x, y)) => (-x, y)))
  east = polygon(shape.map(((x, y)) => (x + gap, y)))
  expect are_joined(west, east) == is_shared
}

test "a slanted wall is shared although its corners were rounded" {
  wedge = polygon([(0, 0), (30_000, 10_000), (0, 10_000)])
  expect are_joined(wedge, polygon([(10_000, 3_333), (20_000, 6_666), (20_000, 0)]))
  expect not are_joined(wedge, polygon([(10_000, 3_233), (20_000, 6_566), (20_000, 0)]))
}

test "outlines that overlap are joined" {
  expect are_joined(house(), house())
  expect are_joined(house(), rectangle(4_000, 4_000, 2_000, 2_000))
  expect are_joined(house(), rectangle(-5_000, 4_000, 20_000, 2_000))
}

test "a saved outline that would now be refused is still joined to a house around it" {
  expect are_joined(house(), rectangle(4_000, 4_000, 1, 1))
  expect are_joined(house(), polygon(in_meters([(2, 2), (8, 2), (2, 2), (2, 8)])))
}

test "a shed in the bay of a U-shaped building stands alone" {
  u = [(0, 0), (9, 0), (9, 9), (7, 9), (7, 2), (2, 2), (2, 9), (0, 9)]
  expect not are_joined(
    polygon(u.map(((x, y)) => (x * meter, y * meter))),
    rectangle(3_000, 3_000, 2_000, 6_000),
  )
}

test "a courtyard is left out only if it's drawn the opposite way around" {
  var courtyard: List<(Int, Int)> = [(2, 2), (8, 2), (8, 8), (2, 8), (2, 2)]
  is_left_out = each(false, true)
  if is_left_out { courtyard.reverse() }
  ring = in_meters([(0, 0), (10, 0), (10, 10), (0, 10), (0, 0)][..] + courtyard)
  expect are_joined(polygon(ring), rectangle(4_000, 4_000, 2_000, 2_000)) != is_left_out
}

test "the largest outlines are compared in the map's corner" {
  (x, y) = (map_reach - max_width, -map_reach)
  expect are_joined(
    Outline(rectangle(x, y, max_width, max_width).corners),
    Outline(rectangle(x - max_width, y, max_width, max_width).corners),
  )
}

test "rectangles on a grid are joined if they have more than a point in common, however it's turned" {
  (cosine, sine) = each((1_000, 0), (800, 600), (-280, 960))
  fixed = turned_rectangle(3, 3, 3, 3, cosine, sine)
  for x in 0..8 {
    for y in 0..8 {
      for width in 1..6 {
        for depth in 1..6 {
          (across, along) = (min(x + width, 6) - max(x, 3), min(y + depth, 6) - max(y, 3))
          have_more_than_a_point = across >= 0 and along >= 0 and across + along > 0
          expect are_joined(fixed, turned_rectangle(x, y, width, depth, cosine, sine))
            == have_more_than_a_point
        }
      }
    }
  }
}

fn turned_rectangle(x: Int, y: Int, width: Int, depth: Int, cosine: Int, sine: Int) -> Outline {
  corners = rectangle(x, y, width, depth).corners
  polygon(corners.map(at => (at.x * cosine - at.y * sine, at.x * sine + at.y * cosine)))
}

test "repeated corners are dropped" {
  expect new_outline([(0, 0), (500, 0), (500, 0), (0, 5), (0, 0)])
    == new_outline([(0, 0), (500, 0), (0, 5)])
}

test "a flawed outline is refused" {
  expect new_outline([]) fails :no_area
  expect new_outline([(1, 1), (1, 1), (1, 1)]) fails :no_area
  expect new_outline([(0, 0), (1, 1), (5, 5)]) fails :no_area
  expect Outline(rectangle(0, 0, 1, max_width + 1).corners) fails :too_wide
  expect new_outline(List.filled_by(max_corners + 1, i => (Int(i), i * i))) fails :too_many_corners
}

// Whether each smallest step along the way is taken as often in one direction as in the other.
fn undoes_every_step(shape: [Corner]) -> Bool {
  var steps = List<(Corner, Corner)>()
  for i, (x, y) in shape {
    next = shape[(i + 1) % shape.size]
    count = (next.0 - x).gcd(next.1 - y)
    for done in 0..count {
      (east, north) = ((next.0 - x) / count, (next.1 - y) / count)
      from = (x + east * done, y + north * done)
      steps.push((from, (from.0 + east, from.1 + north)))
    }
  }

  steps.sorted() == steps.map(((from, to)) => (to, from)).sorted()
}

test "of all paths with six corners on a small grid, just those that undo every step are refused" {
  points: List<Corner> = [(0, 0), (1, 1), (2, 2), (3, 3), (2, 0), (0, 2)]
  for number in 0..6.pow(6) {
    shape = List.filled_by(6, i => points[number / 6.pow(i) % 6])
    if undoes_every_step(shape) {
      expect new_outline(in_meters(shape)) fails :no_area
    } else {
      _ = new_outline(in_meters(shape))
    }
  }
}

// A plain model of contact. A shape is a fan of triangles around its first corner, and two shapes
// have more than a point in common if two of their triangles do.
type Corner = (Int, Int)
type Triangle = [Corner; 3]

// This is positive if the three go counterclockwise.
fn turn(a: Corner, b: Corner, c: Corner) -> Int {
  (b.0 - a.0) * (c.1 - a.1) - (b.1 - a.1) * (c.0 - a.0)
}

fn fan(shape: [Corner]) -> List<Triangle> {
  List.filled_by(shape.size - 2, i => [shape[0], shape[i + 1], shape[i + 2]])
}

fn covers(triangle: Triangle, point: Corner) -> Bool {
  [0, 1, 2].all(i => turn(triangle[i], triangle[(i + 1) % 3], point) >= 0)
}

// Whether one has a side with all of the other beyond it. A margin of 0 lets them touch.
fn are_parted(a: Triangle, b: Triangle, margin: Int) -> Bool {
  [(a, b), (b, a)].any(((one, other)) => {
    [0, 1, 2].any(i => other.all(point => turn(one[i], one[(i + 1) % 3], point) <= -margin))
  })
}

fn share_more_than_a_point(a: Triangle, b: Triangle) -> Bool {
  common = [a[0], a[1], a[2], b[0], b[1], b[2]].filter(it => covers(a, it) and covers(b, it))
  not are_parted(a, b, 0) or common.any(point => point != common[0])
}

// It's coarse, so that one shape's corners often fall on another's edges and corners.
const grid: List<Corner> = List.filled_by(25, i => (i % 5, i / 5))

// A shape of three to five of these points, which needn't be convex.
fn random_shape(edit rng: Rng, points: [Corner]) -> List<Corner> {
  loop {
    shape = rng.sample(points, 3 + rng.below(min(3, points.size - 2)))
    triangles = fan(shape)
    if triangles.all(a => {
      turn(a[0], a[1], a[2]) > 0 and triangles.all(b => a == b or are_parted(a, b, 0))
    }) {
      return shape
    }
  }
}

fn in_meters(shape: [Corner]) -> List<Corner> { shape.map(((x, y)) => (x * meter, y * meter)) }

// The same outline from another corner, perhaps the other way around.
fn redrawn(edit rng: Rng, shape: [Corner]) -> Outline {
  first = rng.below(shape.size)
  var corners = shape[first..] + shape[..first]
  if rng.chance(0.5) { corners.reverse() }
  polygon(corners)
}

test "shapes with any ground or length of edge in common are joined" (seed: u64) {
  var rng = random.new(seed)
  for _ in 0..30 {
    first = random_shape(edit rng, grid)
    covered = grid.filter(point => fan(first).any(triangle => covers(triangle, point)))
    second = random_shape(edit rng, if rng.chance(0.3) { covered } else { grid })
    (a, b) = (redrawn(edit rng, in_meters(first)), redrawn(edit rng, in_meters(second)))
    if fan(first).any(one => fan(second).any(other => share_more_than_a_point(one, other))) {
      expect are_joined(a, b)
    } else if fan(first).all(one => fan(second).all(other => are_parted(one, other, 1))) {
      expect not are_joined(a, b)
    }
  }
}

// How many times someone who stands on this spot turns, as they watch the outline being drawn.
fn turns_around(spot: Spot, shape: [Corner]) -> F64 {
  sides(shape).sum(((from, to)) => {
    (heading(spot, to) - heading(spot, from) + tau / 2.0).floor_mod(tau) / tau - 0.5
  })
}

test "a shed is joined to any outline that goes around it, however tangled" (seed: u64) {
  var rng = random.new(seed)
  for _ in 0..30 {
    // Any line through five of the grid's points may be flat, but not one through six.
    lap = in_meters(rng.sample(grid, rng.between(6, 12)))
    shape = if rng.chance(0.2) { lap + lap } else { lap }

    // The shed is often level with a corner, and is kept clear of the walls.
    (x, y) = (250 * rng.below(17), 250 * rng.below(17))
    spot = (F64(x), F64(y))
    if sides(shape).any(((a, b)) => distance_to_side(spot, a, b) < 50.0) { continue }

    expect are_joined(redrawn(edit rng, shape), rectangle(x, y, 5, 5))
      == (turns_around(spot, shape).abs() > 0.5)
  }
}

// A ragged line that goes north, with corners from a few millimeters to 20 cm apart.
fn ragged_line(edit rng: Rng, length: Int) -> List<Corner> {
  (step, sway) = ([8, 25, 60, 200][rng.below(4)], [0, 4, 15, 60][rng.below(4)])
  var line: List<Corner> = [(0, 0)]
  while line.last() is some((x, y)) and y < length {
    line.push((x + rng.between(-sway, sway), y + rng.between(2, step)))
  }

  line
}

// Closes a front that goes north with a back wall, at this x. The result goes counterclockwise,
// from the back.
fn building_behind(front: [Corner], back: Int) -> List<Corner> {
  var shape: List<Corner> = [(back, front[0].1)]
  shape.extend(front)
  shape.push((back, front[front.size - 1].1))
  if back > front[0].0 { shape.reverse() }
  shape
}

// Two small buildings on either side of a ragged line. They don't touch, and their gap varies.
fn ragged_pair(edit rng: Rng) -> (List<Corner>, List<Corner>) {
  line = ragged_line(edit rng, rng.between(40, 160))
  setback = rng.between(2, 30)
  west = line.map(((x, y)) => (x - rng.between(1, setback), y))
  east = line.map(((x, y)) => (x + rng.between(1, setback), y))
  xs = line.map(((x, _)) => x).sorted()
  (west_start, east_end) = (rng.below(line.size / 2), line.size - rng.below(line.size / 2))
  (
    building_behind(west[west_start..], xs[0] - 60),
    building_behind(east[..east_end], xs[xs.size - 1] + 60),
  )
}

test "a wall that's traced twice, up to 2 cm apart, is shared however ragged it is" (seed: u64) {
  var rng = random.new(seed)
  for _ in 0..10 {
    // A slanted end can lose 2 cm to the shift.
    line = ragged_line(edit rng, 140)
    shift = rng.between(0, 20)
    west = building_behind(line, -10_000)
    east = building_behind(line.map(((x, y)) => (x + shift, y)), 10_000)
    expect are_joined(redrawn(edit rng, west), redrawn(edit rng, east))
  }
}

// The same shape, with up to 20 more corners exactly on each edge.
fn with_more_corners(edit rng: Rng, shape: [Corner]) -> List<Corner> {
  var corners = List<Corner>()
  for i, (x, y) in shape {
    next = shape[(i + 1) % shape.size]
    (east, north) = (next.0 - x, next.1 - y)
    steps = east.gcd(north)
    corners.push((x, y))
    for step in List.filled_by(rng.below(21), _ => rng.below(steps)).sorted() {
      corners.push((x + east / steps * step, y + north / steps * step))
    }
  }

  corners
}

test "more corners on the same edges never change whether a wall is shared" (seed: u64) {
  var rng = random.new(seed)
  for _ in 0..10 {
    (a, b) = if rng.chance(0.5) {
      ragged_pair(edit rng)
    } else {
      (in_meters(random_shape(edit rng, grid)), in_meters(random_shape(edit rng, grid)))
    }

    (busy_a, busy_b) = (with_more_corners(edit rng, a), with_more_corners(edit rng, b))
    expect are_joined(redrawn(edit rng, busy_a), redrawn(edit rng, busy_b))
      == are_joined(polygon(a), polygon(b))
  }
}

// A plain model of a stretch. It paces around an outline a millimeter at a time, and at each step
// measures the gap and looks straight out. Its `benefit` of the doubt is 0.5 mm to be sure of
// finding too much, or -0.5 mm to be sure of finding too little.
type Spot = (F64, F64)

fn sides(shape: [Corner]) -> List<(Spot, Spot)> {
  spots = shape.map(((x, y)) => (F64(x), F64(y)))
  List.filled_by(spots.size, i => (spots[i], spots[(i + 1) % spots.size]))
}

fn heading(from: Spot, to: Spot) -> F64 { (to.1 - from.1).atan2(to.0 - from.0) }

fn moved(spot: Spot, angle: F64, length: F64) -> Spot {
  (spot.0 + length * angle.cos(), spot.1 + length * angle.sin())
}

fn distance_to_side(spot: Spot, a: Spot, b: Spot) -> F64 {
  (x, y, east, north) = (spot.0 - a.0, spot.1 - a.1, b.0 - a.0, b.1 - a.1)
  nearest = ((x * east + y * north) / (east * east + north * north)).clamp(0.0, 1.0)
  (x - nearest * east).hypot(y - nearest * north)
}

fn is_left_of(spot: Spot, a: Spot, b: Spot) -> Bool {
  (b.0 - a.0) * (spot.1 - a.1) > (b.1 - a.1) * (spot.0 - a.0)
}

// Each place where the pacer stands, and the way that they look. They turn on the spot at a corner
// that juts out.
fn paces(shape: [Corner]) -> List<(Spot, F64)> {
  walls = sides(shape)
  var all = List<(Spot, F64)>()
  for i, (from, to) in walls {
    (ahead, length) = (heading(from, to), (to.0 - from.0).hypot(to.1 - from.1))
    outward = ahead - tau / 4.0
    var walked = 0.0
    while walked < length {
      all.push((moved(from, ahead, walked), outward))
      walked += 1.0
    }

    all.push((to, outward))
    bend = (heading(to, walls[(i + 1) % walls.size].1) - ahead).floor_mod(tau)
    if bend < tau / 2.0 {
      for step in 1..=64 { all.push((to, outward + bend * F64(step) / 64.0)) }
    }
  }

  all
}

fn paced_stretch(shape: [Corner], other: [Corner], benefit: F64) -> F64 {
  theirs = sides(other)
  var longest = 0.0, stretch: F64? = none, previous: Spot = (0.0, 0.0)
  for (eye, angle) in paces(shape) {
    stretch = stretch.map(length => length + (eye.0 - previous.0).hypot(eye.1 - previous.1))
    previous = eye
    close = theirs.filter(((a, b)) => distance_to_side(eye, a, b) <= 20.0 + benefit)
    if close.is_empty() { stretch = none }

    tip = moved(eye, angle, 20.0 + benefit)
    is_facing = close.any(((a, b)) => {
      (is_left_of(a, eye, tip) != is_left_of(b, eye, tip)
          and is_left_of(eye, a, b) != is_left_of(tip, a, b))
        or min(distance_to_side(a, eye, tip), distance_to_side(tip, a, b)) <= benefit
    })

    if is_facing {
      length = stretch else 0.0
      stretch = length
      longest = max(longest, length)
    }
  }

  longest
}

test "ragged neighbors are joined just if pacing around one finds a stretch of 10 cm" (seed: u64) {
  var rng = random.new(seed)
  (a, b) = ragged_pair(edit rng)
  if are_joined(redrawn(edit rng, a), redrawn(edit rng, b)) {
    expect max(paced_stretch(a, b, 0.5), paced_stretch(b, a, 0.5)) >= 99.0
  } else {
    expect max(paced_stretch(a, b, -0.5), paced_stretch(b, a, -0.5)) < 100.0
  }
}
