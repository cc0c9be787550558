import math { tau }
import random { Rng }
import ./geometry { Point }
import ./outlines { max_corners }
import ./positions { reach_in_meters, to_position }

// Three to eight corners around some spot on the map. Each is a clear bend.
fn random_drawing(edit rng: Rng) -> List<Position> {
  (x, y) = [(0.0, 0.0), (500_000.0, 9_000_000.0), (-99_999_000.0, 99_999_000.0)][rng.below(3)]
  (count, radius) = (rng.between(3, 8), [0.5, 10.0, 900.0][rng.below(3)])
  drawn: List<Position> = List.filled_by(count, i => {
    angle = tau * (F64(i) + rng.float() / 2.0) / F64(count)
    (x + radius * angle.cos(), y + radius * angle.sin())
  })

  if rng.chance(0.5) { drawn } else { drawn.map(it => to_position(to_point(it))) }
}

// The same drawing from any corner, with more on its edges. For each edge, `place` chooses their
// shares of the way along it.
fn with_more_corners(
  edit rng: Rng,
  drawn: [Position],
  place: fn(edit Rng) -> List<F64>,
) -> List<Position> {
  var busy = List<Position>()
  for i, (x, y) in drawn {
    next = drawn[(i + 1) % drawn.size]
    busy.push((x, y))
    for share in place(edit rng).sorted_by(it => it) {
      busy.push((x + (next.0 - x) * share, y + (next.1 - y) * share))
    }
  }

  first = rng.below(busy.size)
  busy[first..] + busy[..first]
}

fn anywhere(edit rng: Rng) -> List<F64> {
  List.filled_by(rng.below(21), _ => F64(rng.below(3_000)) / 3_000.0)
}

fn crowding_the_bends(edit rng: Rng) -> List<F64> {
  List.filled_by([0, 1, 20][rng.below(3)], _ => {
    near = rng.float().powi(8)
    if rng.chance(0.5) { near } else { 1.0 - near }
  })
}

// outlines.tests takes it from here, and shows that corners exactly on an edge change no wall.
fn expect_same_shape(outline: Outline, bends: [Point]) {
  saved = outline.corners
  first = saved.find(bends[0]) else panic("a bend was lost")

  var reached = 0
  for corner in saved[first + 1..] + saved[..first] {
    edge = Edge { start: bends[reached], end: bends[(reached + 1) % bends.size] }
    expect edge.has(corner)
    if corner == edge.end { reached += 1 }
  }

  expect reached == bends.size - 1
}

test "more corners on the edges are saved exactly on them, or not at all" (seed: u64) {
  var rng = random.new(seed)
  drawn = random_drawing(edit rng)
  busy = with_more_corners(edit rng, drawn, anywhere)
  expect_same_shape(to_outline(busy), drawn.map(to_point))
}

// A wall that goes north-east, and bends as slightly as whole millimeters allow.
fn all_but_straight_wall(edit rng: Rng) -> List<Position> {
  // The parallelogram between these two steps is always one square millimeter.
  var steps: List<(Int, Int)> = [(1, 0), (0, 1)]
  length = [200, 2_000, 40_000][rng.below(3)]
  while steps.all(((x, y)) => x + y < length) {
    steps[rng.below(2)] = (steps[0].0 + steps[1].0, steps[0].1 + steps[1].1)
  }

  (x, y) = [(0.0, 0.0), (515_000.0, 5_819_700.0), (-99_999_000.0, 99_998_000.0)][rng.below(3)]
  var wall: List<Point> = [to_point((x, y))]
  for i in 0..rng.between(2, 6) {
    (step, times) = (steps[i % 2], rng.between(1, 3))
    wall.push(Point { x: wall[i].x + times * step.0, y: wall[i].y + times * step.1 })
  }

  wall.map(to_position)
}

test "a wall in whole millimeters keeps just its own bends, whatever corners are added" (
  seed: u64,
) {
  var rng = random.new(seed)
  for _ in 0..10 {
    var drawn = all_but_straight_wall(edit rng)
    drawn.push((drawn[0].0 - [10.0, 10.000_3][rng.below(2)], drawn[0].1 + 10.0))
    busy = with_more_corners(edit rng, drawn, crowding_the_bends)
    expect_same_shape(to_outline(busy), drawn.map(to_point))
  }
}

test "a line is refused, however slightly it bends and whatever corners are added" (seed: u64) {
  var rng = random.new(seed)
  for _ in 0..10 {
    // None, some or all of its bends are between millimeters.
    (chance, shift) = (F64(rng.below(3)) / 2.0, rng.float().powi(8) / 1_000.0)
    way_out: List<Position> = all_but_straight_wall(edit rng)
      .map(((x, y)) => (if rng.chance(chance) { x + shift } else { x }, y))
    line = way_out + way_out[1..way_out.size - 1].reversed()
    expect to_outline(with_more_corners(edit rng, line, crowding_the_bends)) fails :no_area
  }
}

test "every corner of a curve is saved, even if it bends by less than a millimeter at each" {
  curve: List<Position> = List.filled_by(max_corners, i => {
    angle = tau * F64(i) / F64(max_corners)
    (5.0 * angle.cos(), 5.0 * angle.sin())
  })

  expect to_outline(curve).corners == curve.map(to_point)
}

test "a corner on an edge is saved if it stays there, and so is the tip of a spike" {
  drawn: List<Position> = [(0.0, 0.0), (3.3333, 0.0), (12.0, 0.0), (10.0, 0.0), (0.0, 10.0)]
  expect to_outline(drawn).corners == drawn.map(to_point)
}

test "a drawing in whole millimeters is saved as it is, however slightly it bends" {
  drawn: List<Position> = [(0.0, 0.0), (100.0, 0.001), (200.001, 0.002), (0.0, 10.0)]
  expect to_outline(drawn).corners == drawn.map(to_point)
}

test "a drawing that has no area is refused" {
  line: List<Position> = [(0.0, 0.0), (10.0, 10.0 / 3.0), (30.0, 10.0)]
  expect to_outline(line[each(0..=3)..]) fails :no_area
}

test "a drawing is refused just if it's under 10 cm both ways once it's rounded" (seed: u64) {
  var rng = random.new(seed)
  for _ in 0..30 {
    // The smallest of these is 40 m, in degrees.
    sizes = [0.000_36, 0.05, 0.099, 0.099_5, 0.1, 10.0]
    (west, south) = (360.0 * rng.float() - 180.0, 180.0 * rng.float() - 90.0)
    (east, north) = (west + sizes[rng.below(6)], south + sizes[rng.below(6)])
    drawn: List<Position> = [(west, south), (east, south), (east, north), (west, north)]
    (low, high) = (to_point(drawn[0]), to_point(drawn[2]))
    spans = [high.x - low.x, high.y - low.y]
    if spans.all(span => span < 100) or spans.has(0) {
      expect to_outline(drawn) fails :no_area
    } else {
      expect to_outline(drawn).corners == drawn.map(to_point)
    }
  }
}

// A path on a grid of 5 by 5. It's made of detours that come back the way they went, and loops,
// most of which are later undone.
fn random_scribble(edit rng: Rng) -> List<Position> {
  grid: List<Position> = List.filled_by(25, i => (F64(i % 5), F64(i / 5)))
  var path = rng.sample(grid, 1)
  for _ in 0..rng.between(1, 4) {
    at = rng.below(path.size)
    [a, b, c] = rng.sample(grid, 3) else panic("the grid has more than three points")
    here = path[at]
    halfway: Position = ((here.0 + a.0) / 2.0, (here.1 + a.1) / 2.0)
    detour: List<Position> = match rng.below(6) {
      0 => [here, a]
      1 => [here, a, b, a]
      2 => [here, a, halfway, b, halfway]
      3 => [here, a, halfway, a]
      4 => [here, a, b, here, c, here, b, a]
      else => [here, a, b]
    }

    path = path[..at] + detour + path[at..]
  }

  path
}

// Whether the path goes around any of the spots that lie just beside its edges.
fn covers_ground(path: [Position]) -> Bool {
  edges = List.filled_by(path.size, i => (path[i], path[(i + 1) % path.size]))
  for (a, b) in edges.filter(((from, to)) => from != to) {
    for i in 0..20 {
      (along, aside) = ((F64(i / 2) + 1.0 / tau) / 10.0, if i % 2 == 0 { 1e-6 } else { -1e-6 })
      x = a.0 + along * (b.0 - a.0) - aside * (b.1 - a.1)
      y = a.1 + along * (b.1 - a.1) + aside * (b.0 - a.0)
      turns = edges.sum(((from, to)) => {
        angle = (to.1 - y).atan2(to.0 - x) - (from.1 - y).atan2(from.0 - x)
        (angle / tau + 0.5).floor_mod(1.0) - 0.5
      })

      if turns.abs() > 0.5 { return true }
    }
  }

  false
}

// The same path, enlarged, perhaps turned, and put somewhere on the map.
fn placed(edit rng: Rng, path: [Position]) -> List<Position> {
  (x, y) = [(0.0, 0.0), (500_000.0, 9_000_000.0), (-99_997_000.0, 99_997_000.0)][rng.below(3)]
  (scale, angle) = ([1.0, 10.0, 300.0][rng.below(3)], [0.0, tau * rng.float()][rng.below(2)])
  (cosine, sine) = (scale * angle.cos(), scale * angle.sin())
  path.map(it => (x + it.0 * cosine - it.1 * sine, y + it.0 * sine + it.1 * cosine))
}

test "a drawing is refused just if it covers no ground, with any corners on its edges" (seed: u64) {
  var rng = random.new(seed)
  for _ in 0..10 {
    path = random_scribble(edit rng)
    plain = placed(edit rng, path)
    is_building = covers_ground(path)
    for drawn in [with_more_corners(edit rng, plain, anywhere), plain] {
      if is_building { _ = to_outline(drawn) } else { expect to_outline(drawn) fails :no_area }
    }
  }
}

test "a line with a slight bend is refused, even with a corner just past the bend on the way back" {
  line: List<Position> = [
    (0.0, 0.0),
    (100.0, 0.001),
    (200.0, 0.0),
    (100.0, 0.001),
    (99.996, 0.000_999_96),
  ]
  expect to_outline(line) fails :no_area
}

test "a bend is saved however slight it is, and however closely corners crowd it" (seed: u64) {
  var rng = random.new(seed)
  (length, rise) = (rng.between(10, 900), [0.000_6, 0.002, 0.05, 3.0][rng.below(4)])
  (west, east): (Position, Position) = ((0.0, 0.0), (2.0 * F64(length), 0.0))
  bend: Position = (F64(length) + rng.float(), rise)
  (count, share) = (rng.between(1, 200), [1e-7, 1e-5, 1e-3][rng.below(3)])
  var way_out: List<Position> = [west, bend, east]
  for end in [west, east] {
    for i in 1..=count {
      way_out.push((bend.0 + (end.0 - bend.0) * share * F64(i), rise * (1.0 - share * F64(i))))
    }
  }

  way_out.sort_by(it => it.0)
  expect to_outline(way_out).corners.has(to_point(bend))
  expect to_outline(way_out + [bend]) fails :no_area
}

test "a needle is accepted however it's turned, even at the edge of the map" {
  needle: List<Position> = [
    (0.0, 0.0),
    (1_999.000_3, 0.001),
    (1_999.000_3, 0.0),
    (each(0.0, 1_000.0), 0.001),
  ]
  is_upright = each(false, true)
  drawn: List<Position> = needle.map(((x, y)) => {
    (long, short) = (reach_in_meters - x, reach_in_meters - y)
    if is_upright { (short, long) } else { (long, short) }
  })

  expect to_outline(drawn).corners == drawn.map(to_point)
}

test "a house is accepted promptly with 200,000 bends inside one millimeter" {
  house: List<Position> = [(0.0, 0.0), (10.0, 0.0), (10.0, 10.0), (20.0, 20.0)]
  jitter: List<Position> = List.filled_by(200_000, i => (20.0, 20.0 + F64(i % 2) / 10_000.0))
  expect to_outline(house + jitter + [house[3], house[2]]).corners.size == 5
}
