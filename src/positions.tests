import math { tau }
import random { Rng }
import ./outlines { max_corners }

// Three to eight corners around some spot on the map. Each is a clear bend.
fn random_drawing(edit rng: Rng) -> List<Position> {
  (x, y) = [(0.0, 0.0), (500_000.0, 9_000_000.0), (-99_999_000.0, 99_999_000.0)][rng.below(3)]
  (count, radius) = (rng.between(3, 8), [0.5, 10.0, 900.0][rng.below(3)])
  drawn: List<Position> = List.filled_by(count, i => {
    angle = tau * (F64(i) + rng.float() / 2.0) / F64(count)
    (x + radius * angle.cos(), y + radius * angle.sin())
  })

  if rng.chance(0.5) { drawn } else { drawn.map(it => to_position(to_point(it))) }
}

// The same drawing from any corner, with up to 20 more on each edge.
fn with_more_corners(edit rng: Rng, drawn: [Position]) -> List<Position> {
  var busy = List<Position>()
  for i, (x, y) in drawn {
    next = drawn[(i + 1) % drawn.size]
    busy.push((x, y))
    for step in List.filled_by(rng.below(21), _ => rng.below(3_000)).sorted() {
      share = F64(step) / 3_000.0
      busy.push((x + (next.0 - x) * share, y + (next.1 - y) * share))
    }
  }

  first = rng.below(busy.size)
  busy[first..] + busy[..first]
}

// outlines.tests takes it from here, and shows that such corners change no wall.
test "more corners on the edges are saved exactly on them, or not at all" (seed: u64) {
  var rng = random.new(seed)
  drawn = random_drawing(edit rng)
  bends = drawn.map(to_point)
  saved = to_outline(with_more_corners(edit rng, drawn)).corners
  first = saved.find(bends[0]) else panic("a bend was lost")

  var reached = 0
  for corner in saved[first + 1..] + saved[..first] {
    edge = Edge { start: bends[reached], end: bends[(reached + 1) % bends.size] }
    expect edge.has(corner)
    if corner == edge.end { reached += 1 }
  }

  expect reached == bends.size - 1
}

test "every corner of a curve is saved, even if it bends by less than a millimeter at each" {
  curve: List<Position> = List.filled_by(max_corners, i => {
    angle = tau * F64(i) / F64(max_corners)
    (5.0 * angle.cos(), 5.0 * angle.sin())
  })

  expect to_outline(curve).corners == curve.map(to_point)
}

test "a corner on an edge is saved if it stays there, and so is the tip of a spike" {
  drawn: List<Position> = [(0.0, 0.0), (3.3333, 0.0), (12.0, 0.0), (10.0, 0.0), (0.0, 10.0)]
  expect to_outline(drawn).corners == drawn.map(to_point)
}

test "a drawing in whole millimeters is saved as it is, however slightly it bends" {
  drawn: List<Position> = [(0.0, 0.0), (100.0, 0.001), (200.001, 0.002), (0.0, 10.0)]
  expect to_outline(drawn).corners == drawn.map(to_point)
}

test "a drawing that has no area is refused" {
  line: List<Position> = [(0.0, 0.0), (10.0, 10.0 / 3.0), (30.0, 10.0)]
  expect to_outline(line[each(0..=3)..]) fails :no_area
}
