// A drawing is an outline as it's uploaded, with its corners in meters. This makes an Outline of
// it.
import math { pi }
import ./bends { find_bends }
import ./geometry { Edge }
import ./outlines { Flaw, Outline, max_corners }
import ./positions { Position, is_whole, to_point }

// Rounds the corners. One that's drawn along an edge is left out if rounding moves it off that
// edge, since the new bend could make or break a shared wall.
pub fn to_outline(drawn: [Position]) -> Outline {
  rounded = drawn.map(to_point)
  if drawn.all(is_whole) { return Outline(rounded) }

  var kept = rounded.map(corner => some(corner))
  bends = find_bends(drawn)
  for i, from in bends {
    to = bends[(i + 1) % bends.size]
    edge = Edge { start: rounded[from], end: rounded[to] }
    for step in 1..(to - from).floor_mod(drawn.size) {
      index = (from + step) % drawn.size
      if not edge.has(rounded[index]) { kept[index] = none }
    }
  }

  outline = Outline(kept.filter_map(corner => corner))

  // A drawing that covers no ground can gain a sliver, if rounding parts its way out from its way
  // back. One with more bends than an outline may have is judged only as it's rounded, which merges
  // them, since the work here can grow with their square.
  if bends.size <= max_corners and not goes_around_ground(drawn, bends) { fail Flaw.no_area }

  outline
}

// A corner that's this many meters from an edge is on it, as nearly as an F64 can say at the far
// side of the map.
pub const float_error = 1e-7

// `hypot` is slower, and nothing on the map can overflow.
fn distance(a: Position, b: Position) -> F64 {
  (east, north) = (b.0 - a.0, b.1 - a.1)
  (east * east + north * north).sqrt()
}

pub fn distance_to_edge(position: Position, from: Position, to: Position) -> F64 {
  (x, y, east, north) = (position.0 - from.0, position.1 - from.1, to.0 - from.0, to.1 - from.1)
  (progress, whole) = (x * east + y * north, east * east + north * north)
  if progress <= 0.0 { return distance(position, from) }
  if progress >= whole { return distance(position, to) }
  (east * y - north * x).abs() / whole.sqrt()
}

// Whether the drawing goes around some spot that's clear of all its edges. Whichever corners were
// taken for its bends, a line can't. They only say where to look, which is along one line from
// south to north in each strip between them.
fn goes_around_ground(drawn: [Position], bends: [Size]) -> Bool {
  edges = List.filled_by(drawn.size, i => (drawn[i], drawn[(i + 1) % drawn.size]))
  var borders = bends.map(index => drawn[index].0).sorted()
  borders.dedup()
  for i in 1..borders.size {
    // It's at an odd share of the way, since edges could well cross halfway.
    x = borders[i - 1] + (borders[i] - borders[i - 1]) * (pi / 6.0)
    crossings = edges.filter_map(((from, to)) => crossing(x, from, to)).sorted_by(it => it.y)
    var turns = 0
    for j in 1..crossings.size {
      (south, north) = (crossings[j - 1], crossings[j])
      turns += if south.goes_east { 1 } else { -1 }
      if turns == 0 or north.y - south.y <= 2.0 * float_error { continue }

      spot: Position = (x, (south.y + north.y) / 2.0)
      if edges.all(((from, to)) => distance_to_edge(spot, from, to) > float_error) { return true }
    }
  }

  false
}

data Crossing { y: F64, goes_east: Bool }

// Where an edge crosses the line from south to north at x.
fn crossing(x: F64, from: Position, to: Position) -> Crossing? {
  if (from.0 < x) == (to.0 < x) { return none }
  share = (x - from.0) / (to.0 - from.0)
  Crossing { y: from.1 + (to.1 - from.1) * share, goes_east: from.0 < x }
}
