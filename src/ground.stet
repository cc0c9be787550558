// Whether an outline covers any ground. `Outline.new` asks that of the rounded corners, where the
// answer is exact, and of the drawing that they came from.
import math { pi }
import ./drawings { Drawing, distance_to_edge, float_error }
import ./geometry { Edge, Point }
import ./positions { Position }

// Whether a closed path goes back over every stretch as often as it goes forward, and so covers no
// ground. It does just if it leaves each corner along any one line as often as it arrives along it,
// however its stretches are divided into edges. No corner may be the same as the next.
pub fn undoes_itself(path: [Point]) -> Bool {
  for i, corner in path {
    ahead = Edge { start: corner, end: path[(i + 1) % path.size] }
    var arrivals = 0, departures = 0
    for j, other in path {
      if other != corner { continue }
      if ahead.side_of(path[(j - 1).floor_mod(path.size)]) == 0 { arrivals += 1 }
      if ahead.side_of(path[(j + 1) % path.size]) == 0 { departures += 1 }
    }

    // An ordinary outline stops here at its first bend.
    if arrivals != departures { return false }
  }

  true
}

// Whether the drawing goes around some spot that's clear of all its edges. Whichever corners were
// taken for its bends, a line can't. They only say where to look, which is along one line from
// south to north in each strip between them.
pub fn goes_around_ground(drawing: Drawing) -> Bool {
  Drawing { corners, bends } = drawing
  edges = List.filled_by(corners.size, i => (corners[i], corners[(i + 1) % corners.size]))
  var borders = bends.map(index => corners[index].0).sorted()
  borders.dedup()
  for i in 1..borders.size {
    // It's at an odd share of the way, since edges could well cross halfway.
    x = borders[i - 1] + (borders[i] - borders[i - 1]) * (pi / 6.0)
    crossings = edges.filter_map(((from, to)) => crossing(x, from, to)).sorted_by(it => it.y)
    var turns = 0
    for j in 1..crossings.size {
      (south, north) = (crossings[j - 1], crossings[j])
      turns += if south.goes_east { 1 } else { -1 }
      if turns == 0 or north.y - south.y <= 2.0 * float_error { continue }

      spot: Position = (x, (south.y + north.y) / 2.0)
      if edges.all(((from, to)) => distance_to_edge(spot, from, to) > float_error) { return true }
    }
  }

  false
}

data Crossing { y: F64, goes_east: Bool }

// Where an edge crosses the line from south to north at x.
fn crossing(x: F64, from: Position, to: Position) -> Crossing? {
  if (from.0 < x) == (to.0 < x) { return none }
  share = (x - from.0) / (to.0 - from.0)
  Crossing { y: from.1 + (to.1 - from.1) * share, goes_east: from.0 < x }
}
