// Makes an Outline from a drawing, which is its corners in meters, just as they were uploaded.
import ./bends { find_bends }
import ./geometry { Edge }
import ./outlines { Outline }
import ./positions { Position, is_whole, to_point }

// `bends` has the indexes of the corners where it changes direction.
pub data Drawing { corners: [Position], bends: [Size] }

// Rounds the corners. One that's drawn along an edge is left out if rounding moves it off that
// edge, since the new bend could make or break a shared wall.
pub fn to_outline(drawn: [Position]) -> Outline {
  rounded = drawn.map(to_point)
  if drawn.all(is_whole) { return Outline(rounded) }

  var kept = rounded.map(corner => some(corner))
  bends = find_bends(drawn)
  for i, from in bends {
    to = bends[(i + 1) % bends.size]
    edge = Edge { start: rounded[from], end: rounded[to] }
    for step in 1..(to - from).floor_mod(drawn.size) {
      index = (from + step) % drawn.size
      if not edge.has(rounded[index]) { kept[index] = none }
    }
  }

  Outline(kept.filter_map(corner => corner), Drawing { corners: drawn, bends })
}

// A corner that's this many meters from an edge is on it, as nearly as an F64 can say at the far
// side of the map.
pub const float_error = 1e-7

// `hypot` is slower, and nothing on the map can overflow.
fn distance(a: Position, b: Position) -> F64 {
  (east, north) = (b.0 - a.0, b.1 - a.1)
  (east * east + north * north).sqrt()
}

pub fn distance_to_edge(position: Position, from: Position, to: Position) -> F64 {
  (x, y, east, north) = (position.0 - from.0, position.1 - from.1, to.0 - from.0, to.1 - from.1)
  (progress, whole) = (x * east + y * north, east * east + north * north)
  if progress <= 0.0 { return distance(position, from) }
  if progress >= whole { return distance(position, to) }
  (east * y - north * x).abs() / whole.sqrt()
}
