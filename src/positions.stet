// Between the meters that are uploaded and shown, and the whole millimeters that are saved.
import ./geometry { Edge, Point, map_reach, meter, undoes_itself }
import ./outlines { Flaw, Outline, max_corners }

const reach_in_meters = F64(map_reach / meter)

pub type Meters = F64 where -reach_in_meters <= it <= reach_in_meters

// [x, y], as in GeoJSON.
pub type Position = (Meters, Meters)

// A corner that's this many meters from an edge is on it, as nearly as an F64 can say at the far
// side of the map.
const float_error = 1e-7

// Rounds the corners. One that's drawn along an edge is left out if rounding moves it off that
// edge, since the new bend could make or break a shared wall.
pub fn to_outline(drawn: [Position]) -> Outline {
  rounded = drawn.map(to_point)
  if rounded.map(to_position) == drawn { return Outline(rounded) }

  var kept = rounded.map(corner => some(corner))
  bends = find_bends(drawn)
  for i, from in bends {
    to = bends[(i + 1) % bends.size]
    edge = Edge { start: rounded[from], end: rounded[to] }
    for step in 1..(to - from).floor_mod(drawn.size) {
      index = (from + step) % drawn.size
      if not edge.has(rounded[index]) { kept[index] = none }
    }
  }

  outline = Outline(kept.filter_map(corner => corner))

  // A drawing that covers no ground can gain a sliver, where one edge has another's bend on it and
  // rounding parts them. One with more bends than an outline may have is judged only as it's
  // rounded, which merges them, since the work here can grow with their square.
  if bends.size <= max_corners
      and undoes_itself(bends.map(index => drawn[index]), are_same, are_in_line) {
    fail Flaw.no_area
  }

  outline
}

// The indexes of the corners where the drawing changes direction, in order around it.
fn find_bends(drawn: [Position]) -> List<Size> {
  // The furthest corner from another can't be in the middle of an edge.
  first = drawn.find_max_by(it => distance(it, drawn[0])) else return []
  var bends: List<Size> = [first]

  // A slight bend may show only when the drawing is several corners past it. So this remembers the
  // corner that has stood out most since the last bend.
  var suspect = first
  for step in 1..drawn.size {
    index = (first + step) % drawn.size
    (from, to) = (drawn[bends[bends.size - 1]], drawn[(index + 1) % drawn.size])
    offset = distance_to_edge(drawn[suspect], from, to)
    if offset <= distance_to_edge(drawn[index], from, to) {
      suspect = index
    } else if offset > float_error {
      bends.push(suspect)
      suspect = index
    }

    if distance_to_edge(drawn[index], drawn[bends[bends.size - 1]], to) > float_error {
      bends.push(index)
    }
  }

  bends
}

// `hypot` is slower, and nothing on the map can overflow.
fn distance(a: Position, b: Position) -> F64 {
  (east, north) = (b.0 - a.0, b.1 - a.1)
  (east * east + north * north).sqrt()
}

fn distance_to_edge(position: Position, from: Position, to: Position) -> F64 {
  (x, y, east, north) = (position.0 - from.0, position.1 - from.1, to.0 - from.0, to.1 - from.1)
  (progress, whole) = (x * east + y * north, east * east + north * north)
  if progress <= 0.0 { return distance(position, from) }
  if progress >= whole { return distance(position, to) }
  (east * y - north * x).abs() / whole.sqrt()
}

fn are_same(a: Position, b: Position) -> Bool { distance(a, b) <= float_error }

fn are_in_line(a: Position, b: Position, c: Position) -> Bool {
  twice_area = (b.0 - a.0) * (c.1 - a.1) - (b.1 - a.1) * (c.0 - a.0)
  twice_area.abs() <= float_error * max(distance(a, b), distance(a, c))
}

fn to_point(position: Position) -> Point {
  Point { x: to_millimeters(position.0), y: to_millimeters(position.1) }
}

fn to_millimeters(length: Meters) -> Int {
  (length * F64(meter)).round().to_int() else panic("Meters are finite")
}

pub fn to_position(point: Point) -> Position {
  (F64(point.x) / F64(meter), F64(point.y) / F64(meter))
}
