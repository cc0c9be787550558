// Finds where one outline stays close to another for long enough to share a wall with it.
//
// A point of an outline is *close* if it's within 2 cm of the other outline. It's *facing* if the
// other is within 2 cm straight out from it. A *stretch* goes along the outline from one facing
// point to another, and is close all the way.
//
// A stretch can end between millimeters, so it's measured in floating point.
import ./geometry { Edge, Point }

// Surveyed corners are a little off, so edges this close count as one wall...
pub const wall_gap = 20

// ...if they stay that close for this long. Otherwise they only meet at a corner.
const shortest_stretch = 100.0

const gap = F64(wall_gap)

// Limits are eased by a nanometer, so that rounding can't fail what's exactly on one.
const slack = 1e-6

// The positions of two edges, one in each outline.
pub type Pair = (Size, Size)

// Whether one outline has a long enough stretch beside another, given their edges in order. `pairs`
// has to include all that come within 2 cm.
pub fn runs_beside(edges: [Edge], others: [Edge], pairs: [Pair]) -> Bool {
  is_counterclockwise = edges.sum(edge => edge.side_of(edges[0].start)) > 0
  outside = if is_counterclockwise { Side.right } else { Side.left }

  // This only saves time, since one pair of edges usually settles it.
  for (i, j) in pairs {
    if part_facing(edges[i], others[j], outside) is some(span) and is_long_enough(span.length()) {
      return true
    }
  }

  close = spans_around(edges, pairs, ((i, j)) => close_parts(edges[i], others[j]))
    .filter(span => is_long_enough(span.length()))
  if close.is_empty() { return false }

  // Where an outline crosses itself, its outside changes sides.
  perimeter = edges.sum(length_of)
  Side.all.any(side => {
    facing = spans_around(edges, pairs, ((i, j)) => {
      facing_parts(edges[i], edges[(i + 1) % edges.size], others[j], side)
    })

    close.any(span => is_long_enough(stretch_in(span, facing, perimeter)))
      and (side == outside or meets_itself(edges))
  })
}

fn is_long_enough(length: F64) -> Bool { length >= shortest_stretch - slack }

fn meets_itself(edges: [Edge]) -> Bool {
  for i, edge in edges {
    for j, other in edges {
      if i != j and edge.crosses_or_coincides_with(other) { return true }
    }

    if edges.count(other => other.has(edge.start)) > 2 { return true }
  }

  false
}

// The length from the first facing point of a close span to its last.
fn stretch_in(close: Span, facing: [Span], perimeter: F64) -> F64 {
  inside = facing.filter(span => span.meets(close))
  if inside.is_empty() { return 0.0 }
  if close.length() <= perimeter { return inside[inside.size - 1].to - inside[0].from }

  // All of the outline is close, so the stretch ends on either side of its longest blind part.
  var blind = 0.0
  for i in 1..inside.size { blind = max(blind, inside[i].from - inside[i - 1].to) }
  perimeter - blind
}

// Gathers parts of each pair's first edge into unbroken spans, by their distance along the outline.
// It goes around twice, so that the first corner doesn't break one.
fn spans_around(edges: [Edge], pairs: [Pair], parts: fn(Pair) -> [Span?; 2]) -> List<Span> {
  var starts = List<F64>(), walked = 0.0
  for edge in edges {
    starts.push(walked)
    walked += length_of(edge)
  }

  var spans = List<Span>()
  for pair in pairs {
    for part in parts(pair) {
      if part is some(span) { spans.push(span.moved(starts[pair.0])) }
    }
  }

  lap = merged(spans)
  merged(lap + lap.map(span => span.moved(walked)))
}

// What's close to the other edge's side, and to its start. Its end is the start of another.
fn close_parts(edge: Edge, other: Edge) -> [Span?; 2] {
  [part_beside(edge, other, -gap, gap), part_near(edge, other.start)]
}

table Side | sign: Int {
  left     | 1
  right    | -1
}

// What faces the other edge, if the outside is on this side: part of the edge, and its last corner.
fn facing_parts(edge: Edge, next: Edge, other: Edge, side: Side) -> [Span?; 2] {
  opposite = part_facing(edge, other, side)
  juts_out = edge.side_of(next.end) * side.sign <= 0
  if not juts_out or part_off_corner(other, edge, next) is none { return [opposite, none] }
  [opposite, Span { from: length_of(edge), to: length_of(edge) }]
}

fn part_facing(edge: Edge, other: Edge, side: Side) -> Span? {
  outward = F64(side.sign) * gap
  seen = try part_beside(other, edge, min(outward, 0.0), max(outward, 0.0))
  position = ahead(other, edge)
  Span.between(position.at(seen.from), position.at(seen.to))
}

// The part of an edge that's level with the base, and between these distances to its left.
fn part_beside(edge: Edge, base: Edge, low: F64, high: F64) -> Span? {
  level = try ahead(edge, base).between(0.0, length_of(base))
  level.common(try leftward(edge, base).between(low, high))
}

// The part of an edge that's close to a point.
fn part_near(edge: Edge, point: Point) -> Span? {
  (middle, away) = (distance_ahead(point, edge), distance_left(point, edge))
  radius = gap + slack
  if away.abs() > radius { return none }

  half = (radius * radius - away * away).sqrt()
  Span { from: middle - half, to: middle + half }.common(Span { from: 0.0, to: length_of(edge) })
}

// The part of an edge that a jutting corner faces. That's the wedge between what its edges face.
fn part_off_corner(edge: Edge, arriving: Edge, leaving: Edge) -> Span? {
  near = try part_near(edge, arriving.end)
  past = try ahead(edge, arriving).between(length_of(arriving), F64.infinity())
  before = try ahead(edge, leaving).between(-F64.infinity(), 0.0)
  near.common(try past.common(before))
}

fn length_of(edge: Edge) -> F64 { F64(Int(edge.start.squared_distance(edge.end))).sqrt() }

fn distance_ahead(point: Point, edge: Edge) -> F64 {
  F64(Int(edge.progress_of(point))) / length_of(edge)
}

fn distance_left(point: Point, edge: Edge) -> F64 {
  F64(Int(edge.side_of(point))) / length_of(edge)
}

// A distance that changes steadily from one end of an edge to the other.
data Ramp { first: F64, last: F64, length: F64 }

// How far an edge is ahead of the base's start.
fn ahead(edge: Edge, base: Edge) -> Ramp {
  Ramp {
    first: distance_ahead(edge.start, base),
    last: distance_ahead(edge.end, base),
    length: length_of(edge),
  }
}

// How far an edge is to the left of the base's line.
fn leftward(edge: Edge, base: Edge) -> Ramp {
  Ramp {
    first: distance_left(edge.start, base),
    last: distance_left(edge.end, base),
    length: length_of(edge),
  }
}

fn Ramp.at(self, position: F64) -> F64 { @first + (@last - @first) * position / @length }

// The part of the edge where the distance is within these limits.
fn Ramp.between(self, low: F64, high: F64) -> Span? {
  (least, most) = (low - slack, high + slack)
  whole = Span { from: 0.0, to: @length }
  if @first == @last {
    return if least <= @first <= most { whole } else { none }
  }

  slope = (@last - @first) / @length
  whole.common(Span.between((least - @first) / slope, (most - @first) / slope))
}

// Part of an edge or an outline, in millimeters from its start. It can be a single point.
data Span { from: F64, to: F64 }

fn Span.between(a: F64, b: F64) -> Span { Span { from: min(a, b), to: max(a, b) } }

fn Span.length(self) -> F64 { @to - @from }

fn Span.moved(self, distance: F64) -> Span { Span { from: @from + distance, to: @to + distance } }

fn Span.meets(self, other: Span) -> Bool { max(@from, other.from) <= min(@to, other.to) + slack }

fn Span.common(self, other: Span) -> Span? {
  (from, to) = (max(@from, other.from), min(@to, other.to))
  if from <= to { Span { from, to } } else { none }
}

// Puts spans in order, and makes one of those that meet.
fn merged(take spans: List<Span>) -> List<Span> {
  spans.sort_by(span => span.from)

  var unbroken = List<Span>()
  for span in spans {
    if edit unbroken.last() is some(last) and last.meets(span) {
      last.to = max(last.to, span.to)
    } else {
      unbroken.push(span)
    }
  }

  unbroken
}
