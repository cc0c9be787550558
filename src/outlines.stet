// A building's outline, and the test of whether two buildings share a wall.
import server/store
import ./drawings { Drawing }
import ./geometry { Bounds, Edge, Point, meter }
import ./ground { goes_around_ground, undoes_itself }
import ./stretches { Pair, runs_beside, wall_gap }

pub const max_corners = 1_000
pub const max_width = 2_000 * meter

// An outline has to span this much, from west to east or from south to north.
const min_width = meter / 10

// A polygon, whose last corner is joined to its first. One that an earlier build saved may be under
// `min_width`, or cover no ground.
pub type Outline { pub readonly corners: List<Point>, pub readonly bounds: Bounds }
pub Outline is store.Row

pub type Flaw = too_many_corners | no_area | too_wide

// Every reason to refuse an outline is here. The list may end by repeating its first corner, as a
// ring in GeoJSON does. If rounding moved any corner, pass the `drawing` that it came from.
pub fn Outline.new(take corners: List<Point>, drawing: Drawing? = none) -> Outline {
  claim if succeeds { result.is_bounded() }

  // It spans at least 10 cm, from west to east or from south to north.
  claim if succeeds {
    any a in result.corners {
      any b in result.corners { b.x - a.x >= 100 or b.y - a.y >= 100 }
    }
  }

  corners.dedup()
  if corners.first() == corners.last() { _ = corners.pop() }
  if corners.size > max_corners { fail Flaw.too_many_corners }
  if corners.size < 3 { fail Flaw.no_area }

  bounds = Bounds.around(corners)
  if bounds.longer_side() > max_width { fail Flaw.too_wide }
  if bounds.longer_side() < min_width { fail Flaw.no_area }
  if undoes_itself(corners) { fail Flaw.no_area }

  // A drawing that covers no ground can gain a sliver, if rounding parts its way out from its way
  // back. One with more bends than an outline may have is judged only as it's rounded, which merges
  // them, since the work here can grow with their square.
  if drawing is some(drawn) and drawn.bends.size <= max_corners and not goes_around_ground(drawn) {
    fail Flaw.no_area
  }

  Outline { corners, bounds }
}

pub spec fn Outline.is_bounded(self) -> Bool {
  not @bounds.is_empty() and every corner in @corners { @bounds.has(corner) }
}

// Outlines that overlap count as sharing a wall, since they can't be modeled apart either.
pub fn Outline.shares_wall(self, other: Outline) -> Bool {
  claim if result { @bounds.is_near(other.bounds, wall_gap) }

  // The shortcuts by bounds never pass over two edges that cross or coincide.
  claim if @is_bounded() and other.is_bounded() and not result {
    every a in @straight_edges() {
      every b in other.straight_edges() { not a.crosses_or_coincides_with(b) }
    }
  }

  if not @bounds.is_near(other.bounds, wall_gap) { return false }

  (mine, theirs) = (@straight_edges(), other.straight_edges())
  (my_nearby, their_nearby) = (positions_near(mine, other.bounds), positions_near(theirs, @bounds))
  var pairs = List<Pair>()
  for done, i in my_nearby {
    invariant every a in my_nearby[..done] {
      every b in their_nearby { not mine[a].crosses_or_coincides_with(theirs[b]) }
    }

    bounds = mine[i].bounds()
    for tried, j in their_nearby {
      invariant every b in their_nearby[..tried] {
        not mine[i].crosses_or_coincides_with(theirs[b])
      }

      if not bounds.is_near(theirs[j].bounds(), wall_gap) { continue }
      if mine[i].crosses_or_coincides_with(theirs[j]) { return true }
      pairs.push((i, j))
    }
  }

  runs_beside(mine, theirs, pairs)
    or runs_beside(theirs, mine, pairs.map(((i, j)) => (j, i)))
    or my_nearby.any(i => other.encloses_part_of(mine[i]))
    or their_nearby.any(j => @encloses_part_of(theirs[j]))
}

fn positions_near(edges: [Edge], bounds: Bounds) -> List<Size> {
  claim every i: Size {
    result.has(i) == (i < edges.size and edges[i].bounds().is_near(bounds, wall_gap))
  }

  var positions = List<Size>()
  for position, edge in edges {
    if edge.bounds().is_near(bounds, wall_gap) { positions.push(position) }
  }

  positions
}

fn Outline.edge(self, index: Size) -> Edge {
  Edge { start: @corners[index], end: @corners[(index + 1) % @corners.size] }
}

// The edges from each bend to the next. Corners that are drawn along the way make no difference.
fn Outline.straight_edges(self) -> List<Edge> {
  claim every edge in result { @corners.has(edge.start) and @corners.has(edge.end) }

  var bends = List<Point>(), arriving = @edge(@corners.size - 1)
  for index in 0..@corners.size {
    leaving = @edge(index)
    if not arriving.heads_on_to(leaving.end) { bends.push(leaving.start) }
    arriving = leaving
  }

  List.filled_by(bends.size, i => Edge { start: bends[i], end: bends[(i + 1) % bends.size] })
}

// For an edge that crosses none of this outline's. It can then go in or out only at a corner, so
// each piece between the corners that it passes is wholly inside, or not at all.
fn Outline.encloses_part_of(self, edge: Edge) -> Bool {
  var stops = @corners.filter(corner => edge.has(corner))
  stops.sort_by(stop => edge.start.squared_distance(stop))

  var from = edge.start
  for stop in stops {
    if @encloses_midpoint(from, stop) { return true }
    from = stop
  }

  @encloses_midpoint(from, edge.end)
}

// Whether the point halfway between these is inside, and not on an edge. It is if the outline goes
// around it, once or more. Then a ray going east from it crosses more edges one way than the other.
fn Outline.encloses_midpoint(self, a: Point, b: Point) -> Bool {
  (x, y) = (a.x + b.x, a.y + b.y)  // These are doubled, to keep them whole.
  var turns = 0
  for index in 0..@corners.size {
    edge = @edge(index)
    Bounds { low, high } = edge.bounds()
    if y < 2 * low.y or y > 2 * high.y { continue }

    side = edge.side_of(a) + edge.side_of(b)
    if side == 0 and 2 * low.x <= x <= 2 * high.x { return false }

    goes_north = edge.start.y < edge.end.y
    is_to_the_east = if goes_north { side > 0 } else { side < 0 }
    if is_to_the_east and y < 2 * high.y {
      turns += if goes_north { 1 } else { -1 }
    }
  }

  turns != 0
}
