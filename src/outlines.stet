// A building's outline, and the test of whether two buildings share a wall.
import server/store
import ./geometry { Bounds, Point, meter }

pub const max_corners = 1_000
pub const max_width = 2_000 * meter

// Rounding moves a corner off the slanted wall that it stands on, so edges this close count as one
// wall...
pub const wall_gap = 20

// ...if they stay that close for this long. Otherwise they only meet at a corner.
const shortest_inexact_wall = 100

// A polygon, whose last corner is joined to its first.
pub type Outline { pub readonly corners: List<Point>, pub readonly bounds: Bounds }
pub Outline is store.Row

pub type Flaw = too_many_corners | no_area | too_wide

// The list may end by repeating its first corner, as a ring in GeoJSON does.
pub fn Outline.new(take corners: List<Point>) -> Outline {
  corners.dedup()
  if corners.first() == corners.last() { _ = corners.pop() }
  if corners.size > max_corners { fail Flaw.too_many_corners }
  if corners.size < 3 { fail Flaw.no_area }

  bounds = Bounds.around(corners)
  if bounds.longer_side() > max_width { fail Flaw.too_wide }

  first_edge = Edge { start: corners[0], end: corners[1] }
  if corners.all(corner => first_edge.side_of(corner) == 0) { fail Flaw.no_area }

  Outline { corners, bounds }
}

// Outlines that overlap count as sharing a wall, since they can't be modeled apart either.
pub fn Outline.shares_wall(self, other: Outline) -> Bool {
  if not @bounds.is_near(other.bounds, wall_gap) { return false }

  (my_edges, their_edges) = (@edges_near(other.bounds), other.edges_near(@bounds))
  my_edges.any(mine => their_edges.any(theirs => mine.joins(theirs)))
    or my_edges.any(edge => other.encloses_part_of(edge))
    or their_edges.any(edge => @encloses_part_of(edge))
}

fn Outline.edge(self, index: Size) -> Edge {
  Edge { start: @corners[index], end: @corners[(index + 1) % @corners.size] }
}

fn Outline.edges_near(self, bounds: Bounds) -> List<Edge> {
  List
    .filled_by(@corners.size, index => @edge(index))
    .filter(edge => edge.bounds().is_near(bounds, wall_gap))
}

// For an edge that crosses none of this outline's. It can then go in or out only at a corner, so
// each piece between the corners that it passes is wholly inside, or not at all.
fn Outline.encloses_part_of(self, edge: Edge) -> Bool {
  var stops = @corners.filter(corner => edge.has(corner))
  stops.sort_by(stop => edge.start.squared_distance(stop))

  var from = edge.start
  for stop in stops {
    if @encloses_midpoint(from, stop) { return true }
    from = stop
  }

  @encloses_midpoint(from, edge.end)
}

// Whether the point halfway between these is inside, and not on an edge. It is if a ray going east
// from it crosses an odd number of edges.
fn Outline.encloses_midpoint(self, a: Point, b: Point) -> Bool {
  (x, y) = (a.x + b.x, a.y + b.y)  // These are doubled, to keep them whole.
  var is_inside = false
  for index in 0..@corners.size {
    edge = @edge(index)
    Bounds { low, high } = edge.bounds()
    if y < 2 * low.y or y > 2 * high.y { continue }

    side = edge.side_of(a) + edge.side_of(b)
    if side == 0 and 2 * low.x <= x <= 2 * high.x { return false }

    is_to_the_east = if edge.start.y < edge.end.y { side > 0 } else { side < 0 }
    if is_to_the_east and y < 2 * high.y { is_inside = not is_inside }
  }

  is_inside
}

data Edge { start: Point, end: Point }

fn Edge.bounds(self) -> Bounds { Bounds.around([@start, @end]) }

// The point's distance from the edge's line, times the edge's length. It's positive on the left.
fn Edge.side_of(self, point: Point) -> i128 {
  i128(@end.x - @start.x) * (point.y - @start.y) - i128(@end.y - @start.y) * (point.x - @start.x)
}

fn Edge.has(self, point: Point) -> Bool {
  @bounds().is_near(Bounds { low: point, high: point }, 0) and @side_of(point) == 0
}

fn Edge.joins(self, other: Edge) -> Bool {
  if not @bounds().is_near(other.bounds(), wall_gap) { return false }

  @runs_along(other, gap: 0, length: 1)
    or @runs_along(other, gap: wall_gap, length: shortest_inexact_wall)
    or (@separates_ends_of(other) and other.separates_ends_of(self))
}

fn Edge.separates_ends_of(self, other: Edge) -> Bool {
  (first, second) = (@side_of(other.start), @side_of(other.end))
  min(first, second) < 0 < max(first, second)
}

// A stretch that two edges have in common begins and ends at ends of theirs. So this looks for two
// ends that are each within `gap` of the other edge, and at least `length` apart.
fn Edge.runs_along(self, other: Edge, gap: Int, length: Int) -> Bool {
  contacts = [@start, @end].filter(point => other.is_near(point, gap))
    + [other.start, other.end].filter(point => @is_near(point, gap))
  contacts.any(a => contacts.any(b => a.squared_distance(b) >= length * length))
}

fn Edge.is_near(self, point: Point, gap: Int) -> Bool {
  squared_length = @start.squared_distance(@end)
  along =
    i128(@end.x - @start.x) * (point.x - @start.x) + i128(@end.y - @start.y) * (point.y - @start.y)
  if along <= 0 { return point.squared_distance(@start) <= gap * gap }
  if along >= squared_length { return point.squared_distance(@end) <= gap * gap }

  side = @side_of(point)
  side * side <= squared_length * gap * gap
}
