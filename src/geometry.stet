// Points, rectangles and edges on a flat map. They're in whole millimeters, so every test on them
// is exact.

pub const meter = 1_000

// No map projection reaches further from its origin than this, which is 100,000 km.
pub const map_reach = 100_000_000 * meter

pub type Coordinate = Int where -map_reach <= it <= map_reach

// x grows to the east, and y to the north.
pub data Point { x: Coordinate, y: Coordinate }

pub fn Point.squared_distance(self, other: Point) -> i128 {
  (east, north) = (i128(other.x - @x), i128(other.y - @y))
  east * east + north * north
}

// An upright rectangle, including its sides.
pub data Bounds { low: Point, high: Point }

pub fn Bounds.around(points: [Point]) -> Bounds {
  require not points.is_empty()
  claim every point in points { result.has(point) }
  claim points.any(it => it.x == result.low.x) and points.any(it => it.x == result.high.x)
  claim points.any(it => it.y == result.low.y) and points.any(it => it.y == result.high.y)

  var low = points[0], high = points[0]
  for point in points {
    low = Point { x: min(low.x, point.x), y: min(low.y, point.y) }
    high = Point { x: max(high.x, point.x), y: max(high.y, point.y) }
  }

  Bounds { low, high }
}

pub fn Bounds.has(self, point: Point) -> Bool {
  @low.x <= point.x <= @high.x and @low.y <= point.y <= @high.y
}

pub spec fn Bounds.is_empty(self) -> Bool { @low.x > @high.x or @low.y > @high.y }

pub fn Bounds.center(self) -> Point {
  Point { x: (@low.x + @high.x).floor_div(2), y: (@low.y + @high.y).floor_div(2) }
}

pub fn Bounds.longer_side(self) -> Int { max(@high.x - @low.x, @high.y - @low.y) }

// Whether the two are at most `gap` apart along both axes.
pub fn Bounds.is_near(self, other: Bounds, gap: Int) -> Bool {
  claim every a: Point {
    every b: Point {
      if @has(a) and other.has(b) and (a.x - b.x).abs() <= gap and (a.y - b.y).abs() <= gap {
        result
      }
    }
  }

  max(@low.x - other.high.x, other.low.x - @high.x) <= gap
    and max(@low.y - other.high.y, other.low.y - @high.y) <= gap
}

pub data Edge { start: Point, end: Point }

pub fn Edge.bounds(self) -> Bounds { Bounds.around([@start, @end]) }

// The point's distance from the edge's line, times the edge's length. It's positive on the left.
pub fn Edge.side_of(self, point: Point) -> i128 {
  i128(@end.x - @start.x) * (point.y - @start.y) - i128(@end.y - @start.y) * (point.x - @start.x)
}

// How far the point is ahead of the edge's start, times the edge's length.
pub fn Edge.progress_of(self, point: Point) -> i128 {
  i128(@end.x - @start.x) * (point.x - @start.x) + i128(@end.y - @start.y) * (point.y - @start.y)
}

pub fn Edge.has(self, point: Point) -> Bool {
  @bounds().is_near(Bounds { low: point, high: point }, 0) and @side_of(point) == 0
}

// Whether the point is straight ahead, past the edge's end.
pub fn Edge.heads_on_to(self, point: Point) -> Bool {
  @side_of(point) == 0 and @progress_of(point) > @progress_of(@end)
}

// It isn't enough for an end of one to touch the other.
pub fn Edge.crosses_or_coincides_with(self, other: Edge) -> Bool {
  claim if result { @bounds().is_near(other.bounds(), 0) }

  if not @bounds().is_near(other.bounds(), 0) { return false }

  if @side_of(other.start) == 0 and @side_of(other.end) == 0 {
    (first, second) = (@progress_of(other.start), @progress_of(other.end))
    return max(first, second) > 0 and min(first, second) < @progress_of(@end)
  }

  @separates_ends_of(other) and other.separates_ends_of(self)
}

fn Edge.separates_ends_of(self, other: Edge) -> Bool {
  (first, second) = (@side_of(other.start), @side_of(other.end))
  min(first, second) < 0 < max(first, second)
}
