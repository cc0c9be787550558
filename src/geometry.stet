// Points and rectangles on a flat map. They're in whole millimeters, so every test on them is
// exact.

pub const meter = 1_000

// No map projection reaches further from its origin than this, which is 100,000 km.
pub const map_reach = 100_000_000 * meter

pub type Coordinate = Int where -map_reach <= it <= map_reach

// x grows to the east, and y to the north.
pub data Point { x: Coordinate, y: Coordinate }

pub fn Point.squared_distance(self, other: Point) -> i128 {
  (east, north) = (i128(other.x - @x), i128(other.y - @y))
  east * east + north * north
}

// An upright rectangle, including its sides.
pub data Bounds { low: Point, high: Point }

pub fn Bounds.around(points: [Point]) -> Bounds {
  require not points.is_empty()

  var low = points[0], high = points[0]
  for point in points {
    low = Point { x: min(low.x, point.x), y: min(low.y, point.y) }
    high = Point { x: max(high.x, point.x), y: max(high.y, point.y) }
  }

  Bounds { low, high }
}

pub fn Bounds.center(self) -> Point {
  Point { x: (@low.x + @high.x).floor_div(2), y: (@low.y + @high.y).floor_div(2) }
}

pub fn Bounds.longer_side(self) -> Int { max(@high.x - @low.x, @high.y - @low.y) }

// Whether the two are at most `gap` apart along both axes.
pub fn Bounds.is_near(self, other: Bounds, gap: Int) -> Bool {
  max(@low.x - other.high.x, other.low.x - @high.x) <= gap
    and max(@low.y - other.high.y, other.low.y - @high.y) <= gap
}
