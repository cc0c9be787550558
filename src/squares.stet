// The nested squares that the map is divided into. The largest are districts, and each square has
// four quarters, down to those of one meter.
import ./geometry { Point, meter }

pub const district_size = 1_024

pub type Side = Int where 1 <= it <= district_size

// In meters. (x, y) is the south-west corner, and the north and east sides are outside the square.
pub data Square { x: Int, y: Int, size: Side }
pub Square is Ordered

// The square of this size that the point is in.
pub fn Square.around(point: Point, size: Side) -> Square {
  claim result.size == size and result.has(point)

  Square {
    x: point.x.floor_div(size * meter) * size,
    y: point.y.floor_div(size * meter) * size,
    size,
  }
}

pub fn district_of(point: Point) -> Square { Square.around(point, district_size) }

pub fn Square.district(self) -> Square {
  Square {
    x: @x - @x.floor_mod(district_size),
    y: @y - @y.floor_mod(district_size),
    size: district_size,
  }
}

pub spec fn Square.has(self, point: Point) -> Bool {
  @x * meter <= point.x < (@x + @size) * meter and @y * meter <= point.y < (@y + @size) * meter
}

// Whether `other` is one of the smaller squares that are nested in this one.
pub fn Square.surrounds(self, other: Square) -> Bool {
  other.size < @size and @x <= other.x < @x + @size and @y <= other.y < @y + @size
}

// From the point to the nearest part of the square, in square millimeters.
pub fn Square.squared_distance(self, point: Point) -> i128 {
  east = i128(point.x - point.x.clamp(@x * meter, (@x + @size) * meter))
  north = i128(point.y - point.y.clamp(@y * meter, (@y + @size) * meter))
  east * east + north * north
}

expect district_of(Point { x: -1, y: 1_024_000 }) == Square { x: -1_024, y: 1_024, size: 1_024 }
expect Square { x: -8, y: 1_016, size: 8 }.district() == Square { x: -1_024, y: 0, size: 1_024 }
