// The nested squares that the map is divided into. The largest are districts, and each square has
// four quarters, down to those of one meter.
import ./geometry { Point, meter }

pub const district_size = 1_024

pub type Side = Int where 1 <= it <= district_size

// In meters. (x, y) is the south-west corner, and the north and east sides are outside the square.
pub data Square { x: Int, y: Int, size: Side }
pub Square is Ordered

// The square of this size that the point is in.
pub fn Square.around(point: Point, size: Side) -> Square {
  claim result.size == size and result.has(point)
  claim if is_halving(size) { result.is_on_grid() }

  Square {
    x: point.x.floor_div(size * meter) * size,
    y: point.y.floor_div(size * meter) * size,
    size,
  }
}

pub fn district_of(point: Point) -> Square { Square.around(point, district_size) }

pub fn Square.district(self) -> Square {
  claim result.is_district() and result.shares_district(self)

  Square {
    x: @x - @x.floor_mod(district_size),
    y: @y - @y.floor_mod(district_size),
    size: district_size,
  }
}

pub spec fn Square.has(self, point: Point) -> Bool {
  @x * meter <= point.x < (@x + @size) * meter and @y * meter <= point.y < (@y + @size) * meter
}

pub spec fn is_halving(size: Int) -> Bool {
  size is 1 | 2 | 4 | 8 | 16 | 32 | 64 | 128 | 256 | 512 | 1_024
}

// Whether it's a district, or a quarter of one, or a quarter of that, and so on.
pub spec fn Square.is_on_grid(self) -> Bool {
  is_halving(@size) and @x.floor_mod(@size) == 0 and @y.floor_mod(@size) == 0
}

pub spec fn Square.is_district(self) -> Bool { @size == district_size and @is_on_grid() }

pub spec fn Square.shares_district(self, other: Square) -> Bool {
  @x.floor_div(district_size) == other.x.floor_div(district_size)
    and @y.floor_div(district_size) == other.y.floor_div(district_size)
}

pub spec fn Square.covers(self, other: Square) -> Bool {
  @x <= other.x
    and other.x + other.size <= @x + @size
    and @y <= other.y
    and other.y + other.size <= @y + @size
}

pub spec fn Square.is_around(self, other: Square) -> Bool {
  other.size < @size and @x <= other.x < @x + @size and @y <= other.y < @y + @size
}

pub spec fn Square.overlaps(self, other: Square) -> Bool {
  @x < other.x + other.size
    and other.x < @x + @size
    and @y < other.y + other.size
    and other.y < @y + @size
}

// Squares on the grid never overlap just in part.
pub proof fn squares_nest(inner: Square, outer: Square) {
  require inner.is_on_grid() and outer.is_on_grid() and inner.size <= outer.size
  claim if inner.overlaps(outer) { outer.covers(inner) }

  spans_nest(inner.x, inner.size, outer.x, outer.size)
  spans_nest(inner.y, inner.size, outer.y, outer.size)
}

pub proof fn district_covers(district: Square, square: Square) {
  require district.is_district() and square.is_on_grid()
  claim district.covers(square) == district.shares_district(square)
  claim district.covers(square) or not district.overlaps(square)

  squares_nest(square, district)
}

pub proof fn covered_shares_district(outer: Square, inner: Square) {
  claim if outer.is_on_grid() and outer.covers(inner) { inner.shares_district(outer) }

  if outer.is_on_grid() {
    // Along each axis, the outer square stays inside one district.
    spans_nest(outer.x, outer.size, outer.x.floor_div(district_size) * district_size, district_size)
    spans_nest(outer.y, outer.size, outer.y.floor_div(district_size) * district_size, district_size)
  }
}

proof fn spans_nest(start: Int, size: Int, outer_start: Int, outer_size: Int) {
  require is_halving(size) and is_halving(outer_size) and size <= outer_size
  require start.floor_mod(size) == 0 and outer_start.floor_mod(outer_size) == 0
  claim if start < outer_start + outer_size and outer_start < start + size {
    outer_start <= start and start + size <= outer_start + outer_size
  }

  prove outer_size.floor_mod(size) == 0
  prove outer_start.floor_mod(size) == 0
}

// Whether `other` is one of the smaller squares that are nested in this one.
pub fn Square.surrounds(self, other: Square) -> Bool {
  other.size < @size and @x <= other.x < @x + @size and @y <= other.y < @y + @size
}

// From the point to the nearest part of the square, in square millimeters.
pub fn Square.squared_distance(self, point: Point) -> i128 {
  east = i128(point.x - point.x.clamp(@x * meter, (@x + @size) * meter))
  north = i128(point.y - point.y.clamp(@y * meter, (@y + @size) * meter))
  east * east + north * north
}

expect district_of(Point { x: -1, y: 1_024_000 }) == Square { x: -1_024, y: 1_024, size: 1_024 }
expect Square { x: -8, y: 1_016, size: 8 }.district() == Square { x: -1_024, y: 0, size: 1_024 }
