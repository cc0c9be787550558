// Between the meters that are uploaded and shown, and the whole millimeters that are saved.
import ./geometry { Point, map_reach, meter }

pub const reach_in_meters = F64(map_reach / meter)

pub type Meters = F64 where -reach_in_meters <= it <= reach_in_meters

// [x, y], as in GeoJSON.
pub type Position = (Meters, Meters)

pub fn to_point(position: Position) -> Point {
  Point { x: to_millimeters(position.0), y: to_millimeters(position.1) }
}

fn to_millimeters(length: Meters) -> Int {
  (length * F64(meter)).round().to_int() else panic("Meters are finite")
}

pub fn to_position(point: Point) -> Position {
  (F64(point.x) / F64(meter), F64(point.y) / F64(meter))
}

// Whether it's in whole millimeters, so that rounding leaves it as it is.
pub fn is_whole(position: Position) -> Bool { to_position(to_point(position)) == position }
