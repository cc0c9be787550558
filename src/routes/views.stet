// The JSON that several routes share. Its lengths are in meters.
import json { Json }
import /src/geometry { Point, map_reach, meter }
import /src/survey { Survey }

pub type PageSize = Int where 1 <= it <= 200

const reach_in_meters = F64(map_reach / meter)

pub type Meters = F64 where -reach_in_meters <= it <= reach_in_meters

// [x, y], as in GeoJSON.
pub type Position = (Meters, Meters)

pub fn to_point(position: Position) -> Point {
  Point { x: to_millimeters(position.0), y: to_millimeters(position.1) }
}

fn to_millimeters(length: Meters) -> Int {
  (length * F64(meter)).round().to_int() else panic("Meters are finite")
}

pub fn to_position(point: Point) -> Position {
  (F64(point.x) / F64(meter), F64(point.y) / F64(meter))
}

pub data BuildingView is Json {
  id: Text,
  complexity: Int,
  outline: List<Position>,
  shares_wall_with: List<Text>,
}

pub fn building_view(survey: Survey, id: Str) -> BuildingView {
  building = survey.building(id)
  BuildingView {
    id,
    complexity: building.complexity,
    outline: building.outline.corners.map(to_position),
    shares_wall_with: survey.neighbors(id),
  }
}
