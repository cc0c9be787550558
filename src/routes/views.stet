// The JSON that several routes share. Its lengths are in meters.
import json { Json }
import /src/positions { Position, to_position }
import /src/survey { Survey }

pub type PageSize = Int where 1 <= it <= 200

pub data BuildingView is Json {
  id: Text,
  complexity: Int,
  outline: List<Position>,
  shares_wall_with: List<Text>,
}

pub fn building_view(survey: Survey, id: Str) -> BuildingView {
  building = survey.building(id)
  BuildingView {
    id,
    complexity: building.complexity,
    outline: building.outline.corners.map(to_position),
    shares_wall_with: survey.neighbors(id),
  }
}
