// What managers have uploaded: the buildings, and the walls that they share. It only ever grows.
import server/store
import ./geometry { Bounds, Point, meter }
import ./outlines { Outline }
import ./squares { Square, district_of }
import ./stretches { wall_gap }

// An id has to fit in a URL's path.
pub type BuildingId = Text
  where is_building_id(it), "must be 1 to 100 letters, digits or -_.: and not begin with a dot"

fn is_building_id(text: Str) -> Bool {
  1 <= text.size <= 100
    and not text.starts_with(".")
    and text.bytes.all(c => c.is_letter() or c.is_digit() or c is '-' | '_' | '.' | ':')
}

// A point of complexity is one unit of effort, and earns one credit.
pub type Complexity = Int where 1 <= it <= 1_000_000

pub data Building { outline: Outline, complexity: Complexity }

pub fn Building.center(self) -> Point { @outline.bounds.center() }

// Neighbors are looked up in a grid. Its cells' size affects only the speed.
const cell_size = 50 * meter

fn cells_near(bounds: Bounds, gap: Int) -> List<(Int, Int)> {
  var cells = List<(Int, Int)>()
  for column in (bounds.low.x - gap).floor_div(cell_size)..=(bounds.high.x + gap).floor_div(
    cell_size
  ) {
    for row in (bounds.low.y - gap).floor_div(cell_size)..=(bounds.high.y + gap).floor_div(
      cell_size
    ) {
      cells.push((column, row))
    }
  }

  cells
}

pub data BuildingIndexes { cell: store.Index<(Int, Int)>, district: store.Index<Square> }

pub BuildingIndexes is store.Indexes<Text, Building> {
  fn add_keys(edit self, _id: Text, building: Building) {
    for cell in cells_near(building.outline.bounds, 0) { @cell.add(cell) }
    @district.add_amount(district_of(building.center()), building.complexity)
  }
}

pub type Survey {
  pub readonly buildings: store.Table<Text, Building, store.InMemory, BuildingIndexes> =
    store.Table(),
  // Each wall has two rows, one from either side.
  pub readonly walls: store.Table<(Text, Text), ()> = store.Table(),
}

pub Survey is store.Tables

pub fn Survey.new() -> Survey { Survey {} }

// Adds a building under a new id, and records the walls that it shares with those already here.
pub fn Survey.add(edit self, id: Str, take building: Building) {
  for neighbor in @sharing_a_wall(building.outline) {
    @walls.insert((id, neighbor), ())
    @walls.insert((neighbor, id), ())
  }

  @buildings.insert(id, building)
}

fn Survey.sharing_a_wall(self, outline: Outline) -> List<Text> {
  var nearby = Set<Text>()
  for cell in cells_near(outline.bounds, wall_gap) {
    nearby.extend(@buildings.all_with_key(it => it.cell, cell).keys())
  }

  nearby.keys().filter(id => @building(id).outline.shares_wall(outline))
}

// Looks up a building by an id that was stored.
pub fn Survey.building(self, id: Str) -> Building {
  @buildings.get(id) else panic("buildings are never removed")
}

// The buildings that share a wall with this one, whether or not they're finished.
pub fn Survey.neighbors(self, id: Str) -> List<Text> {
  @walls.all().under(id).keys().map(((_, neighbor)) => neighbor)
}

// The districts that have a building. This reads one building in each.
pub fn Survey.districts(self) -> List<Square> {
  var districts = List<Square>()
  while @buildings.all_by(it => it.district).after(districts.last()).limit(1).values()
      is [building] {
    districts.push(district_of(building.center()))
  }

  districts
}
