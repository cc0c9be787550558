// What managers have uploaded: the buildings, and the walls that they share. It only ever grows.
import server/store
import ./geometry { Bounds, Point, meter }
import ./outlines { Outline }
import ./squares { Square, district_of }
import ./stretches { wall_gap }

// An id has to fit in a URL's path.
pub type BuildingId = Text
  where is_building_id(it), "must be 1 to 100 letters, digits or -_.: and not begin with a dot"

fn is_building_id(text: Str) -> Bool {
  1 <= text.size <= 100
    and not text.starts_with(".")
    and text.bytes.all(c => c.is_letter() or c.is_digit() or c is '-' | '_' | '.' | ':')
}

// A point of complexity is one unit of effort, and earns one credit.
pub type Complexity = Int where 1 <= it <= 1_000_000

pub data Building { outline: Outline, complexity: Complexity }

pub fn Building.center(self) -> Point { @outline.bounds.center() }

// Neighbors are looked up in a grid of tiles. Their size affects only the speed.
const tile_size = 50 * meter

// A tile's column and row.
pub type Tile = (Int, Int)

// Whether some part of the tile is at most `gap` from the bounds, along both axes.
spec fn is_tile_near(tile: Tile, bounds: Bounds, gap: Int) -> Bool {
  tile.0 * tile_size <= bounds.high.x + gap
    and bounds.low.x - gap < (tile.0 + 1) * tile_size
    and tile.1 * tile_size <= bounds.high.y + gap
    and bounds.low.y - gap < (tile.1 + 1) * tile_size
}

fn tiles_near(bounds: Bounds, gap: Int) -> List<Tile> {
  claim every tile: Tile { result.has(tile) == is_tile_near(tile, bounds, gap) }

  var tiles = List<Tile>()
  for column in (bounds.low.x - gap).floor_div(tile_size)..=(bounds.high.x + gap).floor_div(
    tile_size
  ) {
    for row in (bounds.low.y - gap).floor_div(tile_size)..=(bounds.high.y + gap).floor_div(
      tile_size
    ) {
      invariant every tile: Tile {
        tiles.has(tile) == (is_tile_near(tile, bounds, gap) and tile < (column, row))
      }

      tiles.push((column, row))
    }
  }

  tiles
}

pub data BuildingIndexes { tile: store.Index<Tile>, district: store.Index<Square> }

pub BuildingIndexes is store.Indexes<Text, Building> {
  fn add_keys(edit self, _id: Text, building: Building) {
    claim every tile: Tile {
      @tile.has(tile)
        == ((old self).tile.has(tile) or is_tile_near(tile, building.outline.bounds, 0))
    }

    tiles = tiles_near(building.outline.bounds, 0)
    for done, tile in tiles {
      invariant every key: Tile {
        @tile.has(key) == ((old self).tile.has(key) or tiles[..done].has(key))
      }

      @tile.add(tile)
    }

    @district.add_amount(district_of(building.center()), building.complexity)
  }
}

pub type Survey {
  pub readonly buildings: store.Table<Text, Building, store.InMemory, BuildingIndexes> =
    store.Table(),
  // Each wall has two rows, one from either side.
  pub readonly walls: store.Table<(Text, Text), ()> = store.Table(),
}

pub Survey is store.Tables

pub fn Survey.new() -> Survey { Survey {} }

pub spec fn Survey.has(self, id: Text) -> Bool { @buildings.row(id) is not none }

pub spec fn Survey.has_wall(self, a: Text, b: Text) -> Bool { @walls.row((a, b)) is not none }

// Each wall is between two known buildings, and is saved from both sides.
pub spec fn Survey.is_valid(self) -> Bool {
  every a: Text {
    every b: Text {
      if @has_wall(a, b) { @has(a) and @has(b) and @has_wall(b, a) }
    }
  }
}

// `add` keeps this true, and nothing else can edit a Survey.
pub spec fn Survey.has_every_wall(self) -> Bool {
  every a: Text {
    every b: Text {
      if @outlines_share_wall(a, b) { @has_wall(a, b) }
    }
  }
}

// Whether `shares_wall` says so of two buildings, whichever of them is asked.
pub spec fn Survey.outlines_share_wall(self, a: Text, b: Text) -> Bool {
  a != b
    and @has_bounds(a)
    and @has_bounds(b)
    and @buildings.row(a) is some(one)
    and @buildings.row(b) is some(other)
    and @adjoins(a, other.outline)
    and @adjoins(b, one.outline)
}

pub spec fn Survey.is_worth(self, id: Text, credit: Int) -> Bool {
  @buildings.row(id) is some(building) and building.complexity == credit
}

// The buildings that it had are unchanged, and so are the walls between them.
pub spec fn Survey.extends(self, was: Survey) -> Bool {
  every a: Text {
    if was.has(a) {
      identical(@buildings.row(a), was.buildings.row(a)) and every b: Text {
        if was.has(b) { @has_wall(a, b) == was.has_wall(a, b) }
      }
    }
  }
}

// This is true of any building whose outline came from `Outline.new`.
spec fn Survey.has_bounds(self, id: Text) -> Bool {
  @buildings.row(id) is some(building) and not building.outline.bounds.is_empty()
}

// Whether the building with this id shares a wall with the outline. It doesn't use the grid.
spec fn Survey.adjoins(self, id: Text, outline: Outline) -> Bool {
  @buildings.row(id) is some(building)
    and building.outline.shares_wall(outline) returns _
    and building.outline.shares_wall(outline)
}

// Adds a building under a new id, and records the walls that it shares with those already here.
pub fn Survey.add(edit self, id: Str, take building: Building) {
  claim not (old self).has(id) and identical(@buildings.row(id), some(building))
  claim @buildings.differs_only_at((old self).buildings, id)

  // No other wall comes or goes.
  claim every a: Text {
    every b: Text {
      if a != id and b != id { @has_wall(a, b) == (old self).has_wall(a, b) }
    }
  }

  // A wall is saved from both sides, and only if the outlines share one.
  claim if (old self).is_valid() { @is_valid() }
  claim if (old self).is_valid() {
    every other: Text {
      if @has_wall(id, other) { (old self).adjoins(other, building.outline) }
    }
  }

  // None is missed.
  claim if (old self).has_every_wall() { @has_every_wall() }
  claim every other: Text {
    if (old self).adjoins(other, building.outline)
        and (old self).has_bounds(other)
        and @has_bounds(id) {
      @has_wall(id, other) and @has_wall(other, id)
    }
  }

  neighbors = @sharing_a_wall(building.outline)
  for done, neighbor in neighbors {
    invariant every a: Text {
      every b: Text {
        @has_wall(a, b)
          == ((old self).has_wall(a, b)
            or (a == id and neighbors[..done].has(b))
            or (b == id and neighbors[..done].has(a)))
      }
    }

    @walls.insert((id, neighbor), ())
    @walls.insert((neighbor, id), ())
  }

  @buildings.insert(id, building)
}

fn Survey.sharing_a_wall(self, outline: Outline) -> List<Text> {
  claim every id in result { @adjoins(id, outline) }
  claim every id: Text {
    if @adjoins(id, outline) and @has_bounds(id) and not outline.bounds.is_empty() {
      result.has(id)
    }
  }

  var found = List<Text>()
  for id in @near(outline.bounds) {
    invariant every other in found { @adjoins(other, outline) }

    if @building(id).outline.shares_wall(outline) { found.push(id) }
  }

  found
}

// Every building whose bounds come within 2 cm of these, and perhaps some others.
fn Survey.near(self, bounds: Bounds) -> List<Text> {
  claim every id: Text {
    if @buildings.row(id) is some(it)
        and it.outline.bounds.is_near(bounds, wall_gap)
        and @has_bounds(id)
        and not bounds.is_empty() {
      result.has(id)
    }
  }

  var nearby = Set<Text>()
  tiles = tiles_near(bounds, wall_gap)
  for done, tile in tiles {
    invariant every id: Text {
      every searched in tiles[..done] {
        if @buildings.row(id) is some(it) and is_tile_near(searched, it.outline.bounds, 0) {
          nearby.has(id)
        }
      }
    }

    nearby.extend(@buildings.all_with_key(it => it.tile, tile).keys())
  }

  prove every id: Text {
    if @buildings.row(id) is some(it)
        and it.outline.bounds.is_near(bounds, wall_gap)
        and @has_bounds(id)
        and not bounds.is_empty() {
      tiles.has(meeting_tile(it.outline.bounds, bounds)) and nearby.has(id)
    }
  }

  nearby.keys()
}

// A tile that the first is listed in, and that a search around the second looks in.
spec fn meeting_tile(listed: Bounds, sought: Bounds) -> Tile {
  claim if listed.is_near(sought, wall_gap) and not listed.is_empty() and not sought.is_empty() {
    is_tile_near(result, listed, 0) and is_tile_near(result, sought, wall_gap)
  }

  (
    max(listed.low.x, sought.low.x - wall_gap).floor_div(tile_size),
    max(listed.low.y, sought.low.y - wall_gap).floor_div(tile_size),
  )
}

// Looks up a building by an id that was stored.
pub fn Survey.building(self, id: Str) -> Building {
  @buildings.get(id) else panic("buildings are never removed")
}

// The buildings that share a wall with this one, whether or not they're finished.
pub fn Survey.neighbors(self, id: Str) -> List<Text> {
  claim every other: Text { result.has(other) == @has_wall(id, other) }

  @walls.all().under(id).keys().map(((_, neighbor)) => neighbor)
}

// The districts that have a building. This reads one building in each.
pub fn Survey.districts(self) -> List<Square> {
  var districts = List<Square>()
  while @buildings.all_by(it => it.district).after(districts.last()).limit(1).values()
      is [building] {
    districts.push(district_of(building.center()))
  }

  districts
}
