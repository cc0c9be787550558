// How blocks are shared out among squares. Nothing here is stored, and no block is ever opened.
import ./blocks { Block, Site, Tally, lists }
import ./geometry { Bounds, Point }
import ./squares { Side, Square, is_halving, squares_nest }

// How many points of complexity make a day's work.
pub type DayEffort = Int where it >= 1

// The work of one job. A block is offered in the square that its center is in, though its buildings
// may reach outside.
pub data Area { square: Square, blocks: List<Block> }

pub fn Area.credit(self) -> Int { credit_of(@blocks) }

pub fn Area.building_count(self) -> Int { @blocks.sum(block => block.sites.size) }

pub fn Area.sites(self) -> List<Site> {
  claim every what: Tally { result.sum(site => site.tally(what)) == @tally(what) }
  claim every site: Site { result.has(site) == @has(site) }

  claim every id: Text { lists(result, id) == @lists(id) }

  var sites = List<Site>()
  for block in @blocks { sites.extend(block.sites) }
  sites
}

// Those of these buildings that it has. The bounds of their centers only save time.
pub fn Area.buildings_among(self, ids: Set<Text>, bounds: Bounds) -> List<Text> {
  claim every id in result { @lists(id) }
  claim every site: Site {
    if @has(site) and bounds.has(site.center) and ids.has(site.id) { result.has(site.id) }
  }

  var found = List<Text>()
  for block in @blocks {
    for site in block.sites {
      if bounds.has(site.center) and ids.has(site.id) { found.push(site.id) }
    }
  }

  found
}

pub fn Area.first_building(self) -> Str { @blocks[0].sites[0].id }

pub fn Area.find_nearest_block(self, point: Point) -> Size {
  @blocks.find_min_by(block => block.center.squared_distance(point)) else panic("no job is empty")
}

pub fn Area.find_block_with(self, building: Str) -> Size? {
  @blocks.find_where(block => block.sites.any(site => site.id == building))
}

pub spec fn Area.tally(self, what: Tally) -> Int {
  claim result >= 0

  tally_of(@blocks, what)
}

pub spec fn Area.has(self, site: Site) -> Bool {
  any block in @blocks { block.sites.has(site) }
}

pub spec fn Area.lists(self, building: Text) -> Bool {
  any block in @blocks { lists(block.sites, building) }
}

// Whether it's a day's work at most, or else a single block, which can't be cut. It isn't empty.
pub spec fn Area.fits(self, day: Int) -> Bool {
  @blocks.size == 1 or (@blocks.size > 1 and @tally(:credit) <= day)
}

// Whether it's a square of the grid, and has the center of each of its blocks.
pub spec fn Area.is_centered(self) -> Bool { are_centered_in(@square, @blocks) }

pub spec fn are_centered_in(square: Square, blocks: [Block]) -> Bool {
  square.is_on_grid() and every block in blocks { square.has(block.center) }
}

// What can be added up over the areas that lie in a square.
pub spec type Measure = jobs(Square) | work(Square)

pub spec fn Area.measure(self, what: Measure) -> Int {
  claim result >= 0

  match what {
    :jobs(square) => Int(square.covers(@square))
    :work(square) => if square.covers(@square) { @tally(:credit) } else { 0 }
  }
}

pub spec fn measure_of(areas: [Area], what: Measure) -> Int {
  areas.sum(area => area.measure(what))
}

// Whether the square has several of these areas, though they'd fit in one day and nothing's `held`
// between them.
pub spec fn is_needlessly_cut(square: Square, areas: [Area], held: [Square], day: Int) -> Bool {
  measure_of(areas, :jobs(square)) > 1
    and measure_of(areas, :work(square)) <= day
    and every other in held { not square.is_around(other) }
}

pub spec fn tally_of(blocks: [Block], what: Tally) -> Int { blocks.sum(block => block.tally(what)) }

fn credit_of(blocks: [Block]) -> Int {
  claim result == tally_of(blocks, :credit)

  blocks.sum(block => block.credit())
}

// Shares out the blocks in `square` among the largest squares that are each at most a day's work. A
// square that surrounds one of those in `held` is always cut, since part of it is someone's job.
pub fn cut(square: Square, take blocks: List<Block>, held: [Square], day: DayEffort) -> List<Area> {
  claim every what: Tally {
    result.sum(area => area.tally(what)) == tally_of(blocks, what)
  }

  claim every area in result {
    every block in area.blocks { blocks.has(block) }
  }

  claim every area in result { area.fits(day) }
  claim if are_centered_in(square, blocks) {
    every area in result { area.is_centered() and square.covers(area.square) }
  }

  claim every inner: Square {
    if are_centered_in(square, blocks) and inner.is_on_grid() and square.covers(inner) {
      not is_needlessly_cut(inner, result, held, day)
    }
  }

  claim terminates
  decreases square.size

  if blocks.is_empty() { return [] }

  is_small_enough = blocks.size == 1 or credit_of(blocks) <= day
  held_inside = held.filter(other => square.surrounds(other))
  if is_small_enough and held_inside.is_empty() { return [Area { square, blocks }] }

  // No square can part blocks with the same center, such as a ring of houses and a kiosk inside it.
  if square.size == 1 { return blocks.map(block => Area { square, blocks: [block] }) }

  spec are_centered = are_centered_in(square, blocks)
  quarters = by_square(blocks, square.size / 2)
  spec all = quarters
  var areas = List<Area>()
  for done, quarter in take quarters {
    invariant every what: Tally {
      areas.sum(area => area.tally(what)) == all[..done].sum(area => area.tally(what))
    }

    invariant if are_centered {
      every area in areas { area.is_centered() and square.covers(area.square) }
    }

    invariant every inner: Square {
      if are_centered and inner.is_on_grid() and inner.size < square.size {
        not is_needlessly_cut(inner, areas, held, day)
          and (measure_of(areas, :jobs(inner)) == 0
            or any i in 0..done { all[i].square.covers(inner) })
      }
    }

    prove if are_centered { quarter.is_centered() and square.covers(quarter.square) } by {
      squares_nest(quarter.square, square)
      prove square.has(quarter.blocks[0].center)
    }

    parts = cut(quarter.square, take quarter.blocks, held_inside, day)
    prove every inner: Square {
      if are_centered and inner.is_on_grid() and inner.size < square.size {
        if all[done].square.covers(inner) {
          every i in 0..done { not all[i].square.covers(inner) }
        } else {
          measure_of(parts, :jobs(inner)) == 0
        }
      }
    } by {
      squares_nest(inner, all[done].square)
      prove every i in 0..done { not all[i].square.overlaps(all[done].square) } by {
        squares_nest(all[i].square, all[done].square)
      }
    }

    areas.append(parts)
  }

  areas
}

pub data Split { kept: Area, released: List<Block> }

// Narrows an area to the largest square around its block `wanted` that leaves some other block out.
// Returns none if there is no other.
pub fn Area.split(self, wanted: Size) -> Split? {
  require wanted < @blocks.size
  claim (result is none) == (@blocks.size == 1)
  claim if result is some(parts) {
    parts.kept.blocks.has(@blocks[wanted])
      and parts.kept.blocks.size < @blocks.size
      and not parts.released.is_empty()
  }

  claim if result is some(parts) {
    every what: Tally {
      parts.kept.tally(what) + tally_of(parts.released, what) == @tally(what)
    }
  }

  claim if result is some(parts) {
    every block in parts.kept.blocks + parts.released { @blocks.has(block) }
  }

  claim if result is some(parts) and @square.is_on_grid() { parts.kept.is_centered() }

  if @blocks.size == 1 { return none }

  center = @blocks[wanted].center
  var size = @square.size
  loop {
    square = Square.around(center, size)
    outside = @blocks.filter(block => Square.around(block.center, size) != square)
    if not outside.is_empty() {
      inside = @blocks.filter(block => Square.around(block.center, size) == square)
      return Split { kept: Area { square, blocks: inside }, released: outside }
    }

    if size == 1 { break }
    size /= 2
  }

  // As in `cut`, blocks that no square can part are parted anyway.
  var others = copy @blocks
  alone = others.remove(wanted)
  Split { kept: Area { square: Square.around(center, 1), blocks: [alone] }, released: others }
}

// Each block is in one of the `areas`, or has buildings of none, or is `contested` by several.
pub data Regrouping { areas: List<Area>, unowned: List<Block>, contested: List<Block> }

// Fills these areas again, in the same order and squares, with the blocks that have their
// buildings.
pub fn regroup(owners: [Area], blocks: [Block]) -> Regrouping {
  claim result.areas.size == owners.size
  claim every i in 0..owners.size { result.areas[i].square == owners[i].square }
  claim every block in result.unowned { blocks.has(block) }
  claim every area in result.areas {
    every block in area.blocks { blocks.has(block) }
  }

  claim every what: Tally {
    result.areas.sum(area => area.tally(what))
        + tally_of(result.unowned, what)
        + tally_of(result.contested, what)
      == tally_of(blocks, what)
  }

  claim if are_disjoint(owners) and result.contested.is_empty() {
    keep_their_buildings(result.areas, owners, blocks)
  }

  owner_of = positions_by_building(owners)
  var areas = owners.map(area => Area { square: area.square, blocks: [] })
  var unowned = List<Block>(), contested = List<Block>()
  for done, block in blocks {
    invariant areas.size == owners.size
    invariant if are_disjoint(owners) and contested.is_empty() {
      keep_their_buildings(areas, owners, blocks[..done])
    }

    invariant every i in 0..owners.size { areas[i].square == owners[i].square }
    invariant every what: Tally {
      areas.sum(area => area.tally(what)) + tally_of(unowned, what) + tally_of(contested, what)
        == tally_of(blocks[..done], what)
    }

    found = block.sites.filter_map(site => owner_of.get(site.id))
    match found.first() {
      none => unowned.push(block)
      some(owner) if found.all(it => it == owner) => areas[owner].blocks.push(block)
      some(_) => contested.push(block)
    }
  }

  Regrouping { areas, unowned, contested }
}

// The position of the area that each building is in.
fn positions_by_building(areas: [Area]) -> Map<Text, Size> {
  claim every id, position in result { position < areas.size and areas[position].lists(id) }
  claim every area in areas {
    every id: Text {
      if area.lists(id) { result.has(id) }
    }
  }

  var positions = Map<Text, Size>()
  for position, area in areas {
    sites = area.sites()
    spec so_far = positions
    for done, site in sites {
      invariant every id: Text {
        if so_far.has(id) or lists(sites[..done], id) { positions.has(id) }
      }

      positions[site.id] = position
    }
  }

  positions
}

pub spec fn are_disjoint(areas: [Area]) -> Bool {
  every i in 0..areas.size {
    every j in 0..areas.size {
      every id: Text {
        if areas[i].lists(id) and areas[j].lists(id) { i == j }
      }
    }
  }
}

// Each area has those buildings of these blocks that the owner in its position had.
spec fn keep_their_buildings(areas: [Area], owners: [Area], blocks: [Block]) -> Bool {
  areas.size == owners.size and every i in 0..owners.size {
    every block in blocks {
      every site in block.sites {
        if owners[i].lists(site.id) { areas[i].blocks.has(block) }
      }
    }
  }
}

// Sorts blocks into the squares of this size that they're in.
pub fn by_square(take blocks: List<Block>, size: Side) -> List<Area> {
  claim every area in result { area.square.size == size and not area.blocks.is_empty() }
  claim if is_halving(size) {
    every area in result { area.is_centered() }
  }

  claim every j in 0..result.size {
    every i in 0..j { result[i].square != result[j].square }
  }

  claim every what: Tally {
    result.sum(area => area.tally(what)) == tally_of(blocks, what)
  }

  claim every area in result {
    every block in area.blocks { blocks.has(block) }
  }

  var areas = List<Area>()
  for done, block in take blocks {
    invariant every what: Tally {
      areas.sum(area => area.tally(what)) == tally_of((old blocks)[..done], what)
    }

    square = Square.around(block.center, size)
    if areas.find_where(area => area.square == square) is some(index) {
      areas[index].blocks.push(block)
    } else {
      areas.push(Area { square, blocks: [block] })
    }
  }

  areas
}
