// Jobs are looked up by cells, which are the squares that their buildings are centered in. A job's
// own square wouldn't do, since a block can reach outside it.
import ./areas { Area }
import ./geometry { Point }
import ./squares { Side, Square }

// These affect only the speed.
const largest = 256
const sizes: List<Side> = [16, 64, largest]

// The smallest size at which the area has just one cell, or else the largest.
fn size_for(area: Area) -> Side {
  claim never panics
  claim sizes.has(result)

  first = area.blocks.first()?.sites.first() else return largest
  sizes.first_where(size => {
    cell = Square.around(first.center, size)
    area.blocks.all(block => block.sites.all(site => Square.around(site.center, size) == cell))
  }) else largest
}

pub spec fn is_cell_of(cell: Square, area: Area) -> Bool {
  opaque
  any block in area.blocks {
    any site in block.sites { cell == Square.around(site.center, size_for(area)) }
  }
}

pub fn of(area: Area) -> List<Square> {
  claim every cell: Square { result.has(cell) == is_cell_of(cell, area) }

  size = size_for(area)
  var found = List<Square>()
  for done, block in area.blocks {
    invariant every cell: Square {
      found.has(cell) == any earlier in area.blocks[..done] {
        any site in earlier.sites { cell == Square.around(site.center, size) }
      }
    }

    for site in block.sites { found.push(Square.around(site.center, size)) }
  }

  found.dedup()  // This only saves time.
  Set.of(found).keys()
}

// Any area that has a building centered at one of the points has one of these cells.
pub fn at(points: [Point]) -> List<Square> {
  claim every area: Area {
    if is_at_any(area, points) {
      any cell in result { is_cell_of(cell, area) }
    }
  }

  var found = Set<Square>()
  for done, size in sizes {
    invariant every earlier in sizes[..done] {
      every point in points { found.has(Square.around(point, earlier)) }
    }

    for point in points { found.add(Square.around(point, size)) }
  }

  found.keys()
}

pub spec fn is_at_any(area: Area, points: [Point]) -> Bool {
  any block in area.blocks {
    any site in block.sites { points.has(site.center) }
  }
}
