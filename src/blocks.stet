// A block is a group of unfinished buildings that are joined by shared walls, or one that stands
// alone. Jobs are made of whole blocks, which is what keeps a wall's two sides together.
part proofs/blocks

import graph { UnionFind }
import ./geometry { Bounds, Point }
import ./survey { Complexity, Survey }

// As much of an unfinished building as planning needs.
pub data Site { id: Text, complexity: Complexity, center: Point }

pub spec fn Site.agrees_with(self, survey: Survey) -> Bool {
  survey.buildings.row(@id) is some(it) and it.complexity == @complexity and it.center() == @center
}

// The ids of two buildings that share a wall.
pub type Wall = (Text, Text)

pub data Block { sites: List<Site>, center: Point }

pub fn Block.credit(self) -> Int { @sites.sum(site => site.complexity) }

// The totals that no rearranging of work may change: the credit, and the number of times that each
// building is listed.
pub type Tally = credit | building(Text)

pub spec fn Site.tally(self, what: Tally) -> Int {
  match what {
    :credit => @complexity
    :building(id) => Int(@id == id)
  }
}

pub spec fn Block.tally(self, what: Tally) -> Int {
  claim result >= 0

  @sites.sum(site => site.tally(what))
}

pub spec fn lists(sites: [Site], id: Text) -> Bool {
  any site in sites { site.id == id }
}

// Whether `part` has some of the block's buildings, but not all.
spec fn Block.is_divided_by(self, part: SpecSet<Text>) -> Bool {
  (any site in @sites { part.has(site.id) }) and (any site in @sites { not part.has(site.id) })
}

pub spec fn Block.is_wholly_in(self, ids: [Text]) -> Bool {
  every site in @sites { ids.has(site.id) }
}

pub spec fn Block.is_partly_in(self, ids: [Text]) -> Bool {
  not @is_wholly_in(ids) and any site in @sites { ids.has(site.id) }
}

// However the block is divided, that cuts a saved wall between two of its buildings.
pub spec fn Block.is_indivisible(self, survey: Survey) -> Bool {
  opaque
  not @sites.is_empty() and every part: SpecSet<Text> {
    if @is_divided_by(part) {
      any wall: Wall {
        survey.has_wall(wall.0, wall.1) and @encloses(wall) and is_cut(wall, part)
      }
    }
  }
}

spec fn Block.encloses(self, wall: Wall) -> Bool { lists(@sites, wall.0) and lists(@sites, wall.1) }

spec fn is_cut(wall: Wall, part: SpecSet<Text>) -> Bool { part.has(wall.0) != part.has(wall.1) }

// Returns the sites that have these ids, and the rest.
pub fn pick_out(sites: [Site], ids: [Text]) -> (List<Site>, List<Site>) {
  claim every what: Tally {
    result.0.sum(it => it.tally(what)) + result.1.sum(it => it.tally(what))
      == sites.sum(it => it.tally(what))
  }

  claim every site: Site {
    result.0.has(site) == (sites.has(site) and ids.has(site.id))
      and result.1.has(site) == (sites.has(site) and not ids.has(site.id))
  }

  wanted = Set.of(ids)
  (sites.filter(site => wanted.has(site.id)), sites.filter(site => not wanted.has(site.id)))
}

// Returns the blocks whose buildings are all among these ids, and the rest.
pub fn pick_out_whole(blocks: [Block], ids: [Text]) -> (List<Block>, List<Block>) {
  claim every what: Tally {
    result.0.sum(it => it.tally(what)) + result.1.sum(it => it.tally(what))
      == blocks.sum(it => it.tally(what))
  }

  claim every block: Block {
    result.0.has(block) == (blocks.has(block) and block.is_wholly_in(ids))
      and result.1.has(block) == (blocks.has(block) and not block.is_wholly_in(ids))
  }

  wanted = Set.of(ids)
  (
    blocks.filter(block => block.sites.all(site => wanted.has(site.id))),
    blocks.filter(block => not block.sites.all(site => wanted.has(site.id))),
  )
}

// Every saved wall of these sites.
pub fn walls_of(sites: [Site], survey: Survey) -> List<Wall> {
  claim every wall: Wall {
    result.has(wall) == (lists(sites, wall.0) and survey.has_wall(wall.0, wall.1))
  }

  var walls = List<Wall>()
  for site in sites {
    walls.append(survey.neighbors(site.id).map(neighbor => (site.id, neighbor)))
  }

  walls
}

// The smallest blocks that keep each saved wall between these sites inside one.
pub fn of(sites: [Site], survey: Survey) -> List<Block> {
  claim every what: Tally {
    result.sum(block => block.tally(what)) == sites.sum(site => site.tally(what))
  }

  claim every block in result {
    every a in block.sites {
      sites.has(a) and every b in sites {
        if survey.has_wall(a.id, b.id) { block.sites.has(b) }
      }
    }
  }

  claim every block in result { block.is_indivisible(survey) }

  group(sites, walls_of(sites, survey))
}

// Joins the blocks that these walls are between. Their own walls aren't looked at again, so adding
// a house to a long terrace costs little.
pub fn join(take parts: List<Block>, walls: [Wall]) -> List<Block> {
  labels = part_labels(parts, walls)
  var groups = List<List<Site>>(), positions = Map<Size, Size>()
  for done, part in take parts {
    if positions.get(labels[done]) is some(position) {
      groups[position].append(take part.sites)
    } else {
      positions[labels[done]] = groups.size
      groups.push(take part.sites)
    }
  }

  var joined = List<Block>()
  for sites in take groups { joined.push(Block { center: center_of(sites), sites }) }
  joined
}

// Labels each block with a number, which is the same for those that walls join.
fn part_labels(parts: [Block], walls: [Wall]) -> List<Size> {
  // A block is linked from its first site to each one that's at a wall.
  at_wall = Set.of(walls.flat_map(((a, b)) => [a, b]))
  var ends = List<Site>(), links = copy walls
  for part in parts {
    ends.push(part.sites[0])
    for site in part.sites[1..] {
      if at_wall.has(site.id) {
        ends.push(site)
        links.push((part.sites[0].id, site.id))
      }
    }
  }

  labels = block_labels(ends, links)
  parts.map(part => labels[part.sites[0].id])
}

// Groups sites into the smallest blocks that keep each wall inside one. A wall joins nothing unless
// both of its buildings are among `sites`, so a finished building cuts its terrace in two.
pub fn group(sites: [Site], walls: [Wall]) -> List<Block> {
  claim every what: Tally {
    result.sum(block => block.tally(what)) == sites.sum(site => site.tally(what))
  }

  claim every block in result {
    every a in block.sites {
      every b in sites {
        if walls.has((a.id, b.id)) { block.sites.has(b) }
      }
    }
  }

  claim every block in result {
    not block.sites.is_empty() and every site in block.sites { sites.has(site) }
  }

  // No block could be smaller: however it's divided, that cuts one of its own walls.
  claim every block in result {
    every part: SpecSet<Text> {
      if block.is_divided_by(part) {
        any wall in walls { block.encloses(wall) and is_cut(wall, part) }
      }
    }
  }

  labels = block_labels(sites, walls)
  groups = sites.group_by(site => labels.get(site.id))
  prove every what: Tally {
    groups.entry_list().sum(entry => entry.value.sum(site => site.tally(what)))
      == sites.sum(site => site.tally(what))
  } by {
    sum_by_groups(sites, site => labels.get(site.id), groups, site => site.tally(what))
  }

  blocks =
    groups.entry_list().map(entry => Block { sites: entry.value, center: center_of(entry.value) })
  prove every block in blocks {
    every site in block.sites {
      labels.has(site.id) and every id: Text {
        lists(block.sites, id) == (labels.get(id) == labels.get(site.id))
      }
    }
  }

  prove every block in blocks {
    every part: SpecSet<Text> {
      if block.is_divided_by(part) {
        any wall in walls { block.encloses(wall) and is_cut(wall, part) }
      }
    }
  } by {
    if block.sites.first_where(it => part.has(it.id)) is some(a)
        and block.sites.first_where(it => not part.has(it.id)) is some(b) {
      prove is_cut((a.id, b.id), part) and labels.has(a.id) and labels.get(a.id) == labels.get(b.id)
      prove any wall in walls {
        labels.get(wall.0) == labels.get(a.id)
          and labels.get(wall.1) == labels.get(a.id)
          and is_cut(wall, part)
      }
    }
  }

  blocks
}

// Labels each site's id with a number, which is the same for those that walls join.
fn block_labels(sites: [Site], walls: [Wall]) -> Map<Text, Size> {
  claim every site in sites { result.has(site.id) }
  claim every id, _ in result { lists(sites, id) }
  claim every wall in walls {
    if result.has(wall.0) and result.has(wall.1) { result.get(wall.0) == result.get(wall.1) }
  }

  claim every part: SpecSet<Text> {
    every pair: Wall {
      if result.has(pair.0) and result.get(pair.0) == result.get(pair.1) and is_cut(pair, part) {
        any wall in walls {
          result.get(wall.0) == result.get(pair.0)
            and result.get(wall.1) == result.get(pair.0)
            and is_cut(wall, part)
        }
      }
    }
  }

  var numbers = Map<Text, Size>()
  for number, site in sites {
    invariant every id, n in numbers { n < number and sites[n].id == id }
    invariant every earlier in sites[..number] { numbers.has(earlier.id) }

    numbers[site.id] = number
  }

  var joined = UnionFind()
  for done, (a, b) in walls {
    invariant every wall in walls[..done] {
      if numbers.get(wall.0) is some(i) and numbers.get(wall.1) is some(j) {
        joined.smallest_in_set(i) == joined.smallest_in_set(j)
      }
    }

    invariant every part: SpecSet<Text> {
      every pair: Wall { is_linked(pair, part, walls, numbers, joined) }
    }

    if numbers.get(a) is some(i) and numbers.get(b) is some(j) {
      spec before = joined
      _ = joined.union(i, j)
      prove every part: SpecSet<Text> {
        every pair: Wall { is_linked(pair, part, walls, numbers, joined) }
      } by {
        stays_linked(pair, part, walls, numbers, before, joined, walls[done])
      }
    }
  }

  var labels = Map<Text, Size>()
  roots = joined.labels(sites.size)
  for id, number in numbers {
    invariant every done, label in labels {
      numbers.get(done) is some(n) and label == joined.smallest_in_set(n)
    }

    labels[id] = roots[number]
  }

  labels
}

fn center_of(sites: [Site]) -> Point { Bounds.around(sites.map(site => site.center)).center() }
