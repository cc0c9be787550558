// A block is a group of unfinished buildings that are joined by shared walls, or one that stands
// alone. Jobs are made of whole blocks, which is what keeps a wall's two sides together.
part proofs/blocks

import graph { UnionFind }
import ./geometry { Bounds, Point }
import ./survey { Complexity, Survey }

// As much of an unfinished building as planning needs.
pub data Site { id: Text, complexity: Complexity, center: Point }

pub spec fn Site.agrees_with(self, survey: Survey) -> Bool {
  survey.buildings.row(@id) is some(it) and it.complexity == @complexity and it.center() == @center
}

// The ids of two buildings that share a wall.
pub type Wall = (Text, Text)

pub data Block { sites: List<Site>, center: Point }

pub fn Block.credit(self) -> Int { @sites.sum(site => site.complexity) }

// The totals that no rearranging of work may change: the credit, and the number of times that each
// building is listed.
pub type Tally = credit | building(Text)

pub spec fn Site.tally(self, what: Tally) -> Int {
  match what {
    :credit => @complexity
    :building(id) => Int(@id == id)
  }
}

pub spec fn Block.tally(self, what: Tally) -> Int {
  claim result >= 0

  @sites.sum(site => site.tally(what))
}

pub spec fn lists(sites: [Site], id: Text) -> Bool {
  any site in sites { site.id == id }
}

// Whether `part` has some of the block's buildings, but not all.
spec fn Block.is_divided_by(self, part: SpecSet<Text>) -> Bool {
  (any site in @sites { part.has(site.id) }) and (any site in @sites { not part.has(site.id) })
}

pub spec fn Block.is_wholly_in(self, ids: [Text]) -> Bool {
  every site in @sites { ids.has(site.id) }
}

pub spec fn Block.is_partly_in(self, ids: [Text]) -> Bool {
  not @is_wholly_in(ids) and any site in @sites { ids.has(site.id) }
}

// However the block is divided, that cuts a saved wall between two of its buildings.
pub spec fn Block.is_indivisible(self, survey: Survey) -> Bool {
  opaque
  not @sites.is_empty() and every part: SpecSet<Text> {
    if @is_divided_by(part) {
      any wall: Wall {
        survey.has_wall(wall.0, wall.1) and @encloses(wall) and is_cut(wall, part)
      }
    }
  }
}

spec fn Block.encloses(self, wall: Wall) -> Bool { lists(@sites, wall.0) and lists(@sites, wall.1) }

spec fn is_cut(wall: Wall, part: SpecSet<Text>) -> Bool { part.has(wall.0) != part.has(wall.1) }

// Returns the sites that have these ids, and the rest.
pub fn pick_out(sites: [Site], ids: [Text]) -> (List<Site>, List<Site>) {
  claim every what: Tally {
    result.0.sum(it => it.tally(what)) + result.1.sum(it => it.tally(what))
      == sites.sum(it => it.tally(what))
  }

  claim every site: Site {
    result.0.has(site) == (sites.has(site) and ids.has(site.id))
      and result.1.has(site) == (sites.has(site) and not ids.has(site.id))
  }

  wanted = Set.of(ids)
  (sites.filter(site => wanted.has(site.id)), sites.filter(site => not wanted.has(site.id)))
}

// Returns the blocks whose buildings are all among these ids, and the rest.
pub fn pick_out_whole(blocks: [Block], ids: [Text]) -> (List<Block>, List<Block>) {
  claim every what: Tally {
    result.0.sum(it => it.tally(what)) + result.1.sum(it => it.tally(what))
      == blocks.sum(it => it.tally(what))
  }

  claim every block: Block {
    result.0.has(block) == (blocks.has(block) and block.is_wholly_in(ids))
      and result.1.has(block) == (blocks.has(block) and not block.is_wholly_in(ids))
  }

  wanted = Set.of(ids)
  (
    blocks.filter(block => block.sites.all(site => wanted.has(site.id))),
    blocks.filter(block => not block.sites.all(site => wanted.has(site.id))),
  )
}

// Every saved wall of these sites.
pub fn walls_of(sites: [Site], survey: Survey) -> List<Wall> {
  claim every wall: Wall {
    result.has(wall) == (lists(sites, wall.0) and survey.has_wall(wall.0, wall.1))
  }

  var walls = List<Wall>()
  for site in sites {
    walls.append(survey.neighbors(site.id).map(neighbor => (site.id, neighbor)))
  }

  walls
}

// The smallest blocks that keep each saved wall between these sites inside one. It reads all of
// their walls, as it has to where a finished building may have cut a block in two.
pub fn of(sites: [Site], survey: Survey) -> List<Block> {
  claim every what: Tally {
    result.sum(block => block.tally(what)) == sites.sum(site => site.tally(what))
  }

  claim every block in result {
    every a in block.sites {
      sites.has(a) and every b in sites {
        if survey.has_wall(a.id, b.id) { block.sites.has(b) }
      }
    }
  }

  claim every block in result { block.is_indivisible(survey) }

  group(sites, walls_of(sites, survey))
}

// Joins the blocks that these walls are between. Their own walls aren't looked at again, so adding
// a house to a long terrace costs little.
pub fn join(take pieces: List<Block>, walls: [Wall]) -> List<Block> {
  claim every what: Tally {
    result.sum(block => block.tally(what)) == pieces.sum(piece => piece.tally(what))
  }

  claim every block in result { block.is_joined_from(pieces, walls) }

  labels = piece_labels(pieces, walls)
  joined = merge(pieces, labels)
  prove every block in joined { block.is_joined_from(old pieces, walls) } by {
    merging_joins(block, old pieces, labels, walls)
  }

  joined
}

pub spec fn any_lists(blocks: [Block], id: Text) -> Bool {
  any block in blocks { lists(block.sites, id) }
}

// It's made of whole pieces, and none of the walls between pieces leads out of it. If they can't be
// divided, nor can it.
pub spec fn Block.is_joined_from(self, pieces: [Block], walls: [Wall]) -> Bool {
  (every site in @sites {
    any piece in pieces {
      piece.sites.has(site) and every other in piece.sites { @sites.has(other) }
    }
  })
    and (every wall in walls {
      if any_lists(pieces, wall.0) and any_lists(pieces, wall.1) {
        lists(@sites, wall.0) == lists(@sites, wall.1)
      }
    })
    and every survey: Survey {
      if (every piece in pieces { piece.is_indivisible(survey) })
          and (every wall in walls { survey.has_wall(wall.0, wall.1) }) {
        @is_indivisible(survey)
      }
    }
}

// Labels each piece with a number, which is the same for those that walls join.
fn piece_labels(pieces: [Block], walls: [Wall]) -> List<Size> {
  claim result.size == pieces.size and labels_follow_walls(pieces, result, walls)
  claim every part: SpecSet<Text> {
    every i in 0..pieces.size {
      every j in 0..pieces.size { are_linked(i, j, part, pieces, result, walls) }
    }
  }

  // A piece's first site stands for it, and is linked to each of its sites that's at a wall.
  at_wall = Set.of(walls.map(wall => wall.0) + walls.map(wall => wall.1))
  var ends = List<Site>(), links = copy walls
  for done, piece in pieces {
    invariant are_stand_ins(ends, links, pieces[..done], walls)

    first = piece.sites[0].id
    its_ends = piece.sites.filter(site => site.id == first or at_wall.has(site.id))
    links.append(its_ends.map(site => (first, site.id)))
    ends.append(its_ends)
  }

  labels = block_labels(ends, links)
  numbers = pieces.map(piece => labels[piece.sites[0].id])
  prove every part: SpecSet<Text> {
    every i in 0..pieces.size {
      every j in 0..pieces.size { are_linked(i, j, part, pieces, numbers, walls) }
    }
  } by {
    stand_ins_link_pieces(i, j, part, pieces, numbers, walls, ends, links, labels)
  }

  numbers
}

// Makes one block of the pieces with each label.
fn merge(take pieces: List<Block>, labels: [Size]) -> List<Block> {
  require labels.size == pieces.size
  claim every what: Tally {
    result.sum(block => block.tally(what)) == pieces.sum(piece => piece.tally(what))
  }

  claim every block in result {
    any label in labels { is_union(block.sites, pieces, labels, label) }
  }

  var merged = List<Block>(), positions = Map<Size, Size>()
  spec var their_labels = List<Size>()
  for done, piece in take pieces {
    invariant every what: Tally {
      merged.sum(block => block.tally(what)) == (old pieces)[..done].sum(it => it.tally(what))
    }

    invariant their_labels.size == merged.size
    invariant every label, at in positions { at < their_labels.size and their_labels[at] == label }
    invariant every label in labels[..done] { positions.has(label) }
    invariant every at in 0..merged.size {
      labels.has(their_labels[at])
        and positions.get(their_labels[at]) == some(at)
        and is_union(merged[at].sites, (old pieces)[..done], labels, their_labels[at])
    }

    if positions.get(labels[done]) is some(position) {
      merged[position].sites.append(take piece.sites)
    } else {
      positions[labels[done]] = merged.size
      merged.push(piece)
      spec their_labels = their_labels + [labels[done]]
    }
  }

  for edit block in merged { block.center = center_of(block.sites) }
  merged
}

// Groups sites into the smallest blocks that keep each wall inside one. A wall joins nothing unless
// both of its buildings are among `sites`, so a finished building cuts its terrace in two.
pub fn group(sites: [Site], walls: [Wall]) -> List<Block> {
  claim every what: Tally {
    result.sum(block => block.tally(what)) == sites.sum(site => site.tally(what))
  }

  claim every block in result {
    every a in block.sites {
      every b in sites {
        if walls.has((a.id, b.id)) { block.sites.has(b) }
      }
    }
  }

  claim every block in result {
    not block.sites.is_empty() and every site in block.sites { sites.has(site) }
  }

  // No block could be smaller: however it's divided, that cuts one of its own walls.
  claim every block in result {
    every part: SpecSet<Text> {
      if block.is_divided_by(part) {
        any wall in walls { block.encloses(wall) and is_cut(wall, part) }
      }
    }
  }

  labels = block_labels(sites, walls)
  groups = sites.group_by(site => labels.get(site.id))
  prove every what: Tally {
    groups.entry_list().sum(entry => entry.value.sum(site => site.tally(what)))
      == sites.sum(site => site.tally(what))
  } by {
    sum_by_groups(sites, site => labels.get(site.id), groups, site => site.tally(what))
  }

  blocks =
    groups.entry_list().map(entry => Block { sites: entry.value, center: center_of(entry.value) })
  prove every block in blocks {
    every site in block.sites {
      labels.has(site.id) and every id: Text {
        lists(block.sites, id) == (labels.get(id) == labels.get(site.id))
      }
    }
  }

  prove every block in blocks {
    every part: SpecSet<Text> {
      if block.is_divided_by(part) {
        any wall in walls { block.encloses(wall) and is_cut(wall, part) }
      }
    }
  } by {
    if block.sites.first_where(it => part.has(it.id)) is some(a)
        and block.sites.first_where(it => not part.has(it.id)) is some(b) {
      prove is_cut((a.id, b.id), part) and labels.has(a.id) and labels.get(a.id) == labels.get(b.id)
      prove any wall in walls {
        labels.get(wall.0) == labels.get(a.id)
          and labels.get(wall.1) == labels.get(a.id)
          and is_cut(wall, part)
      }
    }
  }

  blocks
}

// Labels each site's id with a number, which is the same for those that walls join.
fn block_labels(sites: [Site], walls: [Wall]) -> Map<Text, Size> {
  claim every site in sites { result.has(site.id) }
  claim every id, _ in result { lists(sites, id) }
  claim every wall in walls {
    if result.has(wall.0) and result.has(wall.1) { result.get(wall.0) == result.get(wall.1) }
  }

  claim every part: SpecSet<Text> {
    every pair: Wall {
      if result.has(pair.0) and result.get(pair.0) == result.get(pair.1) and is_cut(pair, part) {
        any wall in walls {
          result.get(wall.0) == result.get(pair.0)
            and result.get(wall.1) == result.get(pair.0)
            and is_cut(wall, part)
        }
      }
    }
  }

  var numbers = Map<Text, Size>()
  for number, site in sites {
    invariant every id, n in numbers { n < number and sites[n].id == id }
    invariant every earlier in sites[..number] { numbers.has(earlier.id) }

    numbers[site.id] = number
  }

  var joined = UnionFind()
  for done, (a, b) in walls {
    invariant every wall in walls[..done] {
      if numbers.get(wall.0) is some(i) and numbers.get(wall.1) is some(j) {
        joined.smallest_in_set(i) == joined.smallest_in_set(j)
      }
    }

    invariant every part: SpecSet<Text> {
      every pair: Wall { is_linked(pair, part, walls, numbers, joined) }
    }

    if numbers.get(a) is some(i) and numbers.get(b) is some(j) {
      spec before = joined
      _ = joined.union(i, j)
      prove every part: SpecSet<Text> {
        every pair: Wall { is_linked(pair, part, walls, numbers, joined) }
      } by {
        stays_linked(pair, part, walls, numbers, before, joined, walls[done])
      }
    }
  }

  var labels = Map<Text, Size>()
  roots = joined.labels(sites.size)
  for id, number in numbers {
    invariant every done, label in labels {
      numbers.get(done) is some(n) and label == joined.smallest_in_set(n)
    }

    labels[id] = roots[number]
  }

  labels
}

fn center_of(sites: [Site]) -> Point { Bounds.around(sites.map(site => site.center)).center() }
