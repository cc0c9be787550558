// A block is a group of unfinished buildings that are joined by shared walls, or one that stands
// alone. Jobs are made of whole blocks, which is what keeps a wall's two sides together.
import graph { UnionFind }
import ./geometry { Bounds, Point }
import ./survey { Complexity, Survey }

// As much of an unfinished building as planning needs.
pub data Site { id: Text, complexity: Complexity, center: Point }

// The ids of two buildings that share a wall.
pub type Wall = (Text, Text)

pub data Block { sites: List<Site>, center: Point }

pub fn Block.credit(self) -> Int { @sites.sum(site => site.complexity) }

// The totals that no rearranging of work may change: the credit, and the number of times that each
// building is listed.
pub spec type Tally = credit | building(Text)

pub spec fn Site.tally(self, what: Tally) -> Int {
  match what {
    :credit => @complexity
    :building(id) => Int(@id == id)
  }
}

pub spec fn Block.tally(self, what: Tally) -> Int { @sites.sum(site => site.tally(what)) }

// Returns the sites that have these ids, and the rest.
pub fn pick_out(sites: [Site], ids: [Text]) -> (List<Site>, List<Site>) {
  claim every what: Tally {
    result.0.sum(it => it.tally(what)) + result.1.sum(it => it.tally(what))
      == sites.sum(it => it.tally(what))
  }

  wanted = Set.of(ids)
  (sites.filter(site => wanted.has(site.id)), sites.filter(site => not wanted.has(site.id)))
}

pub fn walls_of(sites: [Site], survey: Survey) -> List<Wall> {
  var walls = List<Wall>()
  for site in sites {
    for neighbor in survey.neighbors(site.id) { walls.push((site.id, neighbor)) }
  }

  walls
}

// Groups sites into the smallest blocks that keep each wall inside one. A wall joins nothing unless
// both of its buildings are among `sites`, so a finished building cuts its terrace in two.
pub fn group(sites: [Site], walls: [Wall]) -> List<Block> {
  claim every what: Tally {
    result.sum(block => block.tally(what)) == sites.sum(site => site.tally(what))
  }

  claim every block in result {
    every a in block.sites {
      every b in sites {
        if walls.has((a.id, b.id)) { block.sites.has(b) }
      }
    }
  }

  labels = block_labels(sites, walls)
  groups = sites.group_by(site => labels.get(site.id))
  prove every what: Tally {
    groups.entry_list().sum(entry => entry.value.sum(site => site.tally(what)))
      == sites.sum(site => site.tally(what))
  } by {
    sum_by_groups(sites, site => labels.get(site.id), groups, site => site.tally(what))
  }

  groups.entry_list().map(entry => Block { sites: entry.value, center: center_of(entry.value) })
}

// Labels each site's id with a number, which is the same for those that walls join.
fn block_labels(sites: [Site], walls: [Wall]) -> Map<Text, Size> {
  claim every site in sites { result.has(site.id) }
  claim every wall in walls {
    if result.has(wall.0) and result.has(wall.1) { result.get(wall.0) == result.get(wall.1) }
  }

  var numbers = Map<Text, Size>()
  for number, site in sites { numbers[site.id] = number }

  var joined = UnionFind()
  for done, (a, b) in walls {
    invariant every wall in walls[..done] {
      if numbers.get(wall.0) is some(i) and numbers.get(wall.1) is some(j) {
        joined.smallest_in_set(i) == joined.smallest_in_set(j)
      }
    }

    if numbers.get(a) is some(i) and numbers.get(b) is some(j) { _ = joined.union(i, j) }
  }

  var labels = Map<Text, Size>()
  roots = joined.labels(sites.size)
  for id, number in numbers {
    invariant every done, label in labels {
      numbers.get(done) is some(n) and label == joined.smallest_in_set(n)
    }

    labels[id] = roots[number]
  }

  labels
}

fn center_of(sites: [Site]) -> Point { Bounds.around(sites.map(site => site.center)).center() }
