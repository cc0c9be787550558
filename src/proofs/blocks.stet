// Why joining the two sides of each wall joins nothing else.
part of blocks

// An id's label so far, if it's a site's.
spec fn label_of(id: Text, numbers: Map<Text, Size>, joined: UnionFind) -> Int? {
  joined.smallest_in_set(try numbers.get(id))
}

// If the pair has one label, `part` can't divide it without cutting a wall that has that label.
spec fn is_linked(
  pair: Wall,
  part: SpecSet<Text>,
  walls: [Wall],
  numbers: Map<Text, Size>,
  joined: UnionFind,
) -> Bool {
  opaque
  label = label_of(pair.0, numbers, joined)
  if label is not none and label_of(pair.1, numbers, joined) == label and is_cut(pair, part) {
    any wall in walls {
      label_of(wall.0, numbers, joined) == label
        and label_of(wall.1, numbers, joined) == label
        and is_cut(wall, part)
    }
  } else {
    true
  }
}

// A pair that's newly joined is linked from one of them to the new wall, across it, and on to the
// other.
proof fn stays_linked(
  pair: Wall,
  part: SpecSet<Text>,
  walls: [Wall],
  numbers: Map<Text, Size>,
  before: UnionFind,
  after: UnionFind,
  new: Wall,
) {
  require walls.has(new) and numbers.has(new.0) and numbers.has(new.1)
  require every other: Wall { is_linked(other, part, walls, numbers, before) }
  require every k: Int {
    (a, b) = (before.smallest_in_set(numbers[new.0]), before.smallest_in_set(numbers[new.1]))
    was = before.smallest_in_set(k)
    after.smallest_in_set(k) == if was == a or was == b { min(a, b) } else { was }
  }

  claim is_linked(pair, part, walls, numbers, after)

  if label_of(pair.0, numbers, before) != label_of(pair.1, numbers, before) {
    (near, far) = if label_of(pair.0, numbers, before) == label_of(new.0, numbers, before) {
      new
    } else {
      (new.1, new.0)
    }

    prove is_linked((pair.0, near), part, walls, numbers, before)
    prove is_linked((far, pair.1), part, walls, numbers, before)
  }
}

// ## The same for joining whole pieces

spec fn is_union(sites: [Site], pieces: [Block], labels: [Size], label: Int) -> Bool {
  every site: Site {
    sites.has(site)
      == any i in 0..pieces.size { labels.get(i) == some(label) and pieces[i].sites.has(site) }
  }
}

spec fn labels_follow_walls(pieces: [Block], labels: [Size], walls: [Wall]) -> Bool {
  every wall in walls {
    every i in 0..pieces.size {
      every j in 0..pieces.size {
        if lists(pieces[i].sites, wall.0) and lists(pieces[j].sites, wall.1) {
          labels.get(i) == labels.get(j)
        }
      }
    }
  }
}

// If two pieces have one label, `part` can't come between their first sites without dividing a
// piece that has that label, or cutting a wall between such pieces.
spec fn are_linked(
  i: Int,
  j: Int,
  part: SpecSet<Text>,
  pieces: [Block],
  labels: [Size],
  walls: [Wall],
) -> Bool {
  if labels.get(i) == labels.get(j)
      and pieces.get(i)?.sites.first() is some(a)
      and pieces.get(j)?.sites.first() is some(b)
      and is_cut((a.id, b.id), part) {
    any k in 0..pieces.size {
      labels.get(k) == labels.get(i)
        and (pieces[k].is_divided_by(part) or any m in 0..pieces.size {
          labels.get(m) == labels.get(i) and any wall in walls {
            lists(pieces[k].sites, wall.0) and lists(pieces[m].sites, wall.1) and is_cut(wall, part)
          }
        })
    }
  } else {
    true
  }
}

// `ends` has each piece's first site and those at walls, and `links` has the walls and a link from
// a piece's first site to each of its ends.
spec fn are_stand_ins(ends: [Site], links: [Wall], pieces: [Block], walls: [Wall]) -> Bool {
  (every wall in walls { links.has(wall) })
    and (every link in links {
      walls.has(link) or any piece in pieces {
        piece.encloses(link) and piece.sites.first()?.id == some(link.0)
      }
    })
    and (every end in ends {
      any piece in pieces {
        piece.sites.has(end)
          and piece.sites.first() is some(first)
          and links.has((first.id, end.id))
      }
    })
    and every piece in pieces {
      piece.sites.first() is some(first) and ends.has(first) and every site in piece.sites {
        if any wall in walls { wall.0 == site.id or wall.1 == site.id } {
          ends.has(site) and links.has((first.id, site.id))
        }
      }
    }
}

proof fn stand_ins_link_pieces(
  i: Int,
  j: Int,
  part: SpecSet<Text>,
  pieces: [Block],
  numbers: [Size],
  walls: [Wall],
  ends: [Site],
  links: [Wall],
  labels: Map<Text, Size>,
) {
  require are_stand_ins(ends, links, pieces, walls) and numbers.size == pieces.size
  require every id, _ in labels { lists(ends, id) }
  require every end in ends { labels.has(end.id) }
  require every link in links {
    if labels.has(link.0) and labels.has(link.1) { labels.get(link.0) == labels.get(link.1) }
  }

  require every k in 0..pieces.size {
    pieces[k].sites.first() is some(first) and labels.get(first.id) == some(numbers[k])
  }

  require every pair: Wall {
    if labels.has(pair.0) and labels.get(pair.0) == labels.get(pair.1) and is_cut(pair, part) {
      any link in links {
        labels.get(link.0) == labels.get(pair.0)
          and labels.get(link.1) == labels.get(pair.0)
          and is_cut(link, part)
      }
    }
  }

  claim are_linked(i, j, part, pieces, numbers, walls)

  prove every id: Text {
    if labels.has(id) {
      any k in 0..pieces.size {
        lists(pieces[k].sites, id) and labels.get(id) == some(numbers[k])
      }
    }
  }

  if numbers.get(i) == numbers.get(j)
      and pieces.get(i)?.sites.first() is some(a)
      and pieces.get(j)?.sites.first() is some(b)
      and is_cut((a.id, b.id), part) {
    prove any link in links {
      labels.get(link.0) == numbers.get(i)
        and labels.get(link.1) == numbers.get(i)
        and is_cut(link, part)
    }
  }
}

proof fn merging_joins(block: Block, pieces: [Block], labels: [Size], walls: [Wall]) {
  require labels.size == pieces.size and labels_follow_walls(pieces, labels, walls)
  require every part: SpecSet<Text> {
    every i in 0..pieces.size {
      every j in 0..pieces.size { are_linked(i, j, part, pieces, labels, walls) }
    }
  }

  require any label in labels { is_union(block.sites, pieces, labels, label) }
  claim block.is_joined_from(pieces, walls)

  if labels.find_where(label => is_union(block.sites, pieces, labels, label)) is some(first) {
    prove every survey: Survey {
      if (every piece in pieces { piece.is_indivisible(survey) })
          and (every wall in walls { survey.has_wall(wall.0, wall.1) }) {
        block.is_indivisible(survey)
      }
    } by {
      union_is_indivisible(block, pieces, labels, first, walls, survey)
    }
  }
}

proof fn union_is_indivisible(
  block: Block,
  pieces: [Block],
  labels: [Size],
  first: Int,
  walls: [Wall],
  survey: Survey,
) {
  require 0 <= first < labels.size
    and labels.size == pieces.size
    and is_union(block.sites, pieces, labels, labels[first])
  require every part: SpecSet<Text> {
    every i in 0..pieces.size {
      every j in 0..pieces.size { are_linked(i, j, part, pieces, labels, walls) }
    }
  }

  require every piece in pieces { piece.is_indivisible(survey) }
  require every wall in walls { survey.has_wall(wall.0, wall.1) }
  claim block.is_indivisible(survey)

  prove every part: SpecSet<Text> {
    if block.is_divided_by(part) {
      any wall: Wall {
        survey.has_wall(wall.0, wall.1) and block.encloses(wall) and is_cut(wall, part)
      }
    }
  } by {
    members = range_list(0, pieces.size).filter(k => labels[k] == labels[first])
    prove every k in members {
      every id: Text {
        if lists(pieces[k].sites, id) { lists(block.sites, id) }
      }
    }

    if members.first_where(k => pieces[k].is_divided_by(part)) is some(divided) {
      // It cuts one of that piece's own walls.
      prove any wall: Wall {
        survey.has_wall(wall.0, wall.1) and pieces[divided].encloses(wall) and is_cut(wall, part)
      }
    } else if members.first_where(k => pieces[k].sites.any(it => part.has(it.id))) is some(i)
        and members.first_where(k => pieces[k].sites.any(it => not part.has(it.id))) is some(j) {
      // It comes between whole pieces, so it cuts a wall that joined them.
      prove are_linked(i, j, part, pieces, labels, walls)
      prove any wall in walls { block.encloses(wall) and is_cut(wall, part) }
    }
  }
}
