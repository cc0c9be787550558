// Why joining the two sides of each wall joins nothing else.
part of blocks

// An id's label so far, if it's a site's.
spec fn label_of(id: Text, numbers: Map<Text, Size>, joined: UnionFind) -> Int? {
  joined.smallest_in_set(try numbers.get(id))
}

// If the pair has one label, `part` can't divide it without cutting a wall that has that label.
spec fn is_linked(
  pair: Wall,
  part: SpecSet<Text>,
  walls: [Wall],
  numbers: Map<Text, Size>,
  joined: UnionFind,
) -> Bool {
  opaque
  label = label_of(pair.0, numbers, joined)
  if label is not none and label_of(pair.1, numbers, joined) == label and is_cut(pair, part) {
    any wall in walls {
      label_of(wall.0, numbers, joined) == label
        and label_of(wall.1, numbers, joined) == label
        and is_cut(wall, part)
    }
  } else {
    true
  }
}

// A pair that's newly joined is linked from one of them to the new wall, across it, and on to the
// other.
proof fn stays_linked(
  pair: Wall,
  part: SpecSet<Text>,
  walls: [Wall],
  numbers: Map<Text, Size>,
  before: UnionFind,
  after: UnionFind,
  new: Wall,
) {
  require walls.has(new) and numbers.has(new.0) and numbers.has(new.1)
  require every other: Wall { is_linked(other, part, walls, numbers, before) }
  require every k: Int {
    (a, b) = (before.smallest_in_set(numbers[new.0]), before.smallest_in_set(numbers[new.1]))
    was = before.smallest_in_set(k)
    after.smallest_in_set(k) == if was == a or was == b { min(a, b) } else { was }
  }

  claim is_linked(pair, part, walls, numbers, after)

  if label_of(pair.0, numbers, before) != label_of(pair.1, numbers, before) {
    (near, far) = if label_of(pair.0, numbers, before) == label_of(new.0, numbers, before) {
      new
    } else {
      (new.1, new.0)
    }

    prove is_linked((pair.0, near), part, walls, numbers, before)
    prove is_linked((far, pair.1), part, walls, numbers, before)
  }
}
