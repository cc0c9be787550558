import ./samples { at }

// Each letter is a site, 10 m east of the one before it.
fn grouped(letters: Str, walls: [Wall]) -> List<Block> {
  group(
    List.filled_by(letters.size, i => Site {
      id: letters[i..i + 1],
      complexity: 1,
      center: at(10 * i, 0),
    }),
    walls,
  )
}

fn names(blocks: [Block]) -> List<Text> {
  blocks.map(block => block.sites.map(site => site.id).join(""))
}

expect grouped("", []) == []
expect names(grouped("abc", [])) == ["a", "b", "c"]

test "walls join buildings through those between them" {
  blocks = grouped("abcde", [("d", "c"), ("a", "b"), ("b", "c")])
  expect names(blocks) == ["abcd", "e"]
  expect blocks[0].center == at(15, 0) and blocks[0].credit() == 4
}

test "a missing building cuts a terrace in two" {
  expect names(grouped("acd", [("a", "b"), ("b", "c"), ("c", "d")])) == ["a", "cd"]
}

type Letter = Int where 0 <= it < 10

fn walls_between(pairs: [(Letter, Letter)]) -> List<Wall> {
  pairs.map(((a, b)) => (copy "abcdefghij"[a..a + 1], copy "abcdefghij"[b..b + 1]))
}

fn in_any_order(blocks: [Block]) -> Set<Block> {
  Set.of(blocks.map(block => Block { ..block, sites: block.sites.sorted_by(site => site.id[..]) }))
}

test "joining blocks by more walls is the same as grouping their sites by all of the walls" (
  earlier: List<(Letter, Letter)>,
  later: List<(Letter, Letter)>,
) {
  parts = grouped("abcdefghi", walls_between(earlier))
  expect in_any_order(join(parts, walls_between(later)))
    == in_any_order(grouped("abcdefghi", walls_between(earlier + later)))
}
