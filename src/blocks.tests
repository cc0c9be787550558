import ./samples { at }

// Each letter is a site, 10 m east of the one before it.
fn grouped(letters: Str, walls: [Wall]) -> List<Block> {
  group(
    List.filled_by(letters.size, i => Site {
      id: letters[i..i + 1],
      complexity: 1,
      center: at(10 * i, 0),
    }),
    walls,
  )
}

fn names(blocks: [Block]) -> List<Text> {
  blocks.map(block => block.sites.map(site => site.id).join(""))
}

expect grouped("", []) == []
expect names(grouped("abc", [])) == ["a", "b", "c"]

test "walls join buildings through those between them" {
  blocks = grouped("abcde", [("d", "c"), ("a", "b"), ("b", "c")])
  expect names(blocks) == ["abcd", "e"]
  expect blocks[0].center == at(15, 0) and blocks[0].credit() == 4
}

test "a missing building cuts a terrace in two" {
  expect names(grouped("acd", [("a", "b"), ("b", "c"), ("c", "d")])) == ["a", "cd"]
}
