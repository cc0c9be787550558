import ./samples { at }
import ./survey { Complexity }

const district = Square { x: 0, y: 0, size: 1_024 }

fn lone(id: Str, x: Int, y: Int, complexity: Complexity) -> Block {
  Block { sites: [Site { id, complexity, center: at(x, y) }], center: at(x, y) }
}

fn describe(area: Area) -> Text {
  ids = area.blocks.map(block => block.sites[0].id).join("")
  "{ids} in {area.square.size} at {area.square.x},{area.square.y}"
}

fn cut_for_ten(blocks: [Block], held: [Square] = []) -> List<Text> {
  cut(district, blocks, held, 10).map(describe)
}

test "exactly a day's work stays whole, and one point more is cut" {
  expect cut_for_ten([lone("a", 0, 0, 5), lone("b", 512, 0, 5)]) == ["ab in 1024 at 0,0"]
  expect cut_for_ten([lone("a", 0, 0, 5), lone("b", 512, 0, 6)])
    == ["a in 512 at 0,0", "b in 512 at 512,0"]
}

test "squares are smaller where the work is denser" {
  blocks = [
    lone("a", 10, 10, 8),
    lone("b", 40, 10, 8),
    lone("c", 600, 600, 4),
    lone("d", 900, 900, 4),
  ]
  expect cut_for_ten(blocks) == ["a in 32 at 0,0", "b in 32 at 32,0", "cd in 512 at 512,512"]
}

test "a block of more than a day is a job by itself, even if another has the same center" {
  expect cut_for_ten([lone("a", 7, 7, 99)]) == ["a in 1024 at 0,0"]
  expect cut_for_ten([lone("a", 7, 7, 99), lone("b", 7, 7, 1)])
    == ["a in 1 at 7,7", "b in 1 at 7,7"]
}

test "no job is drawn around a square that someone holds" {
  held = [Square { x: 512, y: 512, size: 256 }]
  expect cut_for_ten([lone("a", 0, 0, 1), lone("b", 900, 900, 1)], held)
    == ["a in 512 at 0,0", "b in 256 at 768,768"]
}

test "a split goes down as far as it takes to leave something out" {
  blocks: List<Block> = [lone("a", 10, 10, 1), lone("b", 40, 10, 1), lone("c", 50, 10, 1)]
  expect Area { square: district, blocks }.split(1).map(it => describe(it.kept))
    == "bc in 32 at 32,0"

  stacked: List<Block> = [lone("a", 7, 7, 1), lone("b", 7, 7, 1)]
  expect Area { square: district, blocks: stacked }.split(1).map(it => describe(it.kept))
    == "b in 1 at 7,7"
}
