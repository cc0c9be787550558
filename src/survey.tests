import ./samples { at, house }

test "a wall is found when its gap lies across two cells of the grid" {
  east = house(0, 0)
  corners = [Point { x: -1, y: 0 }, Point { x: -1, y: 10 * meter }, at(-10, 0)]
  west = Building { outline: Outline(copy corners[..]), complexity: 1 }
  (first, second) = each((east, west), (west, east))
  var survey = Survey {}
  survey.add("first", first)
  survey.add("second", second)
  expect survey.neighbors("first") == ["second"] and survey.neighbors("second") == ["first"]
}

type Step = Int where -4 <= it <= 4

test "the grid finds the same walls as comparing every pair" (spots: List<(Step, Step)>) {
  houses = spots.map(((x, y)) => house(5 * x, 5 * y))
  var survey = Survey {}
  for i, building in houses { survey.add("{i}", building) }
  for i, a in houses {
    for j, b in houses {
      expect survey.neighbors("{i}").has("{j}") == (i != j and a.outline.shares_wall(b.outline))
    }
  }
}
