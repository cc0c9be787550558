import random
import ./samples { at, house }

test "a wall is found when its gap lies across two tiles of the grid" {
  east = house(0, 0)
  corners = [Point { x: -1, y: 0 }, Point { x: -1, y: 10 * meter }, at(-10, 0)]
  west = Building { outline: Outline(copy corners[..]), complexity: 1 }
  (first, second) = each((east, west), (west, east))
  var survey = Survey {}
  survey.add("first", first)
  survey.add("second", second)
  expect survey.neighbors("first") == ["second"] and survey.neighbors("second") == ["first"]
}

type Step = Int where -4 <= it <= 4

test "the grid finds the same walls as comparing every pair" (spots: List<(Step, Step)>) {
  houses = spots.map(((x, y)) => house(5 * x, 5 * y))
  var survey = Survey {}
  for i, building in houses { survey.add("{i}", building) }
  for i, a in houses {
    for j, b in houses {
      expect survey.neighbors("{i}").has("{j}") == (i != j and a.outline.shares_wall(b.outline))
    }
  }
}

test "a surveyed terrace has each party wall that's within 2 cm at either end" (seed: u64) {
  var rng = random.new(seed), survey = Survey {}

  // How far along the street each corner of each house is off, counterclockwise from the
  // south-west.
  errors = List.filled_by(20, _ => List.filled_by(4, _ => rng.between(-20, 20)))
  angle = F64(rng.below(360)).to_radians()
  for number, error in errors {
    var corners = List<Point>()
    for i, corner in house(10 * number, 0).outline.corners {
      (x, y) = (F64(corner.x + error[i]), F64(corner.y + rng.between(-20, 20)))
      corners.push(Point {
        x: (x * angle.cos() - y * angle.sin()).round().to_int() else panic("it's finite"),
        y: (x * angle.sin() + y * angle.cos()).round().to_int() else panic("it's finite"),
      })
    }

    survey.add("{number}", Building { outline: Outline(corners), complexity: 1 })
  }

  for number in 1..errors.size {
    (west, east) = (errors[number - 1], errors[number])
    narrowest = min(east[0] - west[1], east[3] - west[2])

    // Rounding can change a gap by 1.4 mm.
    if (narrowest - 20).abs() >= 2 {
      expect survey.neighbors("{number}").has("{number - 1}") == (narrowest < 20)
    }
  }
}
