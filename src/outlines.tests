import ./geometry { map_reach }

fn polygon(corners: [(Int, Int)]) -> Outline { Outline(corners.map(((x, y)) => Point { x, y })) }

fn rectangle(x: Int, y: Int, width: Int, depth: Int) -> Outline {
  polygon([(x, y), (x + width, y), (x + width, y + depth), (x, y + depth)])
}

fn are_joined(a: Outline, b: Outline) -> Bool {
  expect a.shares_wall(b) == b.shares_wall(a)
  a.shares_wall(b)
}

fn house() -> Outline { rectangle(0, 0, 10_000, 10_000) }

test "all of a wall can be shared, or any part of it" {
  expect are_joined(house(), rectangle(10_000, each(0, 4_000, 9_999, -9_999), 10_000, 10_000))
  expect are_joined(house(), rectangle(3_000, 10_000, 2_000, 2_000))
}

test "a corner isn't a wall" {
  expect not are_joined(house(), rectangle(10_000, 10_000, 10_000, 10_000))
  expect not are_joined(house(), polygon([(10_000, 5_000), (15_000, 0), (15_000, 10_000)]))
}

test "a gap of up to 2 cm is closed, if it's at least 10 cm long" {
  expect are_joined(house(), rectangle(10_020, each(0, 9_900), 10_000, 10_000))
  expect not are_joined(house(), rectangle(10_021, 0, 10_000, 10_000))
  expect not are_joined(house(), rectangle(10_001, 9_901, 10_000, 10_000))
}

test "a slanted wall is shared although its corners were rounded" {
  wedge = polygon([(0, 0), (30_000, 10_000), (0, 10_000)])
  expect are_joined(wedge, polygon([(10_000, 3_333), (20_000, 6_666), (20_000, 0)]))
  expect not are_joined(wedge, polygon([(10_000, 3_233), (20_000, 6_566), (20_000, 0)]))
}

test "outlines that overlap are joined" {
  expect are_joined(house(), house())
  expect are_joined(house(), rectangle(4_000, 4_000, 2_000, 2_000))
  expect are_joined(house(), rectangle(-5_000, 4_000, 20_000, 2_000))
}

test "a shed in the bay of a U-shaped building stands alone" {
  u = [(0, 0), (9, 0), (9, 9), (7, 9), (7, 2), (2, 2), (2, 9), (0, 9)]
  expect not are_joined(
    polygon(u.map(((x, y)) => (x * meter, y * meter))),
    rectangle(3_000, 3_000, 2_000, 6_000),
  )
}

test "the largest outlines are compared in the map's corner" {
  (x, y) = (map_reach - max_width, -map_reach)
  expect are_joined(
    rectangle(x, y, max_width, max_width),
    rectangle(x - max_width, y, max_width, max_width),
  )
}

test "rectangles on a grid are joined if they have more than a point in common, however it's turned" {
  (cosine, sine) = each((1_000, 0), (800, 600), (-280, 960))
  fixed = turned_rectangle(3, 3, 3, 3, cosine, sine)
  for x in 0..8 {
    for y in 0..8 {
      for width in 1..6 {
        for depth in 1..6 {
          (across, along) = (min(x + width, 6) - max(x, 3), min(y + depth, 6) - max(y, 3))
          have_more_than_a_point = across >= 0 and along >= 0 and across + along > 0
          expect are_joined(fixed, turned_rectangle(x, y, width, depth, cosine, sine))
            == have_more_than_a_point
        }
      }
    }
  }
}

fn turned_rectangle(x: Int, y: Int, width: Int, depth: Int, cosine: Int, sine: Int) -> Outline {
  corners = rectangle(x, y, width, depth).corners
  polygon(corners.map(at => (at.x * cosine - at.y * sine, at.x * sine + at.y * cosine)))
}

test "repeated corners are dropped" {
  expect polygon([(0, 0), (5, 0), (5, 0), (0, 5), (0, 0)]) == polygon([(0, 0), (5, 0), (0, 5)])
}

test "a flawed outline is refused" {
  expect polygon([]) fails :no_area
  expect polygon([(1, 1), (1, 1), (1, 1)]) fails :no_area
  expect polygon([(0, 0), (1, 1), (5, 5)]) fails :no_area
  expect rectangle(0, 0, 1, max_width + 1) fails :too_wide
  expect polygon(List.filled_by(max_corners + 1, i => (Int(i), i * i))) fails :too_many_corners
}
