// Chooses an open job for a contractor.
part of board

// The open job that has the nearest block to `point`. A tie goes to the older job.
pub fn Board.nearest_open(self, point: Point) -> Text? {
  var best: (i128, Text)? = none
  for district in @open_districts().sorted_by(it => it.squared_distance(point)) {
    if best is some((distance, _)) and distance < district.squared_distance(point) { break }

    for row in @jobs.all_with_key(it => it.open_in, district) {
      area = row.value().area
      nearest = area.blocks[area.find_nearest_block(point)]
      candidate = (nearest.center.squared_distance(point), row.key())
      if best is some(so_far) and so_far < candidate { continue }
      best = candidate
    }
  }

  best.map(((_, id)) => id)
}

// Any open job, for a contractor who has no earlier work to be near.
pub fn Board.first_open(self) -> Text? { @jobs.all_by(it => it.open_in).limit(1).keys().first() }

// The districts that have an open job. This reads one job in each.
pub fn Board.open_districts(self) -> List<Square> {
  var districts = List<Square>()
  while @jobs.all_by(it => it.open_in).after(districts.last()).limit(1).values() is [job] {
    districts.push(job.area.square.district())
  }

  districts
}
