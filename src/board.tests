import ./samples { at }

// Spots are 256 m apart, so they cover several districts, fall on their borders, and often tie.
type Step = Int where -8 <= it <= 8

fn spot_at(spot: (Step, Step)) -> Point { at(256 * spot.0, 256 * spot.1) }

test "jobs are suggested from the nearest to the furthest" (
  spots: List<(Step, Step)>,
  home: (Step, Step),
) {
  var board = Board(), tx = saved_state.fake_tx("ann", Moment.epoch())
  for i, spot in spots {
    site = Site { id: "{i}", complexity: default_day, center: spot_at(spot) }
    board.offer(edit tx, [Block { sites: [site], center: site.center }], [])
  }

  by_distance = board.jobs.all()
    .to_list()
    .sorted_by(((_, job)) => job.area.blocks[0].center.squared_distance(spot_at(home)))
  expect by_distance.size == spots.size
  for (id, _) in by_distance {
    expect board.nearest_open(spot_at(home)) == some(id)
    board.assign(id, "ann")
  }

  expect board.nearest_open(spot_at(home)) is none
}
