import ./samples { at, house }

// Spots are 256 m apart, so they cover several districts, fall on their borders, and often tie.
type Step = Int where -8 <= it <= 8

fn spot_at(spot: (Step, Step)) -> Point { at(256 * spot.0, 256 * spot.1) }

test "jobs are suggested from the nearest to the furthest" (
  spots: List<(Step, Step)>,
  home: (Step, Step),
) {
  var board = Board(), tx = saved_state.fake_tx("ann", Moment.epoch())
  for i, spot in spots {
    site = Site { id: "{i}", complexity: default_day, center: spot_at(spot) }
    board.offer(edit tx, [Block { sites: [site], center: site.center }], [])
  }

  by_distance = board.jobs.all()
    .to_list()
    .sorted_by(((_, job)) => job.area.blocks[0].center.squared_distance(spot_at(home)))
  expect by_distance.size == spots.size
  for (id, _) in by_distance {
    expect board.nearest_open(spot_at(home)) == some(id)
    board.assign(id, "ann")
  }

  expect board.nearest_open(spot_at(home)) is none
}

// Of the terrace of 0 to 6, only 1, 3 and 5 are on the board, each as a job. Those in `claimed` are
// Ann's. Restores these buildings, and returns the jobs, with a * after each of hers.
fn after_restoring(returning: [Size], claimed: [Size]) -> Text {
  var survey = Survey(), board = Board(), tx = saved_state.fake_tx("meg", Moment.epoch())
  sites = List.filled_by(7, i => {
    building = house(10 * i, 0, default_day)
    survey.add("{i}", building)
    Site { id: "{i}", complexity: default_day, center: building.center() }
  })

  board.offer(edit tx, blocks.of([sites[1], sites[3], sites[5]], survey), [])
  for i in claimed {
    board.assign(board.job_of("{i}", survey) else panic("it's on the board"), "ann")
  }

  board.restore(edit tx, returning.map(i => sites[i]), survey)
  jobs = board.jobs.all().values().map(job => {
    mark = if job.holder is none { "" } else { "*" }
    job.area.sites().map(site => site.id).sorted().join("") + mark
  })

  jobs.sorted().join(" ")
}

test "a restored building takes its whole block to the one claimed job that it reaches" {
  expect after_restoring([2, 6], []) == "123 56"
  expect after_restoring([2, 6], [1]) == "123* 56"
  expect after_restoring([2, 6], [1, 5]) == "123* 56*"
  expect after_restoring([4, 2], [1]) == "12345*"
}

test "restored buildings can't join claimed jobs, even through an open one" {
  expect after_restoring([2, 4], [1, 5]) fails JoinsClaimedJobs { position: 0 }

  // 6 shares a wall with just one of the jobs, but it's in the block that joins them.
  expect after_restoring([0, 6, 4], [3, 5]) fails JoinsClaimedJobs { position: 1 }
}

test "a building's job is found, however far it is from the job's square" {
  var survey = Survey(), board = Board(), tx = saved_state.fake_tx("meg", Moment.epoch())
  (west, length) = (each(-1_500, 0, 1_010), each(1, 2, 6, 25, 100, 300))
  sites = List.filled_by(2 * length, i => {
    building = house(west + 10 * (i / 2), 20 * (i % 2), default_day)
    survey.add("{i}", building)
    Site { id: "{i}", complexity: default_day, center: building.center() }
  })

  board.offer(edit tx, blocks.of(sites[1..], survey), [])
  expect board.job_of("0", survey) is none
  for (id, job) in board.jobs.all().to_list() {
    for site in job.area.sites() { expect board.job_of(site.id, survey) == some(id) }
  }
}
