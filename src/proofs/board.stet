// What the board's totals say about its rows.
part of board

// A building counts toward the board's tally only if a job lists it.
pub proof fn tally_finds_job(board: Board, building: Text) {
  claim if board.tally(:building(building)) > 0 {
    any id: Text { board.lists(id, building) }
  }

  entries = board.jobs.contents().entry_list()
  prove board.tally(:building(building))
    == entries.sum(entry => entry.value.area.tally(:building(building)))
  if entries.first_where(entry => entry.value.area.tally(:building(building)) > 0) is some(found) {
    prove identical(board.jobs.row(found.key), some(found.value))
    tally_counts_listed(found.value.area, building)
  }
}

pub proof fn tally_counts_jobs(board: Board, building: Text, one: Text, other: Text) {
  claim if board.lists(one, building) and board.lists(other, building) {
    board.tally(:building(building)) >= if one == other { 1 } else { 2 }
  }

  what = Tally.building(building)
  if board.jobs.row(one) is some(first) and board.jobs.row(other) is some(second) {
    tally_counts_listed(first.area, building)
    tally_counts_listed(second.area, building)
    rest = board.jobs.contents().without(one)
    prove board.tally(what)
      == first.area.tally(what) + rest.entry_list().sum(entry => entry.value.area.tally(what))
    prove one == other or identical(rest.get(other), some(second))
  }
}

proof fn tally_counts_listed(area: Area, building: Text) {
  claim area.lists(building) == (area.tally(:building(building)) > 0)
}

// A total over all of the jobs can be taken over any list that has each one that counts, once.
proof fn sum_over_listed(all: SpecMap<Text, Job>, listed: [(Text, Job)], amount: fn(Job) -> Int) {
  require every (id, job) in listed { identical(all.get(id), some(job)) }
  require every j in 0..listed.size {
    every i in 0..j { listed[i].0 != listed[j].0 }
  }

  require every entry in all.entry_list() {
    amount(entry.value) == 0 or any it in listed { it.0 == entry.key }
  }

  claim all.entry_list().sum(entry => amount(entry.value)) == listed.sum(it => amount(it.1))
  decreases listed.size

  if listed.last() is some((id, _)) {
    sum_over_listed(all.without(id), listed[..listed.size - 1], amount)
  }
}

proof fn edit_spares_other_districts(was: Board, board: Board, id: Text, place: Square) {
  require board.day == was.day and board.jobs.differs_only_at(was.jobs, id)
  require if was.jobs.row(id) is some(job) { job.area.square == place }
  require if board.jobs.row(id) is some(job) { job.area.square == place }
  claim every square: Square {
    if square.is_on_grid() and was.is_well_cut_in(square) and not place.shares_district(square) {
      board.is_well_cut_in(square)
    }
  } by {
    squares.covered_shares_district(square, place)
  }
}

// Planning swaps a district's open jobs for the areas of a `cut`. So a square there with no claimed
// job has just what the cut gave it, and a square elsewhere has what it had.
proof fn plan_cuts_well(
  was: Board,
  board: Board,
  district: Square,
  current: [(Text, Job)],
  cut: [Area],
  held: [Square],
  square: Square,
) {
  require was.is_on_grid() and district.is_district() and square.is_on_grid()
  require lists_district(current, was, district) and every it in held { was.is_claimed(it) }
  require board.is_replanned_from(was) and board.fits_in(district)
  require every area in cut { district.covers(area.square) }
  require if district.covers(square) { not areas.is_needlessly_cut(square, cut, held, was.day) }
  require every what: Measure {
    board.measure(what) + open_measure(current, what) == was.measure(what) + measure_of(cut, what)
  }

  require district.shares_district(square) or was.is_well_cut_in(square)
  claim board.is_well_cut_in(square)

  squares.district_covers(district, square)
  if not district.covers(square) {
    prove every it in current { not square.covers(it.1.area.square) }
  } else if not was.has_claim_in(square) {
    measure_is_open(was, district, current, square, :jobs(square))
    measure_is_open(was, district, current, square, :work(square))
    prove every it in held { not square.is_around(it) } by {
      if it.size < square.size { squares.squares_nest(it, square) }
    }
  }
}

proof fn measure_is_open(
  board: Board,
  district: Square,
  current: [(Text, Job)],
  square: Square,
  what: Measure,
) {
  require district.is_district()
    and district.covers(square)
    and lists_district(current, board, district)
  require not board.has_claim_in(square) and (what == :jobs(square) or what == :work(square))
  claim board.measure(what) == open_measure(current, what)

  all = board.jobs.contents()
  prove every entry in all.entry_list() {
    identical(all.get(entry.key), some(entry.value))
      and identical(board.jobs.row(entry.key), some(entry.value))
  }

  sum_over_listed(all, current, job => job.area.measure(what))
}
