// The terms that the board's claims and proofs are written in. None of this runs, and it's kept
// apart from the code that it describes, so that one slip can't change both.
part of board

// ## What's on the board

spec fn Job.is_in(self, district: Square) -> Bool {
  district.is_district() and district.shares_district(@area.square)
}

pub spec fn Board.tally(self, what: Tally) -> Int {
  claim result >= 0

  @jobs.sum(job => job.area.tally(what))
}

pub spec fn Board.lists(self, id: Text, building: Text) -> Bool {
  @jobs.row(id) is some(job) and job.area.lists(building)
}

pub spec fn Board.has(self, block: Block) -> Bool {
  any id: Text { @jobs.row(id) is some(job) and job.area.blocks.has(block) }
}

pub spec fn Board.is_held_by(self, id: Str, contractor: Str) -> Bool {
  @jobs.row(id) is some(job) and job.holder == some(contractor)
}

spec fn Board.has_each_once(self, jobs: [(Text, Job)]) -> Bool {
  (every (id, job) in jobs { identical(@jobs.row(id), some(job)) }) and every j in 0..jobs.size {
    every i in 0..j { jobs[i].0 != jobs[j].0 }
  }
}

// Each building is listed with its uploaded score and center.
pub spec fn Board.agrees_with(self, survey: Survey) -> Bool {
  every block: Block {
    if @has(block) {
      every site in block.sites { site.agrees_with(survey) }
    }
  }
}

// Each block was already on the board, or is one of those `arriving`.
pub spec fn Board.draws_on(self, was: Board, arriving: [Block]) -> Bool {
  every block: Block {
    if @has(block) { was.has(block) or arriving.has(block) }
  }
}

// ## What a change does to claimed jobs

// Every job that anyone but this contractor holds, or held, is as it was.
pub spec fn Board.is_changed_only_for(self, contractor: Text, was: Board) -> Bool {
  every id: Text {
    identical(@jobs.row(id), was.jobs.row(id))
      or not (@is_held_by_another(id, contractor) or was.is_held_by_another(id, contractor))
  }
}

spec fn Board.is_held_by_another(self, id: Text, contractor: Text) -> Bool {
  @jobs.row(id)?.holder is some(holder) and holder != contractor
}

// Nobody has gained a job, and every claimed one but those that are `released` is as it was.
pub spec fn Board.keeps_claims_of(self, was: Board, released: [Text]) -> Bool {
  every id: Text {
    if released.has(id) {
      @jobs.row(id)?.holder is none
    } else {
      identical(@jobs.row(id), was.jobs.row(id))
        or (@jobs.row(id)?.holder is none and was.jobs.row(id)?.holder is none)
    }
  }
}

// The same jobs are claimed, each with the id, the holder and the square that it had.
pub spec fn Board.keeps_holders_of(self, was: Board) -> Bool {
  every id: Text { @has_same_holder(was, id) }
}

spec fn Board.has_same_holder(self, was: Board, id: Text) -> Bool {
  if was.jobs.row(id) is some(earlier) and earlier.holder is not none {
    @jobs.row(id) is some(job)
      and job.holder == earlier.holder
      and job.area.square == earlier.area.square
  } else {
    @jobs.row(id)?.holder is none
  }
}

// No claimed job has lost a building.
pub spec fn Board.keeps_claimed_work_of(self, was: Board) -> Bool {
  every id: Text {
    every building: Text {
      if was.jobs.row(id)?.holder is not none and was.lists(id, building) { @lists(id, building) }
    }
  }
}

// ## Sound blocks

pub spec fn Board.has_sound_blocks(self, survey: Survey) -> Bool {
  every block: Block {
    if @has(block) { @is_sound(block, [], survey) }
  }
}

// A sound block can't be cut, has its buildings at their uploaded scores, and has each of their
// neighbors that's on the board or `arriving`.
pub spec fn Board.is_sound(self, block: Block, arriving: [Site], survey: Survey) -> Bool {
  block.is_indivisible(survey) and every site in block.sites {
    site.agrees_with(survey) and every other: Text {
      if survey.has_wall(site.id, other)
          and (@tally(:building(other)) > 0 or blocks.lists(arriving, other)) {
        blocks.lists(block.sites, other)
      }
    }
  }
}

// Whether this is a block of the area, once the `finished` buildings are gone.
pub spec fn is_left_of(block: Block, area: Area, finished: [Text], survey: Survey) -> Bool {
  block.is_indivisible(survey) and every site in block.sites {
    area.has(site) and every other: Text {
      if survey.has_wall(site.id, other) and area.lists(other) {
        finished.has(other) or blocks.lists(block.sites, other)
      }
    }
  }
}

// ## Buildings that arrive

// What has to be true beforehand, for the blocks to be sound once these buildings have arrived.
pub spec fn Board.can_take(self, arriving: [Site], survey: Survey) -> Bool {
  survey.is_valid()
    and @has_sound_blocks(survey)
    and (every building: Text { @tally(:building(building)) <= 1 })
    and every site in arriving { site.agrees_with(survey) }
}

// The border has just these sites' walls, and the job of each neighbor that's on the board.
pub spec fn Board.is_border(self, border: Border, sites: [Site], survey: Survey) -> Bool {
  (every wall: Wall {
    border.walls.has(wall) == (blocks.lists(sites, wall.0) and survey.has_wall(wall.0, wall.1))
  })
    and if @agrees_with(survey) {
      every wall in border.walls { @has_job_among(wall.1, border.jobs) }
    }
}

// The building is in one of these jobs, if it's in any.
spec fn Board.has_job_among(self, building: Text, ids: [Text]) -> Bool {
  (any id in ids { @lists(id, building) }) or every id: Text { not @lists(id, building) }
}

// Each total has grown by just these sites.
pub spec fn Board.has_gained(self, was: Board, sites: [Site]) -> Bool {
  every what: Tally {
    @tally(what) == was.tally(what) + sites.sum(site => site.tally(what))
  }
}

spec fn Board.has_closed(self, was: Board, ids: [Text]) -> Bool {
  every id: Text {
    if ids.has(id) { @jobs.row(id) is none } else { identical(@jobs.row(id), was.jobs.row(id)) }
  }
}

// `pieces` has just a block for each site that's `arriving`, and the blocks of these jobs.
spec fn Board.yields(self, pieces: [Block], arriving: [Site], ids: [Text]) -> Bool {
  (every site in arriving { blocks.any_lists(pieces, site.id) })
    and (every id in ids {
      if @jobs.row(id) is some(job) {
        every block in job.area.blocks { pieces.has(block) }
      }
    })
    and every piece in pieces {
      @has(piece) or (piece.sites is [site] and arriving.has(site))
    }
}

// The board is as it `was`, and also has these claimed jobs, each with the area in its position.
spec fn Board.has_put_back(self, was: Board, jobs: [(Text, Job)], grown: [Area]) -> Bool {
  jobs.size == grown.size
    and @day == was.day
    and (every i in 0..jobs.size {
      @jobs.row(jobs[i].0) is some(now)
        and now.holder == jobs[i].1.holder
        and identical(now.area, grown[i])
    })
    and (every id: Text {
      identical(@jobs.row(id), was.jobs.row(id)) or any i in 0..jobs.size { jobs[i].0 == id }
    })
    and (every what: Tally {
      @tally(what) == was.tally(what) + grown.sum(it => it.tally(what))
    })
    and if every area in grown { area.square.is_on_grid() } {
      @keeps_layout_of(was, grown.map(area => area.square))
    }
}

// ## The squares and sizes of jobs

// Each job has a square of the grid, and an open one's blocks are centered in it. A claimed job
// keeps its square, even if all that's left of a terrace is the end that reaches outside.
pub spec fn Board.is_on_grid(self) -> Bool {
  every id: Text {
    if @jobs.row(id) is some(job) {
      job.area.square.is_on_grid() and (job.holder is not none or job.area.is_centered())
    }
  }
}

// No open job in the square is too large, and if it has several jobs, that's because they add up to
// more than a day, or one is claimed.
pub spec fn Board.is_well_cut_in(self, square: Square) -> Bool {
  opaque
  (every id: Text {
    if @jobs.row(id) is some(job) and job.holder is none and square.covers(job.area.square) {
      job.area.fits(@day)
    }
  }) and (@measure(:jobs(square)) <= 1 or @measure(:work(square)) > @day or @has_claim_in(square))
}

spec fn Board.measure(self, what: Measure) -> Int { @jobs.sum(job => job.area.measure(what)) }

spec fn Board.has_claim_in(self, square: Square) -> Bool {
  any id: Text {
    @jobs.row(id) is some(job) and job.holder is not none and square.covers(job.area.square)
  }
}

// Each square that was well cut still is, except in the districts that are `waiting` to be planned.
pub spec fn Board.keeps_layout_of(self, was: Board, waiting: [Square]) -> Bool {
  @day == was.day
    and if was.is_on_grid() {
      @is_on_grid() and every square: Square {
        if square.is_on_grid() and was.is_well_cut_in(square) {
          @is_well_cut_in(square) or any other in waiting { other.shares_district(square) }
        }
      }
    }
}

spec fn Board.is_well_cut_around(self, place: Square) -> Bool {
  every square: Square {
    if square.is_on_grid() and place.shares_district(square) { @is_well_cut_in(square) }
  }
}

// ## Planning a district

// Every claimed job is as it was, and every new job is open, and is one block or at most a day's
// work.
pub spec fn Board.is_replanned_from(self, was: Board) -> Bool {
  @day == was.day and every id: Text {
    identical(@jobs.row(id), was.jobs.row(id))
      or (was.jobs.row(id)?.holder is none
        and if @jobs.row(id) is some(job) { job.holder is none and job.area.fits(@day) })
  }
}

// Whether `current` has each of the district's jobs, once.
spec fn lists_district(current: [(Text, Job)], board: Board, district: Square) -> Bool {
  board.has_each_once(current)
    and (every (_, job) in current { district.shares_district(job.area.square) })
    and every id: Text {
      if board.jobs.row(id) is some(job) and district.shares_district(job.area.square) {
        any it in current { it.0 == id }
      }
    }
}

// Only open jobs have gone, and among them are any of those `seen` that were too large.
spec fn Board.has_dropped_open_jobs(self, was: Board, seen: [(Text, Job)]) -> Bool {
  (every id: Text {
    identical(@jobs.row(id), was.jobs.row(id))
      or (@jobs.row(id) is none and was.jobs.row(id)?.holder is none)
  })
    and every (id, _) in seen {
      if @jobs.row(id) is some(job) and job.holder is none { job.area.fits(@day) }
    }
}

// With the `missing` areas, the totals would be those of swapping the open jobs in `seen` for the
// `planned` ones.
spec fn Board.is_on_course(
  self,
  was: Board,
  seen: [(Text, Job)],
  planned: [Area],
  missing: [Area],
) -> Bool {
  keeps_tallies = every what: Tally {
    @tally(what) + missing.sum(area => area.tally(what)) + open_tally(seen, what)
      == was.tally(what) + planned.sum(area => area.tally(what))
  }

  keeps_tallies and every what: Measure {
    @measure(what) + measure_of(missing, what) + open_measure(seen, what)
      == was.measure(what) + measure_of(planned, what)
  }
}

// The board is as it `was`, with an open job for each of these areas.
spec fn Board.has_opened(self, was: Board, new: [Area]) -> Bool {
  @is_on_course(was, [], new, []) and every id: Text {
    identical(@jobs.row(id), was.jobs.row(id))
      or (was.jobs.row(id) is none
        and @jobs.row(id) is some(job)
        and job.holder is none
        and new.has(job.area))
  }
}

spec fn Board.is_claimed(self, square: Square) -> Bool {
  any id: Text {
    @jobs.row(id) is some(job) and job.holder is not none and job.area.square == square
  }
}

spec fn Board.fits_in(self, district: Square) -> Bool {
  every id: Text {
    if @jobs.row(id) is some(job)
        and job.holder is none
        and district.shares_district(job.area.square) {
      job.area.fits(@day)
    }
  }
}

spec fn open_tally(jobs: [(Text, Job)], what: Tally) -> Int {
  jobs.sum(((_, job)) => if job.holder is none { job.area.tally(what) } else { 0 })
}

spec fn open_measure(jobs: [(Text, Job)], what: Measure) -> Int {
  jobs.sum(((_, job)) => if job.holder is none { job.area.measure(what) } else { 0 })
}
