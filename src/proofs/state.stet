// Why the changes that make new blocks, which are an upload, a report and a rejection, make sound
// ones.
part of state

// The survey is as it `was`, with just these sites' buildings added.
spec fn has_added(survey: Survey, was: Survey, sites: [Site]) -> Bool {
  survey.extends(was)
    and (every site in sites { not was.has(site.id) and site.agrees_with(survey) })
    and every id: Text {
      if survey.has(id) { was.has(id) or blocks.lists(sites, id) }
    }
}

// `jobs` has the job of each old building that shares a wall with a new one.
spec fn are_adjoining(jobs: [Text], board: Board, survey: Survey, was: Survey) -> Bool {
  every new: Text {
    every other: Text {
      if survey.has_wall(new, other) and not was.has(new) and was.has(other) {
        has_job_of(other, jobs, board)
      }
    }
  }
}

proof fn upload_finds_neighbors(
  before: State,
  survey: Survey,
  sites: [Site],
  walls: [Wall],
  jobs: [Text],
) {
  require before.has_sound_blocks()
    and survey.is_valid()
    and has_added(survey, before.survey, sites)
  require are_walls_of(walls, sites, survey)
  require if before.board.agrees_with(survey) {
    every wall in walls { has_job_of(wall.1, jobs, before.board) }
  }

  claim are_adjoining(jobs, before.board, survey, before.survey)
}

spec fn are_walls_of(walls: [Wall], sites: [Site], survey: Survey) -> Bool {
  every wall: Wall {
    walls.has(wall) == (blocks.lists(sites, wall.0) and survey.has_wall(wall.0, wall.1))
  }
}

// The jobs in `closed` have left the board, and `pieces` has just their blocks, and one for each
// new site.
spec fn has_gathered(
  pieces: [Block],
  board: Board,
  was: Board,
  sites: [Site],
  closed: [Text],
) -> Bool {
  (every id: Text {
    board.jobs.row(id) is none
      or (not closed.has(id) and identical(board.jobs.row(id), was.jobs.row(id)))
  })
    and (every site in sites { blocks.any_lists(pieces, site.id) })
    and (every id in closed {
      if was.jobs.row(id) is some(job) {
        every block in job.area.blocks { pieces.has(block) }
      }
    })
    and every piece in pieces {
      was.has(piece) or (piece.sites is [site] and sites.has(site))
    }
}

// `after` is an upload's State, just before it joins the `pieces` and offers them.
spec fn is_midway(
  before: State,
  after: State,
  sites: [Site],
  closed: [Text],
  pieces: [Block],
) -> Bool {
  before.is_valid()
    and after.survey.is_valid()
    and identical(after.reports, before.reports)
    and has_added(after.survey, before.survey, sites)
    and are_adjoining(closed, before.board, after.survey, before.survey)
    and has_gathered(pieces, after.board, before.board, sites, closed)
}

proof fn upload_makes_sound_block(
  before: State,
  after: State,
  sites: [Site],
  closed: [Text],
  pieces: [Block],
  walls: [Wall],
  block: Block,
) {
  require is_midway(before, after, sites, closed, pieces)
  require are_walls_of(walls, sites, after.survey) and block.is_joined_from(pieces, walls)
  claim after.is_sound(block)

  prove every piece in pieces {
    piece.is_indivisible(after.survey)
      and every site in piece.sites { site.agrees_with(after.survey) }
  } by {
    if before.board.has(piece) { prove before.is_sound(piece) }
  }

  // A new building's unfinished neighbors were each in a job, which was closed.
  prove every wall in walls {
    blocks.any_lists(pieces, wall.0)
      and (after.is_finished(wall.1) or blocks.any_lists(pieces, wall.1))
  } by {
    unfinished_building_is_in_exactly_one_job(before, wall.1)
  }

  prove every site in block.sites {
    every other: Text {
      if after.survey.has_wall(site.id, other) {
        after.is_finished(other) or blocks.lists(block.sites, other)
      }
    }
  } by {
    prove blocks.any_lists(pieces, site.id)
    if not before.survey.has(site.id) {
      prove walls.has((site.id, other))
    } else if not before.survey.has(other) {
      prove walls.has((other, site.id))
    } else {
      // An old building's old neighbors were in its block, which was joined whole.
      prove every piece in pieces {
        if piece.sites.has(site) { before.is_sound(piece) }
      }
    }
  }
}

// A block that's still on the board has no new neighbor, or its job would have been closed.
proof fn upload_spares_other_blocks(
  before: State,
  after: State,
  sites: [Site],
  closed: [Text],
  pieces: [Block],
) {
  require is_midway(before, after, sites, closed, pieces)
  claim after.has_sound_blocks()

  prove every id: Text {
    every block: Block {
      if after.board.jobs.row(id) is some(job) and job.area.blocks.has(block) {
        after.is_sound(block)
      }
    }
  } by {
    prove every site in block.sites { after.has_neighbors_in(site.id, block.sites) } by {
      prove before.board.lists(id, site.id)
      unfinished_building_is_in_exactly_one_job(before, site.id)
    }
  }
}

proof fn report_leaves_sound_block(
  before: State,
  after: State,
  area: Area,
  reported: [Text],
  block: Block,
) {
  require before.has_sound_blocks() and identical(after.survey, before.survey)
  require every was in area.blocks { before.is_sound(was) }
  require every id: Text {
    after.is_finished(id) == (before.is_finished(id) or reported.has(id))
  }

  require before.board.has(block) or board.is_left_of(block, area, reported, before.survey)
  claim after.is_sound(block)
}

// A building is finished just if it isn't on the board.
proof fn sound_blocks_are_whole(city: State) {
  require city.survey.is_valid() and city.adds_up()
  claim city.has_sound_blocks() == city.board.has_whole_blocks(city.survey)
}

proof fn tally_finds_report(city: State, building: Text) {
  claim if city.is_finished(building) {
    any id: Text { city.is_finished_by(building, id) }
  }

  entries = city.reports.contents().entry_list()
  prove city.finished_tally(:building(building))
    == entries.sum(entry => entry.value.tally(:building(building)))
  if entries.first_where(entry => entry.value.tally(:building(building)) > 0) is some(found) {
    prove identical(city.reports.row(found.key), some(found.value))
  }
}

proof fn tally_counts_reports(city: State, building: Text, one: Text, other: Text) {
  claim if city.is_finished_by(building, one) and city.is_finished_by(building, other) {
    city.finished_tally(:building(building)) >= if one == other { 1 } else { 2 }
  }

  what = Tally.building(building)
  if city.reports.row(one) is some(first) and city.reports.row(other) is some(second) {
    rest = city.reports.contents().without(one)
    prove city.finished_tally(what)
      == first.tally(what) + rest.entry_list().sum(entry => entry.value.tally(what))
    prove one == other or identical(rest.get(other), some(second))
  }
}
