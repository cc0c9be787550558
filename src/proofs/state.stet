// Why the changes that make new blocks, which are an upload, a report and a rejection, make sound
// ones.
part of state

// The survey is as it `was`, with just these buildings added.
spec fn has_added(survey: Survey, was: Survey, buildings: [(Text, Building)]) -> Bool {
  survey.extends(was)
    and (every (id, building) in buildings {
      not was.has(id) and survey.is_worth(id, building.complexity)
    })
    and every id: Text {
      if survey.has(id) {
        was.has(id) or any new in buildings { new.0 == id }
      }
    }
}

// `jobs` has the job of each old building that shares a wall with a new one.
spec fn are_adjoining(jobs: [Text], board: Board, survey: Survey, was: Survey) -> Bool {
  every new: Text {
    every other: Text {
      if survey.has_wall(new, other) and not was.has(new) and was.has(other) {
        has_job_of(other, jobs, board)
      }
    }
  }
}

// The jobs in `closed` have left the board, and `sites` has just their buildings and the new ones.
spec fn has_gathered(
  sites: [Site],
  board: Board,
  was: Board,
  buildings: [(Text, Building)],
  closed: [Text],
) -> Bool {
  (every id: Text {
    board.jobs.row(id) is none
      or (not closed.has(id) and identical(board.jobs.row(id), was.jobs.row(id)))
  })
    and (every new in buildings { blocks.lists(sites, new.0) })
    and (every id in closed {
      every building: Text {
        if was.lists(id, building) { blocks.lists(sites, building) }
      }
    })
    and every site in sites {
      (any new in buildings { new.0 == site.id and new.1.complexity == site.complexity })
        or any id in closed { was.jobs.row(id) is some(job) and job.area.has(site) }
    }
}

// `after` is an upload's State, just before it offers `sites`.
spec fn is_midway(
  before: State,
  after: State,
  buildings: [(Text, Building)],
  closed: [Text],
  sites: [Site],
) -> Bool {
  before.is_valid()
    and after.survey.is_valid()
    and identical(after.reports, before.reports)
    and has_added(after.survey, before.survey, buildings)
    and are_adjoining(closed, before.board, after.survey, before.survey)
    and has_gathered(sites, after.board, before.board, buildings, closed)
}

proof fn upload_gathers_neighbors(
  before: State,
  after: State,
  buildings: [(Text, Building)],
  closed: [Text],
  sites: [Site],
) {
  require is_midway(before, after, buildings, closed, sites)
  claim every site in sites {
    after.survey.is_worth(site.id, site.complexity) and after.has_neighbors_in(site.id, sites)
  } by {
    if closed.first_where(id => before.board.jobs.row(id) is some(job) and job.area.has(site))
          is some(id)
        and before.board.jobs.row(id) is some(job)
        and job.area.blocks.first_where(block => block.sites.has(site)) is some(block) {
      // An old building's old neighbors were in its block, which was gathered whole.
      prove before.board.has(block) and before.is_sound(block)
    } else {
      // A new building's unfinished neighbors were each in a job, which was closed.
      prove every other: Text {
        if after.survey.has_wall(site.id, other) {
          after.is_finished(other) or blocks.lists(sites, other)
        }
      } by {
        unfinished_building_is_in_exactly_one_job(before, other)
      }
    }
  }
}

// A block that's still on the board has no new neighbor, or its job would have been closed.
proof fn upload_spares_other_blocks(
  before: State,
  after: State,
  buildings: [(Text, Building)],
  closed: [Text],
  sites: [Site],
) {
  require is_midway(before, after, buildings, closed, sites)
  claim after.has_sound_blocks()

  prove every id: Text {
    every block: Block {
      if after.board.jobs.row(id) is some(job) and job.area.blocks.has(block) {
        after.is_sound(block)
      }
    }
  } by {
    prove every site in block.sites { after.has_neighbors_in(site.id, block.sites) } by {
      prove before.board.lists(id, site.id)
      unfinished_building_is_in_exactly_one_job(before, site.id)
    }
  }
}

proof fn report_leaves_sound_block(
  before: State,
  after: State,
  area: Area,
  reported: [Text],
  block: Block,
) {
  require before.has_sound_blocks() and identical(after.survey, before.survey)
  require every was in area.blocks { before.is_sound(was) }
  require every id: Text {
    after.is_finished(id) == (before.is_finished(id) or reported.has(id))
  }

  require before.board.has(block) or board.is_left_of(block, area, reported, before.survey)
  claim after.is_sound(block)
}

// A building is finished just if it isn't on the board.
proof fn sound_blocks_are_whole(city: State) {
  require city.survey.is_valid() and city.adds_up()
  claim city.has_sound_blocks() == city.board.has_whole_blocks(city.survey)
}

proof fn tally_finds_report(city: State, building: Text) {
  claim if city.is_finished(building) {
    any id: Text { city.is_finished_by(building, id) }
  }

  entries = city.reports.contents().entry_list()
  prove city.finished_tally(:building(building))
    == entries.sum(entry => entry.value.tally(:building(building)))
  if entries.first_where(entry => entry.value.tally(:building(building)) > 0) is some(found) {
    prove identical(city.reports.row(found.key), some(found.value))
  }
}

proof fn tally_counts_reports(city: State, building: Text, one: Text, other: Text) {
  claim if city.is_finished_by(building, one) and city.is_finished_by(building, other) {
    city.finished_tally(:building(building)) >= if one == other { 1 } else { 2 }
  }

  what = Tally.building(building)
  if city.reports.row(one) is some(first) and city.reports.row(other) is some(second) {
    rest = city.reports.contents().without(one)
    prove city.finished_tally(what)
      == first.tally(what) + rest.entry_list().sum(entry => entry.value.tally(what))
    prove one == other or identical(rest.get(other), some(second))
  }
}
