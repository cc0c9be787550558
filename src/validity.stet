// What's true of the saved data, after any sequence of requests. A new State is valid, and
// `State.rules` has every change prove that it keeps it so.
part of state

pub spec fn State.is_valid(self) -> Bool {
  @survey.is_valid()
    and @board.is_on_grid()
    and @adds_up()
    and @board.has_sound_blocks(@survey)
    and @has_sound_reports()
}

// Each report has its building's score. Only an earlier build's data has completions.
spec fn State.has_sound_reports(self) -> Bool {
  every id: Text {
    @completions.row(id) is none
      and if @reports.row(id) is some(report) { @survey.is_worth(report.building, report.credit) }
  }
}

pub proof fn new_state_is_valid() {
  claim State {}.is_valid() and State {}.survey.has_every_wall()
  claim every square: Square { State {}.board.is_well_cut_in(square) }
}

// Each building and each point of credit that was uploaded is either on the board or finished.
spec fn State.adds_up(self) -> Bool {
  every what: Tally {
    @board.tally(what) + @finished_tally(what) == survey_tally(@survey, what)
  }
}

spec fn survey_tally(survey: Survey, what: Tally) -> Int {
  match what {
    :credit => survey.buildings.sum(it => it.complexity)
    :building(id) => Int(survey.has(id))
  }
}

// The survey is as it `was`, with just these sites' buildings added.
spec fn has_added(survey: Survey, was: Survey, sites: [Site]) -> Bool {
  survey.extends(was)
    and (every site in sites { not was.has(site.id) and site.agrees_with(survey) })
    and every id: Text {
      if survey.has(id) { was.has(id) or blocks.lists(sites, id) }
    }
}

spec fn State.finished_tally(self, what: Tally) -> Int {
  claim result >= 0

  @reports.sum(it => it.tally(what))
}

spec fn State.is_finished(self, building: Text) -> Bool { @finished_tally(:building(building)) > 0 }

// The credit that's still available, plus what has been earned.
spec fn State.total_credit(self) -> Int { @board.tally(:credit) + @finished_tally(:credit) }

// A new report is for the building's whole score, and goes to the user, who held it.
spec fn State.pays_fairly(self, before: State, user: Text) -> Bool {
  every id: Text {
    if before.reports.row(id) is none and @reports.row(id) is some(new) {
      not before.is_finished(new.building)
        and new.contractor == user
        and before.survey.is_worth(new.building, new.credit)
        and any job: Text {
          before.board.is_held_by(job, user) and before.board.lists(job, new.building)
        }
    }
  }
}

spec fn State.accepted_credit(self, contractor: Text) -> Int {
  @reports.sum(it => if it.contractor == contractor and it.decision?.verdict == some(:accept) {
    it.credit
  } else {
    0
  })
}

// No decided report has changed or gone, and nobody's accepted credit has fallen.
spec fn State.honors_decisions_of(self, before: State) -> Bool {
  (every id: Text {
    if before.reports.row(id)?.decision is not none {
      identical(@reports.row(id), before.reports.row(id))
    }
  })
    and every contractor: Text {
      @accepted_credit(contractor) >= before.accepted_credit(contractor)
    }
}

spec fn State.is_pending(self, id: Text) -> Bool {
  @reports.row(id) is some(report) and report.decision is none
}

spec fn State.has_new_report(self, before: State, building: Text, contractor: Text) -> Bool {
  any id: Text {
    before.reports.row(id) is none
      and @reports.row(id) is some(new)
      and new.building == building
      and new.contractor == contractor
  }
}

spec fn State.only_adds_reports_to(self, before: State) -> Bool {
  every id: Text {
    identical(@reports.row(id), before.reports.row(id))
      or (before.reports.row(id) is none and @is_pending(id))
  }
}

// These reports were pending, and now have this decision. Nothing else about any report has
// changed.
spec fn State.has_decided(self, before: State, ids: [Text], decision: Decision) -> Bool {
  every id: Text {
    if ids.has(id) {
      before.reports.row(id) is some(was)
        and was.decision is none
        and identical(@reports.row(id), some(Report { ..was, decision }))
    } else {
      identical(@reports.row(id), before.reports.row(id))
    }
  }
}

// ## The spec's rules, in its own words

pub proof fn unfinished_building_is_in_exactly_one_job(city: State, building: Text) {
  require city.adds_up()
  claim (any job: Text { city.board.lists(job, building) })
    == (city.survey.has(building) and not city.is_finished(building))
  claim every one: Text {
    every other: Text {
      if city.board.lists(one, building) and city.board.lists(other, building) { one == other }
    }
  } by {
    board.tally_counts_jobs(city.board, building, one, other)
  }

  board.tally_finds_job(city.board, building)
  prove every job: Text {
    if city.board.lists(job, building) { city.board.tally(:building(building)) > 0 }
  }
}

spec fn State.is_finished_by(self, building: Text, id: Text) -> Bool {
  @reports.row(id) is some(report)
    and report.building == building
    and report.decision?.verdict != some(:reject)
}

// An uploaded building that's in no job has exactly one report that isn't rejected. Any other has
// none.
pub proof fn finished_building_has_exactly_one_report(city: State, building: Text) {
  require city.adds_up()
  claim (any id: Text { city.is_finished_by(building, id) })
    == (city.survey.has(building) and every job: Text { not city.board.lists(job, building) })
  claim every one: Text {
    every other: Text {
      if city.is_finished_by(building, one) and city.is_finished_by(building, other) {
        one == other
      }
    }
  } by {
    tally_counts_reports(city, building, one, other)
  }

  unfinished_building_is_in_exactly_one_job(city, building)
  tally_finds_report(city, building)
  prove every id: Text {
    if city.is_finished_by(building, id) { city.is_finished(building) }
  }
}

pub proof fn unfinished_neighbors_are_in_the_same_job(
  city: State,
  a: Text,
  b: Text,
  job_of_a: Text,
  job_of_b: Text,
) {
  require city.is_valid()
  require city.survey.has_wall(a, b)
    or (city.survey.has_every_wall() and city.survey.outlines_share_wall(a, b))
  require city.board.lists(job_of_a, a) and city.board.lists(job_of_b, b)
  claim job_of_a == job_of_b

  unfinished_building_is_in_exactly_one_job(city, b)
}

pub proof fn open_job_is_a_days_work_or_indivisible(city: State, id: Text) {
  require city.is_valid() and every square: Square {
    if square.is_on_grid() { city.board.is_well_cut_in(square) }
  }

  claim if city.board.jobs.row(id) is some(job) and job.holder is none {
    job.area.tally(:credit) <= city.board.day
      or (job.area.blocks is [block] and block.is_indivisible(city.survey))
  }
}
