// What's true of the saved data, after any sequence of requests. A new State is valid, and
// `State.rules` has every change prove that it keeps it so.
part of state

pub spec fn State.is_valid(self) -> Bool { @survey.is_valid() and @adds_up() }

pub proof fn new_state_is_valid() { claim State {}.is_valid() }

// Each building and each point of credit that was uploaded is either on the board or finished.
spec fn State.adds_up(self) -> Bool {
  every what: Tally {
    @board.tally(what) + @finished_tally(what) == survey_tally(@survey, what)
  }
}

spec fn survey_tally(survey: Survey, what: Tally) -> Int {
  match what {
    :credit => survey.buildings.sum(it => it.complexity)
    :building(id) => Int(survey.has(id))
  }
}

spec fn State.finished_tally(self, what: Tally) -> Int {
  match what {
    :credit => @finished.sum(it => it.credit)
    :building(id) => Int(@is_finished(id))
  }
}

spec fn State.is_finished(self, building: Text) -> Bool { @finished.row(building) is not none }

// The credit that's still available, plus what has been earned.
spec fn State.total_credit(self) -> Int { @board.tally(:credit) + @finished.sum(it => it.credit) }

// ## The spec's rules, in its own words

pub proof fn unfinished_building_is_in_exactly_one_job(city: State, building: Text) {
  require city.adds_up()
  claim (any job: Text { city.board.lists(job, building) })
    == (city.survey.has(building) and not city.is_finished(building))
  claim every one: Text {
    every other: Text {
      if city.board.lists(one, building) and city.board.lists(other, building) { one == other }
    }
  } by {
    board.tally_counts_jobs(city.board, building, one, other)
  }

  board.tally_finds_job(city.board, building)
  prove every job: Text {
    if city.board.lists(job, building) { city.board.tally(:building(building)) > 0 }
  } by {
    board.tally_counts_jobs(city.board, building, job, job)
  }
}
