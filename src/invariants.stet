// The tests behind `State.rules`. Each looks only at what a change has edited, to see that it keeps
// the rule true, and none calls the code that plans jobs.
import ./changes { for_each_change }
import ./reports { Report }
import ./state { State, manager_role }
import ./turnover { Turnover }

// A building's places are the jobs that list it and its reports that stand. It gains one when it's
// uploaded, and after that only by losing another.
pub fn each_building_has_its_place(before: State, after: State, jobs: Turnover) -> Bool {
  var listings_due = Map<Text, Int>()
  for_each_change(before.survey.buildings, after.survey.buildings, (id, was, now) => {
    listings_due[id] = Int(now is not none) - Int(was is not none)
  })

  for_each_change(before.reports, after.reports, (_, was, now) => {
    if was is some(report) and report.stands() {
      listings_due.get_or_insert(report.building, 0) += 1
    }

    if now is some(report) and report.stands() {
      listings_due.get_or_insert(report.building, 0) -= 1
    }
  })

  for_each_change(before.completions, after.completions, (id, _, _) => {
    listings_due.get_or_insert(id, 0) += 1
  })

  jobs.moves.all((id, move) => move.listings == (listings_due.get(id) else 0))
    and listings_due.all((id, due) => due == 0 or jobs.moves.has(id))
    and after.completions.all_changes(before.completions, (_, _, now) => now is none)
}

// Each wall between unfinished buildings is inside a block. So only a new wall needs a look, or one
// of a building that's new to the board, or whose block was broken up.
pub fn walls_stay_inside_jobs(before: State, after: State, jobs: Turnover) -> Bool {
  broken = jobs.broken_blocks()
  after.survey.walls.all_changes(
    before.survey.walls,
    ((a, b), _, _) => not is_divided(after, jobs, a, b),
  )
    and jobs.moves.all((id, move) => {
      move.to is none
        or (move.from is some(block) and not broken.has(block))
        or not after.survey.neighbors(id).any(other => is_divided(after, jobs, id, other))
    })
}

fn is_divided(city: State, jobs: Turnover, a: Str, b: Str) -> Bool {
  not jobs.are_together(a, b)
    and city.standing_report(b) is none
    and city.standing_report(a) is none
}

// Credit comes only from uploads, and leaves the board only by being earned.
pub fn credit_adds_up(before: State, after: State, jobs: Turnover) -> Bool {
  uploaded = after.survey.buildings.total_change(before.survey.buildings, it => it.complexity)
  earned = after.reports.total_change(before.reports, it => if it.stands() { it.credit } else { 0 })
    + after.completions.total_change(before.completions, it => it.credit)
  earned + jobs.credit_gained == uploaded
}

// This is about new reports, and `may_become` is about the rest.
pub fn holders_are_paid_once(before: State, after: State, jobs: Turnover) -> Bool {
  after.reports.all_changes(before.reports, (_, was, now) => {
    (none, some(paid)) = (was, now) else return true
    if before.completions.get(paid.building) is some(completion) {
      return paid == completion.to_report(paid.building)
    }

    jobs.former_holder(paid.building) == some(paid.contractor)
      and paid.credit == before.survey.building(paid.building).complexity
  })
}

// A report begins as pending, and all that can happen to it is that a manager adds a decision.
pub fn may_become(was: Report?, now: Report?, role: Int) -> Bool {
  report = now else return false
  earlier = was else return report.decision is none
  role >= manager_role and earlier == Report { ..report, decision: none }
}

pub fn only_holders_change_jobs(before: State, after: State, user: Str, role: Int) -> Bool {
  role >= manager_role or after.board.jobs.all_changes(before.board.jobs, (_, was, now) => {
    [was?.holder, now?.holder].all(holder => holder is none or holder == some(user))
  })
}
