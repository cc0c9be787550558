// The tests behind `State.rules`. Each looks only at the rows that a change has edited, and none
// calls the code that plans jobs.
import ./state { State, manager_role }

// The unique index of jobs by building sees to it that no building is in two.
pub fn each_building_has_its_place(before: State, after: State) -> Bool {
  after.survey.buildings.all_changes(before.survey.buildings, (id, _, _) => is_placed(after, id))
    and after.finished.all_changes(before.finished, (id, _, _) => is_placed(after, id))
    and after.board.jobs.all_old_rows(
      before.board.jobs,
      job => job.area.sites().all(site => is_placed(after, site.id)),
    )
    and after.board.jobs.all_new_values(
      before.board.jobs,
      job => job.area,
      area => area.sites().all(site => is_placed(after, site.id)),
    )
}

// Whether a building was uploaded, and is either finished or in a job, but not both.
fn is_placed(city: State, building: Str) -> Bool {
  city.survey.buildings.has(building)
    and city.finished.has(building) == (city.board.job_of(building) is none)
}

pub fn walls_stay_inside_jobs(before: State, after: State) -> Bool {
  after.survey.walls.all_changes(before.survey.walls, ((a, b), _, _) => not is_divided(after, a, b))
    and after.board.jobs.all_new_values(
      before.board.jobs,
      job => job.area,
      area => {
        area.sites().all(
          site => not after.survey.neighbors(site.id)
            .any(other => is_divided(after, site.id, other))
        )
      },
    )
}

fn is_divided(city: State, a: Str, b: Str) -> Bool {
  city.board.job_of(a) is some(one) and city.board.job_of(b) is some(other) and one != other
}

// Credit comes only from uploads, and leaves the board only by being earned.
pub fn credit_adds_up(before: State, after: State) -> Bool {
  uploaded = after.survey.buildings.total_change(before.survey.buildings, it => it.complexity)
  available = after.board.jobs.total_change(before.board.jobs, it => it.area.credit())
  earned = after.finished.total_change(before.finished, it => it.credit)
  available + earned == uploaded
}

pub fn holders_are_paid_once(before: State, after: State) -> Bool {
  after.finished.all_changes(before.finished, (building, was, now) => {
    (none, some(paid)) = (was, now) else return false
    job_id = before.board.job_of(building) else return false
    before.board.is_among_jobs_of(paid.contractor, job_id)
      and paid.credit == before.survey.building(building).complexity
  })
}

pub fn only_holders_change_jobs(before: State, after: State, user: Str, role: Int) -> Bool {
  role >= manager_role or after.board.jobs.all_changes(before.board.jobs, (_, was, now) => {
    [was?.holder, now?.holder].all(holder => holder is none or holder == some(user))
  })
}
