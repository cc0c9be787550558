// The tests behind `State.rules`. Each looks only at the rows that a change has edited, and none
// calls the code that plans jobs.
import ./reports { Report }
import ./state { State, manager_role }

// The unique index of jobs by building sees to it that no building is in two.
pub fn each_building_has_its_place(before: State, after: State) -> Bool {
  // Most buildings are in two of the edited rows, so they're gathered and then looked up once.
  // Those that an edited job now lists are known to have a job.
  var touched = Set<Text>(), listed = Set<Text>()
  _ = after.survey.buildings.all_changes(before.survey.buildings, (id, _, _) => {
    touched.add(id)
    true
  })

  _ = after.reports.all_changes(before.reports, (_, was, now) => {
    if was is some(report) { touched.add(report.building) }
    if now is some(report) { touched.add(report.building) }
    true
  })

  _ = after.board.jobs.all_changes(before.board.jobs, (_, was, now) => {
    if was is some(job) { touched.extend(job.area.sites().map(site => site.id)) }
    if now is some(job) { listed.extend(job.area.sites().map(site => site.id)) }
    true
  })

  listed.all(id => after.survey.buildings.has(id) and standing_reports(after, id) == 0)
    and touched.all(id => listed.has(id) or is_placed(after, id))
    and after.completions.all_changes(
      before.completions,
      (id, _, now) => now is none and is_placed(after, id),
    )
}

// Whether a building was uploaded, and has either one report that stands or a job, but not both.
fn is_placed(city: State, building: Str) -> Bool {
  city.survey.buildings.has(building)
    and standing_reports(city, building) == Int(city.board.job_of(building) is none)
}

fn standing_reports(city: State, building: Str) -> Int {
  city.reports.all_with_key(it => it.building, building).values().count(report => report.stands())
}

pub fn walls_stay_inside_jobs(before: State, after: State) -> Bool {
  after.survey.walls.all_changes(before.survey.walls, ((a, b), _, _) => not is_divided(after, a, b))
    and after.board.jobs.all_new_values(
      before.board.jobs,
      job => job.area,
      area => {
        inside = Set.of(area.sites().map(site => site.id))
        inside.all(id => {
          after.survey.neighbors(id)
            .all(other => inside.has(other) or after.board.job_of(other) is none)
        })
      },
    )
}

fn is_divided(city: State, a: Str, b: Str) -> Bool {
  city.board.job_of(a) is some(one) and city.board.job_of(b) is some(other) and one != other
}

// Credit comes only from uploads, and leaves the board only by being earned.
pub fn credit_adds_up(before: State, after: State) -> Bool {
  uploaded = after.survey.buildings.total_change(before.survey.buildings, it => it.complexity)
  available = after.board.jobs.total_change(before.board.jobs, it => it.area.credit())
  earned = after.reports.total_change(before.reports, it => if it.stands() { it.credit } else { 0 })
    + after.completions.total_change(before.completions, it => it.credit)
  available + earned == uploaded
}

// This is about new reports, and `may_become` is about the rest.
pub fn holders_are_paid_once(before: State, after: State) -> Bool {
  var paid_from = Set<(Text, Text)>()  // Each is a contractor and a job.
  are_in_full = after.reports.all_changes(before.reports, (_, was, now) => {
    (none, some(paid)) = (was, now) else return true
    if before.completions.get(paid.building) is some(completion) {
      return paid == completion.to_report(paid.building)
    }

    job_id = before.board.job_of(paid.building) else return false
    paid_from.add((paid.contractor, job_id))
    paid.credit == before.survey.building(paid.building).complexity
  })

  are_in_full
    and paid_from.all(((contractor, job_id)) => before.board.is_among_jobs_of(contractor, job_id))
}

// A report begins as pending, and all that can happen to it is that a manager adds a decision.
pub fn may_become(was: Report?, now: Report?, role: Int) -> Bool {
  report = now else return false
  earlier = was else return report.decision is none
  role >= manager_role and earlier == Report { ..report, decision: none }
}

pub fn only_holders_change_jobs(before: State, after: State, user: Str, role: Int) -> Bool {
  role >= manager_role or after.board.jobs.all_changes(before.board.jobs, (_, was, now) => {
    [was?.holder, now?.holder].all(holder => holder is none or holder == some(user))
  })
}
