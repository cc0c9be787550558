// The routes that list reports, and by which a manager decides them.
import error
import json { Json }
import server/http { MaybeStaff, Request, Response, Staff }
import server/verbs { Verbs }
import /src/reports { Report, Status, Verdict }
import /src/state { ReviewRefusal, State, database }
import ./views { PageSize }

pub fn add_routes(edit router: http.Router<Text>) {
  router.read("GET /reports", list)

  // Each rejected building may be in a different district, which is then cut again.
  router.with(
    http.Options { cpu: 60s, memory: 2 << 30, time_limit: 10m },
    group => group.write("POST /reviews", review),
  )
}

data ReportView {
  id: Text,
  building: Text,
  contractor: Text,
  credit: Int,
  at: Moment,
  status: Status,
  decided_at: Moment?,
  reason: Text?,
}

ReportView is Json { writes_null = true }

data Listing is http.Query {
  status: Status?,
  contractor: Text?,
  building: Text?,
  from: Text = "",
  limit: PageSize = 50,
}

// Returns none if a filter leaves the report out.
fn Listing.view(self, id: Str, report: Report) -> ReportView? {
  if @status is some(status) and status != report.status() { return none }
  if @contractor is some(contractor) and contractor != report.contractor { return none }
  if @building is some(building) and building != report.building { return none }
  ReportView {
    id,
    building: report.building,
    contractor: report.contractor,
    credit: report.credit,
    at: report.at,
    status: report.status(),
    decided_at: report.decision?.at,
    reason: report.decision?.reason,
  }
}

data ReportPage { reports: List<ReportView>, next: Text? }
ReportPage is Json { writes_null = true }

fn list(viewer: MaybeStaff<Text>, request: Request, asked: Listing) -> ReportPage {
  listing = if viewer.staff is none { asked.limited_to(viewer.caller.id) } else { copy asked }
  database.read(request, state => report_page(state, listing))
}

fn Listing.limited_to(self, contractor: Str) -> Listing {
  claim if succeeds { result.contractor == some(contractor) }

  if @contractor is some(named) and named != contractor {
    fail error.forbidden("You can only see your own reports.")
  }

  Listing { ..self, contractor }
}

// A building has few reports, so the other filters need no index there.
fn report_page(state: State, listing: Listing) -> ReportPage {
  claim if listing.contractor is some(contractor) {
    every shown in result.reports { state.reports.row(shown.id)?.contractor == some(contractor) }
  }

  reports = state.reports
  candidates = match (listing.building, listing.contractor, listing.status) {
    (some(building), _, _) => reports.all_with_key(it => it.building, building)
    (none, some(contractor), some(status)) =>
      reports.all_with_key(it => it.contractor_status, (contractor, status.name))
    (none, some(contractor), none) => reports.all_with_key(it => it.contractor, contractor)
    (none, none, some(status)) => reports.all_with_key(it => it.status, status.name)
    (none, none, none) => {
      page = reports.all().page(listing.from, listing.limit, (id, it) => listing.view(id, it))
      return ReportPage { reports: page.items, next: page.next }
    }
  }

  page = candidates.page(listing.from, listing.limit, (id, it) => listing.view(id, it))
  ReportPage { reports: page.items, next: page.next }
}

type ReportIds = List<Text> where 1 <= it.size <= 1_000
type Reason = Text where 1 <= it.char_count() <= 500
data Review is Json { reports: ReportIds, verdict: Verdict, reason: Reason? }
data Reviewed is Json { reports: Int, credit: Int }

fn review(manager: Staff<Text>, request: Request, body: Review) -> Response {
  if body.verdict is :reject {
    _ = error.check_field("reason", body.reason, "is needed to reject")
  }

  database.write(request, manager, (state, tx) => {
    sites = state.review(edit tx, body.reports, body.verdict, body.reason) catch refusal {
      fail refusal_error(refusal)
    }

    http.json_of(200, Reviewed { reports: sites.size, credit: sites.sum(site => site.complexity) })
  })
}

fn refusal_error(refusal: ReviewRefusal) -> error.Error {
  conflict = match refusal {
    :no_such_report(_) => error.conflict("isn't a report's id", code: "no_such_report")
    :already_decided(_) => error.conflict("has already been decided", code: "already_decided")
    :joins_claimed_jobs(_) => error.conflict(
      "would join claimed jobs by shared walls, so wait or take one back",
      code: "joins_claimed_jobs",
    )
  }

  :no_such_report(index) | :already_decided(index) | :joins_claimed_jobs(index) = refusal
  error.with_field(conflict, "reports[{index}]")
}
