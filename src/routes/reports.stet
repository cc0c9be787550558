// The routes about reports.
import error
import json { Json }
import server/http { MaybeStaff, Request }
import server/verbs { Verbs }
import /src/reports { Report, Status }
import /src/state { State, database }
import ./views { PageSize }

pub fn add_routes(edit router: http.Router<Text>) { router.read("GET /reports", list) }

data ReportView {
  id: Text,
  building: Text,
  contractor: Text,
  credit: Int,
  at: Moment,
  status: Status,
  decided_at: Moment?,
  reason: Text?,
}

ReportView is Json { writes_null = true }

data Listing is http.Query {
  status: Status?,
  contractor: Text?,
  building: Text?,
  from: Text = "",
  limit: PageSize = 50,
}

// Returns none if a filter leaves the report out.
fn Listing.view(self, id: Str, report: Report) -> ReportView? {
  if @status is some(status) and status != report.status() { return none }
  if @contractor is some(contractor) and contractor != report.contractor { return none }
  if @building is some(building) and building != report.building { return none }
  ReportView {
    id,
    building: report.building,
    contractor: report.contractor,
    credit: report.credit,
    at: report.at,
    status: report.status(),
    decided_at: report.decision?.at,
    reason: report.decision?.reason,
  }
}

data ReportPage { reports: List<ReportView>, next: Text? }
ReportPage is Json { writes_null = true }

fn list(viewer: MaybeStaff<Text>, request: Request, asked: Listing) -> ReportPage {
  listing = if viewer.staff is none { asked.limited_to(viewer.caller.id) } else { copy asked }
  database.read(request, state => report_page(state, listing))
}

fn Listing.limited_to(self, contractor: Str) -> Listing {
  if @contractor is some(named) and named != contractor {
    fail error.forbidden("You can only see your own reports.")
  }

  Listing { ..self, contractor }
}

// A building has few reports, so the other filters need no index there.
fn report_page(state: State, listing: Listing) -> ReportPage {
  reports = state.reports
  candidates = match (listing.building, listing.contractor, listing.status) {
    (some(building), _, _) => reports.all_with_key(it => it.building, building)
    (none, some(contractor), some(status)) =>
      reports.all_with_key(it => it.contractor_status, (contractor, status.name))
    (none, some(contractor), none) => reports.all_with_key(it => it.contractor, contractor)
    (none, none, some(status)) => reports.all_with_key(it => it.status, status.name)
    (none, none, none) => {
      page = reports.all().page(listing.from, listing.limit, (id, it) => listing.view(id, it))
      return ReportPage { reports: page.items, next: page.next }
    }
  }

  page = candidates.page(listing.from, listing.limit, (id, it) => listing.view(id, it))
  ReportPage { reports: page.items, next: page.next }
}
