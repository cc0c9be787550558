// The routes about jobs.
import error
import format
import json { Json }
import server/http { Request, Response, SignedIn, Staff }
import server/verbs { Verbs }
import /src/board { Job, Refusal }
import /src/squares { Square }
import /src/state { State, change_cpu, database }
import ./callers { AsContractor }
import ./views { BuildingView, PageSize }

pub fn add_routes(edit router: http.Router<Text>) {
  router.read("GET /jobs", list)
  router.read("GET /jobs/:id", show)

  // These have as long as an upload, so that any job that it could make can also be worked on.
  router.with(http.Options { cpu: change_cpu }, group => {
    group.write("POST /claims", claim_job)
    group.write("POST /jobs/:id/finish", finish)
    group.write("POST /jobs/:id/split", split)
    group.write("POST /jobs/:id/hand-back", hand_back)
    group.write("POST /jobs/:id/take-back", take_back)
  })
}

internal data JobSummary {
  id: Text,
  square: Square,
  holder: Text?,
  credit: Int,
  building_count: Int,
  block_count: Int,
}

JobSummary is Json { writes_null = true }

fn summary(id: Str, job: Job) -> JobSummary {
  JobSummary {
    id,
    square: job.area.square,
    holder: job.holder,
    credit: job.area.credit(),
    building_count: job.area.building_count(),
    block_count: job.area.blocks.size,
  }
}

internal data JobView is Json { summary: format.Flat<JobSummary>, buildings: List<BuildingView> }

internal fn job_view(state: State, id: Str) -> JobView {
  job = error.found(state.board.jobs.get(id))
  buildings = job.area.sites().map(site => views.building_view(state.survey, site.id))
  JobView { summary: format.Flat { value: summary(id, job) }, buildings }
}

internal type Selection = open | claimed | mine
internal data Listing is http.Query { only: Selection?, from: Text = "", limit: PageSize = 50 }
internal data JobPage { jobs: List<JobSummary>, next: Text? }
JobPage is Json { writes_null = true }

fn list(caller: SignedIn<Text>, request: Request, listing: Listing) -> JobPage {
  database.read(request, state => job_page(state, caller.id, listing))
}

internal fn job_page(state: State, viewer: Str, listing: Listing) -> JobPage {
  Listing { only, from, limit } = listing
  jobs = state.board.jobs
  page = match only {
    none => jobs.all().page(from, limit, (id, job) => summary(id, job))
    some(:open) => jobs.all_by(it => it.open_in).page(from, limit, (id, job) => summary(id, job))
    some(:claimed) => jobs.all_by(it => it.holder).page(from, limit, (id, job) => summary(id, job))
    some(:mine) =>
      jobs.all_with_key(it => it.holder, viewer).page(from, limit, (id, job) => summary(id, job))
  }

  JobPage { jobs: page.items, next: page.next }
}

fn show(_: SignedIn<Text>, request: Request, id: Str) -> JobView {
  database.read(request, state => job_view(state, id))
}

data NewClaim is Json { job: Text? }

fn claim_job(contractor: AsContractor, request: Request, new: NewClaim) -> Response {
  database.write(request, contractor.caller, (state, tx) => {
    id = state.claim_job(tx.user_id, new.job) catch refusal { fail refusal_error(refusal) }
    http.json_of(200, job_view(state, id))
  })
}

type BuildingIds = List<Text> where not it.is_empty(), "must name a building"
data Finish is Json { buildings: BuildingIds }

// `job` is what's left of it, if anything is.
data Receipt { earned: Int, job: JobSummary? }
Receipt is Json { writes_null = true }

fn finish(contractor: AsContractor, request: Request, id: Str, body: Finish) -> Response {
  database.write(request, contractor.caller, (state, tx) => {
    earned_before = state.earned_by(tx.user_id)
    state.finish(edit tx, id, body.buildings) catch refusal { fail refusal_error(refusal) }
    earned = state.earned_by(tx.user_id) - earned_before
    http.json_of(200, Receipt {
      earned,
      job: state.board.jobs.get(id).map(job => summary(id, job)),
    })
  })
}

data SplitChoice is Json { keep: Text? }

fn split(contractor: AsContractor, request: Request, id: Str, choice: SplitChoice) -> Response {
  database.write(request, contractor.caller, (state, tx) => {
    last_worked_at = state.contractor(tx.user_id).last_worked_at
    kept = state.board.split(edit tx, id, choice.keep, last_worked_at) catch refusal {
      fail refusal_error(refusal)
    }

    http.json_of(200, job_view(state, kept))
  })
}

data HandBack is Json { buildings: BuildingIds? }

// `job` is what's left of it, if anything is.
data Remainder { job: JobSummary? }
Remainder is Json { writes_null = true }

fn hand_back(
  contractor: AsContractor,
  request: Request,
  id: Str,
  body: http.Body,
  choice: http.Later<HandBack>,
) -> Response {
  refuse_query(request)
  named = if body.bytes.is_empty() { none } else { choice.read().buildings }
  database.write(request, contractor.caller, (state, tx) => {
    claim identical(state.reports, (old state).reports)
    claim identical(state.contractors, (old state).contractors)
    claim state.board.tally(:credit) == (old state).board.tally(:credit)

    buildings = named else {
      state.board.hand_back(edit tx, id) catch refusal { fail refusal_error(refusal) }
      return http.empty(204)
    }

    state.board.hand_back_buildings(edit tx, id, buildings) catch refusal {
      fail refusal_error(refusal)
    }

    http.json_of(200, Remainder { job: state.board.jobs.get(id).map(job => summary(id, job)) })
  })
}

// It has no fields, so a body that names buildings is refused.
data TakeBack is Json {}

fn take_back(
  manager: Staff<Text>,
  request: Request,
  id: Str,
  body: http.Body,
  choice: http.Later<TakeBack>,
) -> Response {
  refuse_query(request)
  if not body.bytes.is_empty() { _ = choice.read() }
  database.write(request, manager, (state, tx) => {
    state.board.take_back(edit tx, id) catch refusal { fail refusal_error(refusal) }
    http.empty(204)
  })
}

// If buildings that were named there were ignored, the whole job would be given up.
fn refuse_query(request: Request) {
  if request.target().cut('?') is (_, some(query)) and not query.is_empty() {
    fail error.bad_request("This route takes no query parameters.")
  }
}

fn refusal_error(refusal: Refusal) -> error.Error {
  match refusal {
    :no_such_job => error.not_found()
    :no_open_job => error.conflict("No job is open.", code: "no_open_job")
    :already_claimed => error.conflict("That job is already claimed.", code: "already_claimed")
    :not_claimed => error.conflict("Nobody holds that job.", code: "not_claimed")
    :not_holder => error.forbidden("You don't hold that job.", code: "not_holder")
    :indivisible => error.conflict(
      "The job is one building, or shared walls join all of it.",
      code: "indivisible",
    )
    :cannot_keep => not_in_job("keep")
    :not_in_job(index) => not_in_job("buildings[{index}]")
    :shares_wall(index) => error.with_field(
      error.conflict(
        "is joined by shared walls to a building that you'd keep",
        code: "shares_wall",
      ),
      "buildings[{index}]",
    )
  }
}

fn not_in_job(field: Str) -> error.Error {
  error.with_field(
    error.conflict("isn't an unfinished building of this job", code: "not_in_job"),
    field,
  )
}
