// The routes about contractors.
import error
import json { Json }
import server/http { Created, Request, Response, Staff }
import server/members
import server/verbs { Verbs }
import /src/state { Contractor, State, database }
import ./callers { AsContractor }
import ./views { PageSize }

pub fn add_routes(edit router: http.Router<Text>) {
  router.read("GET /me", show_self)
  router.read("GET /contractors", list)
  router.with(members.slow, group => {
    group.write("POST /contractors", hire)
    group.write("POST /contractors/:id/password", reset_password)
  })

  // The contractor may have claimed every job in the city.
  router.with(
    http.Options { cpu: 60s, memory: 2 << 30, time_limit: 10m },
    group => group.write("POST /contractors/:id/dismiss", dismiss),
  )
}

data ContractorView is Json {
  id: Text,
  name: Text,
  credit_earned: Int,
  credit_accepted: Int,
  buildings_finished: Int,
  reports_rejected: Int,
  jobs_held: Int,
}

fn view(state: State, id: Str) -> ContractorView {
  ContractorView {
    id,
    name: state.contractor(id).name,
    credit_earned: state.earned_by(id),
    credit_accepted: state.credit_of(id, :accepted),
    buildings_finished: state.report_count(id, :pending) + state.report_count(id, :accepted),
    reports_rejected: state.report_count(id, :rejected),
    jobs_held: state.board.jobs.count_by(it => it.holder, id),
  }
}

fn show_self(contractor: AsContractor, request: Request) -> ContractorView {
  database.read(request, state => view(state, contractor.caller.id))
}

data Listing is http.Query { from: Text = "", limit: PageSize = 50 }
data ContractorPage { contractors: List<ContractorView>, next: Text? }
ContractorPage is Json { writes_null = true }

fn list(_: Staff<Text>, request: Request, listing: Listing) -> ContractorPage {
  database.read(request, state => {
    page = state.contractors.all().page(listing.from, listing.limit, (id, _) => view(state, id))
    ContractorPage { contractors: page.items, next: page.next }
  })
}

data NewContractor is Json { name: Text, password: Text }

fn hire(manager: Staff<Text>, request: Request, new: NewContractor) -> Response {
  password = members.hash_password(new.password, database)
  database.write(request, manager, (state, tx) => {
    member = members.add_account(edit tx, new.name, password, database)
    state.contractors.insert(member.id, Contractor { name: member.name })
    Created(view(state, member.id)).respond()
  })
}

data NewPassword is Json { password: Text }

// This ends the contractor's sessions. One who has been dismissed stays shut out.
fn reset_password(manager: Staff<Text>, request: Request, id: Str, new: NewPassword) -> Response {
  password = members.hash_password(new.password, database)
  database.write(request, manager, (state, tx) => {
    claim identical(state, old state)

    if not state.contractors.has(id) { fail error.not_found() }
    members.set_password(edit tx, id, password, members.as_staff(manager), database)
    http.empty(204)
  })
}

// Shuts a contractor out and takes back their jobs. They keep the credit that they've earned.
fn dismiss(manager: Staff<Text>, request: Request, id: Str) -> Response {
  response = database.write(request, manager, (state, tx) => {
    if not state.contractors.has(id) { fail error.not_found() }
    members.disable(edit tx, id, members.as_staff(manager), database)
    _ = state.board.take_back_some(edit tx, id, state.board.jobs_of(id))
    http.empty(204)
  })

  // They can't claim any more now. A repeat of the request gets here too, and finishes the work.
  left = database.read(request, state => state.board.jobs_of(id))
  var done = 0
  while done < left.size {
    done += database.change(
      manager,
      (state, tx) => state.board.take_back_some(edit tx, id, left[done..]),
    )
  }

  response
}
