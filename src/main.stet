// A service that cuts a city into modeling jobs. NOTES.md lists the rules that must always hold,
// and README.md says how each is proved, checked or tested.
import cores
import settings
import system
import server/auth
import server/config
import server/http
import server/members
import server/rules
import server/saved_state
import ./areas { DayEffort }
import ./board { default_day }
import ./routes/accounts
import ./routes/buildings
import ./routes/contractors
import ./routes/coverage
import ./routes/jobs
import ./routes/privacy
import ./routes/reports
import ./state { database, manager_role }

fn add_routes(edit router: http.Router<Text>) {
  accounts.add_routes(edit router)
  buildings.add_routes(edit router)
  contractors.add_routes(edit router)
  coverage.add_routes(edit router)
  jobs.add_routes(edit router)
  reports.add_routes(edit router)
  router.health("/healthz", () => true)
}

fn sign_in(request: http.SignInRequest) -> auth.SignIn<Text> {
  members.identify_caller(request, database.members())
}

// Ends their sessions, and refuses their logins for good. `current` is the name in MANAGER_NAME.
fn shut_out_manager(name: Str, current: Str) {
  everyone = database.members()
  former = everyone.by_name(name) else fail not_a_manager()
  if former.role < manager_role { fail not_a_manager() }
  if everyone.by_name(current)?.id == some(former.id) {
    fail settings.invalid("FORMER_MANAGER", "is the same account as MANAGER_NAME")
  }

  if former.disabled { return }
  database.change(rules.no_caller(), (state, tx) => {
    claim identical(state, old state)

    members.disable(edit tx, former.id, members.allowed_by_app(), database)
  })
}

fn not_a_manager() -> settings.Invalid {
  settings.invalid("FORMER_MANAGER", "isn't a manager's name")
}

// Gives a report to each building that an earlier build saved as finished. It goes from the oldest,
// so the order is the same if a start is stopped partway through.
fn convert_completions() {
  oldest_first = database.state().completions.all().map(row => (row.value().at, row.key())).sorted()
  for batch in oldest_first.chunks(1_000) {
    buildings = batch.map(((_, building)) => building)
    database.change(rules.no_caller(), (state, tx) => state.convert_completions(edit tx, buildings))
  }
}

// Cuts the open jobs to suit the length of a day, in a change for each district. It looks at them
// all even if the setting is as it was, since the last start may have been stopped partway through.
fn apply_day_effort(day: DayEffort) {
  if database.state().board.day != day {
    database.change(rules.no_caller(), (state, _) => state.board.day = day)
  }

  for district in database.state().board.open_districts() {
    database.change(rules.no_caller(), (state, tx) => state.board.offer(edit tx, [], [district]))
  }
}

fn main() {
  system.private_file_modes()  // so that this machine's other users can't read what it saves
  host = settings.host("HOST") else "127.0.0.1"
  port = settings.port("PORT") else 8080
  day = settings.int("DAY_EFFORT", min: 1) else default_day
  manager = settings.text("MANAGER_NAME") else ""
  former_manager = settings.text("FORMER_MANAGER")
  http_config = http.Config { max_body: 65_536, staff_role: manager_role, logged_params: ["id"] }

  // Check the settings first, since opening the data may upgrade it, and that can't be undone.
  http_config.validate(host)

  // A scattered upload can write every open job again. The request's memory limits that.
  with saved_state.Store =
      database.open(saved_state.Options { max_change_bytes: system.no_limit }) {
    if former_manager is some(name) { shut_out_manager(name, manager) }
    members.add_admin_from_env("MANAGER_NAME", "MANAGER_PASSWORD", database, manager_role)
    convert_completions()
    apply_day_effort(day)
    cores.each(config.core_count(port), _ => {
      http.serve(
        host,
        port,
        http_config,
        sign_in,
        http.coded_errors,
        add_routes,
        store: database.upkeep(),
      )
    })
  }
}
