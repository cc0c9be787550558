// What the scripts share: running the built server, and the JSON that they exchange with it.
import exec
import json { Json }
import settings
import web

data Login is Json { name: Text, password: Text }
data Session is Json { token: Text }
pub data House is Json { id: Text, outline: List<(Int, Int)>, complexity: Int }
pub data Upload is Json { buildings: List<House> }
pub data Work is Json { buildings: Int, credit: Int }
pub data Job is Json { id: Text, building_count: Int }
data Finish is Json { buildings: List<Text> }
data Receipt is Json { earned: Int }
data Contractor is Json { id: Text }
pub data Coverage is Json { finished: Work, accepted: Work, claimed: Work, open: Work }

// Starts the server, and waits until it says that it's ready.
pub fn start(day: Int = 100, data: Str = "data") -> exec.Child {
  program = settings.program("PROGRAM") else panic("PROGRAM isn't set")
  options = exec.Start {
    output: :pipe,
    error: :inherit,
    env: [
      exec.Variable { name: "MANAGER_NAME", value: "meg" },
      exec.Variable { name: "MANAGER_PASSWORD", value: "meg password" },
      exec.Variable { name: "DAY_EFFORT", value: "{day}" },
      exec.Variable { name: "DATA", value: data },
    ],
    overrides: exec.any_environment(),
  }

  :started(server) = exec.start(program, options) else panic("the server didn't start")
  if Exec.stream(server, :output)?.next() is none { panic("the server didn't start") }
  server
}

pub fn stop(take server: exec.Child) {
  if exec.stop(server, :term, 10s) is not :exited(0) { panic("the server didn't stop cleanly") }
}

fn credentials(name: Str) -> Login { Login { name, password: "{name} password" } }

pub fn log_in(name: Str) -> web.Client {
  url = settings.url("URL") else panic("URL isn't set")
  var client = web.Client { site: web.site(url), timeout: 10m }
  token = client.post_json<Session>("/login", json.encode(credentials(name))).token
  client.auth = web.bearer_from_secret(copy token, url)
  client
}

// Returns the new contractor's id.
pub fn hire(manager: web.Client, name: Str) -> Text {
  manager.post_json<Contractor>("/contractors", json.encode(credentials(name))).id
}

// Sends them in batches of the most that one upload may have.
pub fn upload(manager: web.Client, houses: [House]) {
  for batch in houses.chunks(5_000) {
    _ = manager.post_json<Work>("/buildings", json.encode(Upload { buildings: batch }))
  }
}

// Lets the server choose the job.
pub fn claim_job(contractor: web.Client) -> Job { contractor.post_json<Job>("/claims", `{}`) }

// Returns the credit that they earn.
pub fn finish(contractor: web.Client, job: Job, take buildings: List<Text>) -> Int {
  contractor.post_json<Receipt>("/jobs/{job.id}/finish", json.encode(Finish { buildings })).earned
}

// For the routes that have no body, in the request or the reply.
pub fn post(client: web.Client, path: Url) {
  _ = client.request(path, web.Request { method: "POST" })
}

pub fn square_house(id: Str, x: Int, y: Int, width: Int, complexity: Int) -> House {
  House {
    id,
    outline: [(x, y), (x + width, y), (x + width, y + width), (x, y + width)],
    complexity,
  }
}
