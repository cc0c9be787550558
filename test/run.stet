// Runs the built server on the largest upload: one terrace of 5,000 houses, in nearly 8 MiB.
import exec
import json { Json }
import settings
import web

const house_count = 5_000

data Login is Json { name: Text, password: Text }
data Session is Json { token: Text }
data House { id: Text, outline: List<(Int, Int)>, complexity: Int }
data Upload is Json { buildings: List<House> }
data Work is Json { buildings: Int, credit: Int }
data Job is Json { id: Text, building_count: Int }
data Report is Json { buildings: List<Text> }
data Receipt is Json { earned: Int }
data Contractor is Json { id: Text }
data Coverage is Json { finished: Work, claimed: Work, open: Work }

// Starts the server, and waits until it says that it's ready.
fn start() -> exec.Child {
  program = settings.program("PROGRAM") else panic("PROGRAM isn't set")
  options = exec.Start {
    output: :pipe,
    error: :inherit,
    env: [
      exec.Variable { name: "MANAGER_NAME", value: "meg" },
      exec.Variable { name: "MANAGER_PASSWORD", value: "meg password" },
    ],
    overrides: exec.any_environment(),
  }

  :started(server) = exec.start(program, options) else panic("the server didn't start")
  if Exec.stream(server, :output)?.next() is none { panic("the server didn't start") }
  server
}

fn credentials(name: Str) -> Login { Login { name, password: "{name} password" } }

fn log_in(name: Str) -> web.Client {
  url = settings.url("URL") else panic("URL isn't set")
  var client = web.Client { site: web.site(url) }
  token = client.post_json<Session>("/login", json.encode(credentials(name))).token
  client.auth = web.bearer_from_secret(copy token, url)
  client
}

// A house 94 m wide, with a zigzag front.
fn house(number: Int) -> House {
  (x, y) = (100_000 + 94 * number, 500_000)
  var outline = List.filled_by(95, i => (x + i, y + i % 2))
  outline.extend([(x + 94, y + 20), (x, y + 20)])
  House { id: "{number}", outline, complexity: 2 }
}

fn main() {
  var server = start()
  meg = log_in("meg")
  _ = meg.post_json<Contractor>("/contractors", json.encode(credentials("ann")))
  ann = log_in("ann")

  terrace = Upload { buildings: List.filled_by(house_count, number => house(number)) }
  _ = meg.post_json<Work>("/buildings", json.encode(terrace))
  job = ann.post_json<Job>("/claims", `{}`)
  if job.building_count != house_count { panic("the terrace isn't one job") }

  every_other = Report { buildings: List.filled_by(house_count / 2, i => "{2 * i}") }
  receipt = ann.post_json<Receipt>("/jobs/{job.id}/finish", json.encode(every_other))
  if receipt.earned != house_count { panic("the pay is wrong") }

  kept = ann.post_json<Job>("/jobs/{job.id}/split", `{}`).building_count

  // All of that is really on the disk.
  _ = exec.stop(server, :kill, 0s)
  server = start()
  Coverage { finished, claimed, open } = meg.get_json<Coverage>("/coverage")
  if [finished.buildings, claimed.buildings, open.buildings]
      != [house_count / 2, kept, house_count / 2 - kept] {
    panic("work was lost")
  }

  if exec.stop(server, :term, 10s) is not :exited(0) { panic("the server didn't stop cleanly") }
}
