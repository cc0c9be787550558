// The requests that scenes send.
import json { Json }
import server/scenarios { Reply, TestClient, anonymous, as_user }

pub fn credentials(name: Str) -> Text {
  json.object().put("name", name).put("password", "{name} password").finish()
}

pub fn log_in(name: Str) -> TestClient {
  as_user(name).with_login(anonymous().post("/login", credentials(name)))
}

pub fn hire(manager: TestClient, name: Str) -> TestClient {
  expect manager.post("/contractors", credentials(name)).status() == 201
  log_in(name)
}

pub fn dismiss(manager: TestClient, contractor_id: Str) -> Reply {
  manager.post("/contractors/{contractor_id}/dismiss", "")
}

// The JSON for a building of 10 m by 10 m, with its south-west corner at (x, y).
pub fn house(id: Str, x: Int, y: Int, complexity: Int) -> Text {
  outline: List<(Int, Int)> = [(x, y), (x + 10, y), (x + 10, y + 10), (x, y + 10)]
  json.object().put("id", id).put("outline", outline).put("complexity", complexity).finish()
}

pub fn upload(manager: TestClient, buildings: [Text]) -> Reply {
  manager.post("/buildings", `{"buildings":[` + buildings.join(",") + "]}")
}

pub fn claim_job(contractor: TestClient, job_id: Str) -> Reply {
  contractor.post("/claims", json.object().put("job", job_id).finish())
}

// Lets the service choose a job, and returns its id.
pub fn claim_next(contractor: TestClient) -> Text { contractor.post("/claims", `{}`).text_at("id") }

pub fn finish(contractor: TestClient, job_id: Str, buildings: List<Text>) -> Reply {
  contractor.post("/jobs/{job_id}/finish", json.object().put("buildings", buildings).finish())
}

pub fn hand_back(contractor: TestClient, job_id: Str) -> Reply {
  contractor.post("/jobs/{job_id}/hand-back", "")
}

pub fn hand_back_some(contractor: TestClient, job_id: Str, buildings: List<Text>) -> Reply {
  contractor.post("/jobs/{job_id}/hand-back", json.object().put("buildings", buildings).finish())
}

pub fn take_back(manager: TestClient, job_id: Str) -> Reply {
  manager.post("/jobs/{job_id}/take-back", "")
}

data Review is Json { reports: List<Text>, verdict: Text, reason: Text? }

pub fn review(client: TestClient, ids: List<Text>, verdict: Str, reason: Text? = none) -> Reply {
  client.post("/reviews", json.encode(Review { reports: ids, verdict, reason }))
}

pub fn accept(client: TestClient, ids: List<Text>) -> Reply { review(client, ids, "accept") }

pub fn reject(client: TestClient, ids: List<Text>) -> Reply {
  review(client, ids, "reject", "Roof is missing")
}

pub fn expect_conflict(reply: Reply, code: Str, index: Int, list: Str = "reports") {
  expect reply.status() == 409 and reply.text_at("error") == code
  expect reply.text_at("field") == "{list}[{index}]"
}
