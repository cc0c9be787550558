// What scenes read back from the server.
import json { Json }
import server/scenarios { TestClient }
import /src/squares { Square }

pub fn id_of(contractor: TestClient) -> Text { contractor.get("/me").text_at("id") }

pub fn totals(contractor: TestClient) -> List<Int> {
  me = contractor.get("/me")
  ["credit_earned", "credit_accepted", "buildings_finished", "reports_rejected"].map(
    field => me.int_at(field)
  )
}

pub fn job_of(manager: TestClient, building: Str) -> Text {
  manager.get("/buildings/{building}").text_at("job")
}

// The id of a finished building's report.
pub fn report_of(manager: TestClient, building: Str) -> Text {
  manager.get("/buildings/{building}").text_at("finished.report")
}

// The ids of a job's buildings, such as "a+b".
pub fn contents(client: TestClient, job_id: Str) -> Text {
  job = client.get("/jobs/{job_id}")
  List
    .filled_by(job.int_at("buildings.size"), i => job.text_at("buildings.{i}.id"))
    .sorted()
    .join("+")
}

// Goes through every page of a list, such as "jobs".
fn all_listed<T: Json + Owned>(client: TestClient, list: Str, filters: Str, limit: Int) -> List<T> {
  var listed = List<T>(), from = ""
  loop {
    page = client.get("/{list}?limit={limit}&from={from}&{filters}")
    listed.append(json.decode<List<T>>(page.json_at(list)))
    expect page.int_at("{list}.size") <= limit
    if page.json_at("next") == "null" { return listed }
    expect page.int_at("{list}.size") == limit
    from = page.text_at("next")
  }
}

pub data ListedJob is Json { square: Square, credit: Int, building_count: Int }

pub fn open_jobs(client: TestClient) -> List<ListedJob> {
  all_listed<ListedJob>(client, "jobs", "only=open", 200).sorted_by(job => job.square)
}

data JobId is Json { id: Text }

// Each job that's listed, as its buildings' ids, such as "a+b".
pub fn listed_jobs(client: TestClient, filters: Str = "") -> List<Text> {
  all_listed<JobId>(client, "jobs", filters, 200).map(job => contents(client, job.id)).sorted()
}

pub data ListedReport is Json { id: Text, building: Text, at: Moment }

pub fn listed_reports(client: TestClient, filters: Str = "", limit: Int = 2) -> List<ListedReport> {
  all_listed<ListedReport>(client, "reports", filters, limit)
}

// The building of each report that's listed, in order, such as "b a".
pub fn reported(client: TestClient, filters: Str = "") -> Text {
  listed_reports(client, filters).map(report => report.building).join(" ")
}

// Scenes compare this before and after a call that should change nothing.
pub fn jobs_and_credit(manager: TestClient) -> List<Text> {
  ["/jobs", "/contractors", "/coverage"].map(path => manager.get(path).body)
}
