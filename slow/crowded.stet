// Works on jobs where each change has the most to do: in a district of 62,500 jobs, and in a block
// of 80,000 buildings.
import json { Json }
import web
import /test/harness {
  Job, claim_job, finish, hire, log_in, post, square_house, start, stop, upload,
}

data Place is Json { job: Text }

// Each hut is a job of its own.
fn fill_district(manager: web.Client, x: Int, per_row: Int) {
  step = 1_000 / per_row
  upload(manager, List.filled_by(per_row * per_row, i => {
    square_house("{x}-{i}", x + step * (i / per_row), step * (i % per_row), 3, 60)
  }))
}

// The quickest of five in the westernmost district, once half of its jobs are claimed.
fn time_hand_back(contractor: web.Client, job_count: Int) -> Duration {
  for _ in 0..job_count / 2 { _ = claim_job(contractor) }
  times = List.filled_by(5, _ => {
    job = claim_job(contractor)
    began = Clock.monotonic()
    post(contractor, "/jobs/{job.id}/hand-back")
    Clock.monotonic() - began
  })

  times.sorted()[0]
}

fn main() {
  server = start()
  meg = log_in("meg")
  _ = hire(meg, "ann")
  ann = log_in("ann")

  // A newcomer gets a job in the westernmost district, which is always the latest here.
  fill_district(meg, 40_960, 50)
  few = time_hand_back(ann, 2_500)
  fill_district(meg, 20_480, 200)
  many = time_hand_back(ann, 40_000)
  Console.print("A hand-back takes {few} among 2,500 jobs, and {many} among 16 times as many.")
  if many > few * 60 { panic("planning grows much faster than the district") }

  upload(meg, List.filled_by(80_000, i => {
    square_house("{i}", 10_240 + 10 * (i / 200), 10 * (i % 200), 10, 1)
  }))

  block = claim_job(ann)
  if block.building_count != 80_000 { panic("the block isn't one job") }
  post(ann, "/jobs/{block.id}/hand-back")

  fill_district(meg, 0, 250)
  post(ann, "/jobs/{claim_job(ann).id}/hand-back")

  hut = ann.post_json<Job>("/claims", json.encode(meg.get_json<Place>("/buildings/0-0")))
  if finish(ann, hut, ["0-0"]) != 60 { panic("the pay is wrong") }

  stop(server)
}
