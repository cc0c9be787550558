// Hands back 10,000 buildings, which is nearly all that a body can name, from a job of 20,000.
import json { Json }
import ./harness { Coverage, Job, claim_job, hire, log_in, post, square_house, start, stop, upload }

const named_count = 10_000

data HandBack is Json { buildings: List<Text> }
data Remainder is Json { job: Job }

fn main() {
  server = start(day: 2 * named_count)
  meg = log_in("meg")
  _ = hire(meg, "ann")
  ann = log_in("ann")
  houses = List.filled_by(2 * named_count, i => {
    square_house(i.to_radix(36, 3), 5 * (i / 200), 5 * (i % 200), 3, 1)
  })

  upload(meg, houses)
  job = claim_job(ann)
  body = json.encode(HandBack { buildings: houses[..named_count].map(house => house.id) })
  left = ann.post_json<Remainder>("/jobs/{job.id}/hand-back", body).job
  open = meg.get_json<Coverage>("/coverage").open
  if [left.building_count, open.buildings] != [named_count, named_count] {
    panic("the job wasn't halved")
  }

  post(ann, "/jobs/{job.id}/hand-back")
  if meg.get_json<Coverage>("/coverage").open.buildings != houses.size {
    panic("the rest isn't on offer")
  }

  stop(server)
}
