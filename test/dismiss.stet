// Dismisses a contractor who has claimed every job in a city of 600,000 buildings, which takes many
// changes.
import web
import ./harness { Coverage, claim_job, hire, log_in, post, square_house, start, stop, upload }

const district_count = 600
const houses_per_district = 1_000

fn main() {
  // Each district is one job.
  server = start(day: houses_per_district)
  meg = log_in("meg")
  id = hire(meg, "ann")
  ann = log_in("ann")
  for district in 0..district_count {
    upload(meg, List.filled_by(houses_per_district, i => {
      name = "{district}-{i}".pad_start(100, '0')
      square_house(name, 1_024 * district + 30 * (i / 32), 30 * (i % 32), 10, 1)
    }))

    _ = claim_job(ann)
  }

  post(meg, "/contractors/{id}/dismiss")
  if ann.send("/me", web.Request {}) is not :response(web.Response { status: 401, .. }) {
    panic("she can still sign in")
  }

  if meg.get_json<Coverage>("/coverage").open.buildings != district_count * houses_per_district {
    panic("some of her work isn't on offer")
  }

  stop(server)
}
