// Sends the largest reviews, in a city of 500,000 buildings: each has a report from each of 1,000
// districts, so the rejection makes every job again.
import json { Json }
import web
import ./harness { Coverage, claim_job, finish, hire, log_in, square_house, start, stop, upload }

const district_count = 1_000
const houses_per_district = 500

data Finished { report: Text }
data Building is Json { finished: Finished }
data Review is Json { reports: List<Text>, verdict: Text, reason: Text }
data Reviewed is Json { reports: Int }

// Decides the report of this house in every district.
fn review(manager: web.Client, house: Int, verdict: Str) {
  reports = List.filled_by(district_count, district => {
    manager.get_json<Building>("/buildings/{district}-{house}").finished.report
  })

  body = json.encode(Review { reports, verdict, reason: "🏠".repeat(500) })
  if manager.post_json<Reviewed>("/reviews", body).reports != district_count {
    panic("some weren't decided")
  }
}

fn main() {
  // Each district is one job, of ten terraces.
  server = start(day: houses_per_district)
  meg = log_in("meg")
  _ = hire(meg, "ann")
  ann = log_in("ann")
  for district in 0..district_count {
    upload(meg, List.filled_by(houses_per_district, i => {
      square_house("{district}-{i}", 1_024 * district + 10 * (i % 50), 20 * (i / 50), 10, 1)
    }))

    _ = finish(ann, claim_job(ann), ["{district}-0", "{district}-1"])
  }

  review(meg, 0, "accept")
  review(meg, 1, "reject")
  Coverage { finished, accepted, open, .. } = meg.get_json<Coverage>("/coverage")
  if [finished.buildings, accepted.buildings, open.buildings]
      != [district_count, district_count, 0] {
    panic("the rejected houses aren't back in her jobs")
  }

  stop(server)
}
