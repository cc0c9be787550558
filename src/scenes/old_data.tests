// Starting on the data of a build from before there were reports.
import json
import server/scenarios { power_loss, start }
import /src/main { with_old_data }
import /src/old_build
import ./calls { dismiss, house, log_in, reject, upload }
import ./views { ListedReport, id_of, listed_reports, open_jobs }

test "buildings that an earlier build saved as finished get one pending report each"
    with scenarios {
  with_old_data(3, () => {
    start([])
    (meg, ann) = (log_in("meg"), log_in("ann").get("/me"))
    expect ann.int_at("credit_earned") == 6
    buildings = List.filled_by(3, number => meg.get("/buildings/{number}"))
    for number, building in buildings {
      expect building.text_at("finished.contractor") == ann.text_at("id")
      expect building.text_at("finished.status") == "pending"
      expect building.json_at("finished.at") == json.encode(old_build.finished_at(number))
    }

    start([])
    expect meg.get("/buildings/0").body == buildings[0].body
    expect meg.get("/coverage").json_at("finished") == `{"buildings":3,"credit":6}`
  })
}

// Each house is there once, with its original time, from the oldest.
fn expect_old_reports(listed: [ListedReport], house_count: Size) {
  expect listed.map(report => (report.at, report.building))
    == List.filled_by(house_count, number => (old_build.finished_at(number), "{number}")).sorted()
}

// These are too many houses to convert in one change.
test "whatever fails during the first start on old data, each building gets one report"
    with scenarios {
  set_time_limit(5m)
  with_old_data(1_001, () => {
    simulate(() => start([]))
    power_loss()
    start([])
    expect_old_reports(listed_reports(log_in("meg"), limit: 200), 1_001)
  })
}

test "a dismissed contractor's 5,000 old reports are rejected, and the city is cut as it was"
    with scenarios {
  set_time_limit(120s)
  with_old_data(5_000, () => {
    start([])
    (meg, ann) = (log_in("meg"), id_of(log_in("ann")))
    expect dismiss(meg, ann).status() == 204
    listed = listed_reports(meg, "status=pending&contractor={ann}", 200)
    expect_old_reports(listed, 5_000)
    for batch in listed.chunks(1_000) {
      expect reject(meg, batch.map(report => report.id)).int_at("reports") == 1_000
    }

    expect meg.get("/contractors").int_at("contractors.0.credit_earned") == 0
    expect meg.get("/contractors").int_at("contractors.0.reports_rejected") == 5_000
    offered = open_jobs(meg)
    expect offered.size == 1_238 and offered.sum(job => job.credit) == 52_500

    start(["DATA=fresh"])
    _ = upload(
      log_in("meg"),
      List.filled_by(5_000, number => {
        (x, y, score) = old_build.lot(number)
        house("{number}", x, y, score)
      }),
    )

    expect open_jobs(log_in("meg")) == offered
  })
}
