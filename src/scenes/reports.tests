// Reporting finished buildings, and reading back the reports and the credit.
import json
import tasks
import server/scenarios { Reply, TestClient }
import /src/main { with_server }
import ./calls { claim_next, finish, hire, house, log_in, take_back, upload }
import ./cities { Crew, set_up_terrace }
import ./views { ListedReport, id_of, job_of, listed_jobs, report_of, reported }

test "a building is paid for once, and only to the contractor who holds it" with scenarios {
  with_server(() => {
    meg = log_in("meg")
    (ann, bob) = (hire(meg, "ann"), hire(meg, "bob"))
    _ = upload(meg, [house("a", 0, 0, 30), house("b", 10, 0, 40), house("other", 600, 0, 60)])
    job = claim_next(ann)
    expect finish(bob, job, ["a"]).text_at("error") == "not_holder"
    expect finish(ann, job, []).status() == 400
    expect finish(ann, job, ["a", "other"]).text_at("field") == "buildings[1]"

    first = finish(ann, job, ["a", "a"])
    expect first.int_at("earned") == 30 and first.int_at("job.credit") == 40
    expect finish(ann, job, ["a"]).text_at("error") == "not_in_job"
    expect finish(ann, job, ["b"]).body == `{"earned":40,"job":null}`
    expect listed_jobs(meg) == ["other"]
  })
}

test "when a report races a take-back, the building is either paid for or on offer" with scenarios {
  with_server(() => {
    meg = log_in("meg")
    ann = hire(meg, "ann")
    _ = upload(meg, [house("a", 0, 0, 5), house("b", 10, 0, 7)])
    job = claim_next(ann)
    replies = simulate(only: [], () => tasks.map_index(3, i => {
      if i == 0 { take_back(meg, job) } else { finish(ann, job, ["a"]) }
    }))

    times_paid = replies.count(reply => reply.status() == 200)
    expect times_paid <= 1 and ann.get("/me").int_at("credit_earned") == 5 * times_paid
    expect listed_jobs(meg, "only=open") == [if times_paid == 1 { "b" } else { "a+b" }]
  })
}

fn finish_b_and_split(contractor: TestClient, job_id: Str) -> (Reply, Reply) {
  report = finish(contractor.with_header("idempotency-key", "report"), job_id, ["b"])
  split =
    contractor.with_header("idempotency-key", "split").post("/jobs/{job_id}/split", `{"keep":"c"}`)
  (report, split)
}

// This runs many times, each with a different crash, power loss or disk fault.
test "whatever fails, acknowledged work is kept and a retry doesn't do it twice" with scenarios {
  set_time_limit(120s)
  with_server(() => {
    meg = log_in("meg")
    ann = hire(meg, "ann")
    _ = upload(meg, [house("a", 0, 0, 1), house("b", 10, 0, 2), house("c", 20, 0, 4)])
    job = claim_next(ann)

    (report, _) = simulate(() => finish_b_and_split(ann, job))
    if report.end is :status(200) { expect ann.get("/me").int_at("credit_earned") == 2 }
    expect listed_jobs(meg).join(" ") is "a+b+c" | "a+c" | "a c"

    (again, split) = finish_b_and_split(ann, job)
    expect again.status() == 200 and split.status() == 200
    expect ann.get("/me").int_at("credit_earned") == 2
    expect listed_jobs(ann, "only=mine") == ["c"] and listed_jobs(meg, "only=open") == ["a"]
  })
}

// ## Reading them back

test "the manager sees coverage, and what each contractor has earned" with scenarios {
  with_server(() => {
    meg = log_in("meg")
    (ann, bob) = (hire(meg, "ann"), hire(meg, "bob"))
    expect meg.get("/coverage").json_at("total") == `{"buildings":0,"credit":0}`

    _ = upload(meg, [
      house("a", -90, 0, 1),
      house("b", -60, 0, 2),
      house("c", -30, 0, 4),
      house("d", 0, 0, 8),
    ])
    job = claim_next(ann)
    _ = finish(ann, job, ["a", "b"])

    report = meg.get("/coverage")
    expect report.json_at("total") == `{"buildings":4,"credit":15}`
    expect report.json_at("finished") == `{"buildings":2,"credit":3}`
    expect report.json_at("claimed") == `{"buildings":1,"credit":4}`
    expect report.json_at("open") == `{"buildings":1,"credit":8}`
    expect report.int_at("districts.0.square.x") == -1_024
    expect report.int_at("districts.0.total.credit") == 7
      and report.int_at("districts.0.finished.credit") == 3
    expect report.int_at("districts.1.total.credit") == 8
      and report.int_at("districts.1.finished.credit") == 0

    (anns, bobs) = (ann.get("/me"), bob.get("/me"))
    expect ["credit_earned", "buildings_finished", "jobs_held"].map(field => anns.int_at(field))
      == [3, 2, 1]
    expect bobs.int_at("credit_earned") == 0
    expect meg.get("/contractors").json_at("contractors") == "[{anns.body},{bobs.body}]"

    expect meg.get("/buildings/a").text_at("finished.contractor") == anns.text_at("id")
    expect meg.get("/buildings/a").text_at("finished.status") == "pending"
    expect report_of(meg, "a") != report_of(meg, "b")
    expect job_of(meg, "c") == job
  })
}

test "reports are listed from the oldest, and filters combine" with scenarios {
  with_server(() => {
    Crew { meg, ann, bob, job } = set_up_terrace(["c"])
    _ = finish(bob, claim_next(bob), ["d"])
    _ = finish(ann, job, ["a", "b"])
    anns = "contractor={id_of(ann)}"
    cases: List<(Text, Text)> = [
      ("", "c d a b"),
      ("status=pending&building=", "c d a b"),
      ("status=accepted", ""),
      (anns, "c a b"),
      ("{anns}&status=pending", "c a b"),
      ("{anns}&status=rejected", ""),
      ("building=d", "d"),
      ("building=d&{anns}", ""),
      ("building=d&status=accepted", ""),
      ("building=a&{anns}&status=pending", "a"),
      ("building=nothing", ""),
      ("contractor=nobody", ""),
      ("building={"x".repeat(20_000)}", ""),
    ]
    for (filters, expected) in cases { expect reported(meg, filters) == expected }
    expect meg.get("/reports?status=maybe").status() == 400

    page = meg.get("/reports?building=c")
    expect page.text_at("reports.0.id") == report_of(meg, "c")
    expect page.text_at("reports.0.contractor") == id_of(ann)
    expect page.int_at("reports.0.credit") == 40
    expect page.text_at("reports.0.at") == meg.get("/buildings/c").text_at("finished.at")
    expect page.body.ends_with(`"status":"pending","decided_at":null,"reason":null}],"next":null}`)
  })
}

test "a page has 1 to 200 reports, and a wrong cursor or a misspelled filter is ignored"
    with scenarios {
  with_server(() => {
    meg = log_in("meg")
    ann = hire(meg, "ann")
    _ = upload(meg, [house("a", 0, 0, 20), house("b", 20, 0, 30), house("c", 40, 0, 40)])
    job = claim_next(ann)
    for building in ["a", "b", "c"] { _ = finish(ann, job, [building]) }

    cases: List<(Text, Text)> = [
      ("limit=2", "a b"),
      ("limit=2&from=junk", "a b"),
      ("status=accepted", ""),
      ("staus=accepted", "a b c"),
      ("limit=200", "a b c"),
    ]
    for (query, expected) in cases {
      page = json.decode<List<ListedReport>>(meg.get("/reports?{query}").json_at("reports"))
      expect page.map(report => report.building).join(" ") == expected
    }

    for limit in [0, 201] {
      reply = meg.get("/reports?limit={limit}")
      expect reply.status() == 400 and reply.text_at("field") == "limit"
    }
  })
}

test "a contractor sees only their own reports" with scenarios {
  with_server(() => {
    Crew { meg, ann, bob, .. } = set_up_terrace(["a", "b"])
    _ = finish(bob, claim_next(bob), ["d"])
    for filters in ["", "status=pending", "contractor=", "contractor={id_of(bob)}"] {
      expect reported(bob, filters) == "d"
    }

    expect reported(bob, "building=a") == ""
    for other in [id_of(ann), "nobody"] {
      expect bob.get("/reports?contractor={other}").status() == 403
    }

    anns_cursor = ann.get("/reports?limit=1").text_at("next")
    expect not bob.get("/reports?from={anns_cursor}").contains(report_of(meg, "b"))
  })
}
