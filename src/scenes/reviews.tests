// Accepting and rejecting reports.
import tasks
import server/scenarios { power_loss, start, wait }
import /src/main { with_day, with_server }
import ./calls {
  accept, claim_job, claim_next, expect_conflict, finish, hand_back, hire, house, log_in, reject,
  review, take_back, upload,
}
import ./cities { Crew, set_up_parted_terrace, set_up_terrace }
import ./views {
  contents, id_of, job_of, jobs_and_credit, listed_jobs, listed_reports, report_of, reported,
  totals,
}

test "a rejection takes back the credit, and the building is redone under a new report"
    with scenarios {
  with_server(() => {
    Crew { meg, ann, bob, .. } = set_up_terrace(["a", "b", "c"])
    expect reported(meg) == "a b c" and reported(meg, "status=pending") == "a b c"
    (a, b) = (report_of(meg, "a"), report_of(meg, "b"))
    wait(1m)
    expect accept(meg, [a, a]).body == `{"reports":1,"credit":20}`
    expect reject(meg, [b]).body == `{"reports":1,"credit":30}`
    expect totals(ann) == [60, 20, 2, 1]
    expect meg.get("/buildings/a").text_at("finished.status") == "accepted"

    expect listed_jobs(meg) == ["b+d"] and listed_jobs(meg, "only=open") == ["b+d"]
    job = meg.get("/jobs/{job_of(meg, "b")}")
    expect job.int_at("credit") == 80 and job.int_at("square.size") == 1_024
    expect not meg.get("/buildings/b").contains("finished")

    city = meg.get("/coverage")
    expect city.json_at("open") == `{"buildings":2,"credit":80}`
    for place in ["", "districts.0."] {
      expect city.json_at("{place}total") == `{"buildings":4,"credit":140}`
      expect city.json_at("{place}finished") == `{"buildings":2,"credit":60}`
      expect city.json_at("{place}accepted") == `{"buildings":1,"credit":20}`
    }

    expect finish(bob, claim_next(bob), ["b"]).int_at("earned") == 30
    (redone, history) = (report_of(meg, "b"), meg.get("/reports?building=b"))
    expect listed_reports(meg, "building=b").map(it => it.id) == [b, redone]
    expect history.text_at("reports.0.status") == "rejected"
    expect history.text_at("reports.0.reason") == "Roof is missing"
    expect history.text_at("reports.0.decided_at").starts_with("2027-03-01T09:01:")
    expect history.text_at("reports.1.status") == "pending"
    expect listed_reports(ann, "building=b").map(it => it.id) == [b]
    expect ann.get("/reports?contractor={id_of(bob)}").status() == 403
    expect accept(ann, [redone]).status() == 403 and accept(bob, [redone]).status() == 403

    expect_conflict(accept(meg, [b]), "already_decided", 0)
    expect accept(meg, [redone]).status() == 200
    expect_conflict(reject(meg, [redone]), "already_decided", 0)
    expect ["pending", "accepted", "rejected"].map(it => reported(meg, "status={it}"))
      == ["c", "a b", "b"]

    earlier = meg.get("/reports")
    power_loss()
    start([])
    expect earlier.int_at("reports.size") == 4 and meg.get("/reports").body == earlier.body
  })
}

test "a review that's refused decides nothing" with scenarios {
  with_server(() => {
    Crew { meg, ann, .. } = set_up_terrace(["a", "b"])
    (a, b, jobs_before) = (report_of(meg, "a"), report_of(meg, "b"), meg.get("/jobs"))
    expect accept(meg, [a]).status() == 200
    expect_conflict(reject(meg, [b, a]), "already_decided", 1)
    expect_conflict(reject(meg, [b, "nothing", a]), "no_such_report", 1)
    expect_conflict(accept(meg, [b, b, a, "nothing"]), "already_decided", 2)
    for id in ["", "x".repeat(60_000)] { expect_conflict(accept(meg, [id]), "no_such_report", 0) }

    reasons: List<Text?> = [none, "", "x".repeat(501)]
    for reason in reasons {
      reply = review(meg, [b], "reject", reason)
      expect reply.status() == 400 and reply.text_at("field") == "reason"
    }

    expect review(meg, [b], "accept", "").status() == 400
    expect review(meg, [b], "maybe", "Roof is missing").status() == 400
    for size in [0, 1_001] { expect reject(meg, List.filled(size, b)).status() == 400 }

    expect reported(meg, "status=pending") == "b" and totals(ann) == [50, 20, 2, 0]
    expect meg.get("/jobs").body == jobs_before.body
  })
}

test "a review may have 1,000 ids, and a reason of 500 characters" with scenarios {
  with_server(() => {
    Crew { meg, .. } = set_up_terrace(["a"])
    (ids, reason) = (List.filled(1_000, report_of(meg, "a")), "🏠".repeat(500))
    expect review(meg, ids, each("accept", "reject"), reason).body == `{"reports":1,"credit":20}`
    expect meg.get("/reports").text_at("reports.0.reason") == reason
  })
}

test "a rejection doesn't move a contractor's place of earlier work" with scenarios {
  with_server(() => {
    meg = log_in("meg")
    ann = hire(meg, "ann")
    _ = upload(meg, [house("a", 0, 0, 60), house("b", 2_000, 0, 60)])
    for id in ["a", "b"] { _ = finish(ann, claim_next(ann), [id]) }
    expect reject(meg, [report_of(meg, "b"), report_of(meg, "a")]).status() == 200
    expect contents(ann, claim_next(ann)) == "b"
  })
}

test "accepting changes no job, even between two claimed ones" with scenarios {
  with_server(() => {
    Crew { meg, bob, .. } = set_up_parted_terrace()
    _ = claim_job(bob, job_of(meg, "c"))
    earlier = meg.get("/jobs")
    expect accept(meg, [report_of(meg, "b")]).status() == 200
    expect meg.get("/jobs").body == earlier.body
  })
}

// ## Where a rejected building goes

test "a rejected building joins the claimed job beside it, and brings its open neighbors"
    with scenarios {
  with_server(() => {
    Crew { meg, ann, job, .. } = set_up_parted_terrace()
    offered = job_of(meg, "c")
    expect reject(meg, [report_of(meg, "b")]).status() == 200

    grown = meg.get("/jobs/{job}")
    expect grown.json_at("square") == `{"x":0,"y":0,"size":16}`
    expect grown.text_at("holder") == id_of(ann) and contents(meg, job) == "a+b+c"
    expect grown.int_at("credit") == 90 and grown.int_at("block_count") == 1
    expect totals(ann) == [0, 0, 0, 1]
    expect meg.get("/jobs/{offered}").status() == 404
    expect listed_jobs(meg, "only=open") == ["d"]
  })
}

test "a rejection can't join two claimed jobs, until one is taken back" with scenarios {
  with_server(() => {
    Crew { meg, ann, bob, job } = set_up_parted_terrace()
    other = claim_job([bob, ann][each(0, 1)], job_of(meg, "c")).text_at("id")
    (b, earlier) = (report_of(meg, "b"), jobs_and_credit(meg))
    expect_conflict(reject(meg, [b]), "joins_claimed_jobs", 0)
    expect reported(meg, "status=pending") == "b" and totals(ann) == [30, 0, 1, 0]
    expect jobs_and_credit(meg) == earlier

    _ = finish(bob, claim_next(bob), ["d"])
    d = report_of(meg, "d")
    expect_conflict(reject(meg, [d, d, b, b]), "joins_claimed_jobs", 2)
    expect_conflict(reject(meg, [b, "nothing"]), "no_such_report", 1)

    expect take_back(meg, job).status() == 204
    expect reject(meg, [b]).status() == 200
    expect meg.get("/jobs/{other}").json_at("square") == `{"x":16,"y":0,"size":16}`
    expect contents(meg, other) == "a+b+c"
  })
}

test "a rejected building joins the open jobs on either side, even past a day" with scenarios {
  with_day(50, () => {
    Crew { meg, ann, job, .. } = set_up_terrace(["b"])
    _ = hand_back(ann, job)
    expect listed_jobs(meg, "only=open") == ["a", "c", "d"]
    expect reject(meg, [report_of(meg, "b")]).status() == 200
    expect listed_jobs(meg, "only=open") == ["a+b+c", "d"]
    expect ["b", "d"].map(id => meg.get("/jobs/{job_of(meg, id)}").int_at("credit")) == [90, 50]
  })
}

test "a finished building keeps a rejected one from a claimed job, until it's rejected too"
    with scenarios {
  with_server(() => {
    Crew { meg, job, .. } = set_up_terrace(["a", "b"])
    (a, b, earlier) = (report_of(meg, "a"), report_of(meg, "b"), meg.get("/jobs/{job}"))
    last_call = each<List<Text>>([b], [a, b], [b, a])
    if last_call.size == 1 {
      expect reject(meg, [a]).status() == 200
      expect meg.get("/jobs/{job}").body == earlier.body
      expect listed_jobs(meg, "only=open") == ["a", "d"]
      expect meg.get("/jobs/{job_of(meg, "a")}").int_at("credit") == 20
    }

    expect reject(meg, last_call).status() == 200
    expect contents(meg, job) == "a+b+c" and listed_jobs(meg, "only=open") == ["d"]
  })
}

// ## Races and faults

test "when reviews of the same reports race, just one decides them" with scenarios {
  with_server(() => {
    Crew { meg, ann, .. } = set_up_terrace(["a", "b"])
    (a, b) = (report_of(meg, "a"), report_of(meg, "b"))
    replies = simulate(only: [], () => tasks.map_index(3, i => {
      if i == 0 { accept(meg, [a, b]) } else { reject(meg, [b, a]) }
    }))

    expect replies.map(reply => reply.status()).sorted() == [200, 409, 409]
    expect totals(ann) == if replies[0].status() == 200 { [50, 50, 2, 0] } else { [0, 0, 0, 2] }
  })
}

test "when a claim races a rejection, no wall ends up between contractors" with scenarios {
  with_server(() => {
    Crew { meg, bob, .. } = set_up_parted_terrace()
    (b, offered) = (report_of(meg, "b"), job_of(meg, "c"))
    replies = simulate(only: [], () => tasks.map_index(2, i => {
      if i == 0 { reject(meg, [b]) } else { claim_job(bob, offered) }
    }))

    claimed = listed_jobs(meg, "only=claimed")
    if replies[0].status() == 200 {
      expect replies[1].status() == 404 and claimed == ["a+b+c"]
    } else {
      expect_conflict(replies[0], "joins_claimed_jobs", 0)
      expect claimed == ["a", "c"]
    }
  })
}

test "whatever fails, a rejection is saved whole or not at all, and can be retried" with scenarios {
  set_time_limit(120s)
  with_server(() => {
    Crew { meg, ann, job, .. } = set_up_terrace(["a", "b"])
    ids: List<Text> = [report_of(meg, "a"), report_of(meg, "b")]
    retrying = meg.with_header("idempotency-key", "review")

    reply = simulate(() => reject(retrying, ids))
    is_saved = reported(meg, "status=rejected") != ""
    if reply.end is :status(200) { expect is_saved }
    expect totals(ann) == if is_saved { [0, 0, 0, 2] } else { [50, 0, 2, 0] }
    expect contents(meg, job) == if is_saved { "a+b+c" } else { "c" }

    expect reject(retrying, ids).body == `{"reports":2,"credit":50}`
    expect totals(ann) == [0, 0, 0, 2] and contents(meg, job) == "a+b+c"
  })
}
