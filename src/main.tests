// These tests run the real server on a simulated network, disk and clock.
import json
import tasks
import server/scenarios { kill, power_loss, run_command, start, wait }
import ./old_build
import ./squares { Square }
import ./scenes/calls {
  accept, claim_job, claim_next, dismiss, expect_conflict, finish, hand_back, hand_back_some, hire,
  house, log_in, reject, review, take_back, upload,
}
import ./scenes/cities { Crew, set_up_houses, set_up_parted_terrace, set_up_terrace }
import ./scenes/views {
  ListedJob, ListedReport, contents, id_of, job_of, jobs_and_credit, listed_jobs, listed_reports,
  open_jobs, report_of, reported, totals,
}

pub const manager_settings: List<Text> = ["MANAGER_NAME=meg", "MANAGER_PASSWORD=meg password"]

pub fn with_server(scene: fn()) { scenarios.run(main, settings: manager_settings, scene) }

pub fn with_day(effort: Int, scene: fn()) {
  scenarios.run(main, settings: manager_settings + ["DAY_EFFORT={effort}"], scene)
}

test "a manager takes back a job, and its holder can't be paid for it afterward" with scenarios {
  with_server(() => {
    meg = log_in("meg")
    ann = hire(meg, "ann")
    _ = upload(meg, [house("a", 0, 0, 90)])
    job = meg.get("/jobs").text_at("jobs.0.id")
    expect take_back(meg, job).text_at("error") == "not_claimed"
    _ = claim_job(ann, job)
    expect take_back(meg, job).status() == 204
    expect finish(ann, job, ["a"]).status() == 404
    expect listed_jobs(meg, "only=open") == ["a"]
  })
}

test "a rejection takes back the credit, and the building is redone under a new report"
    with scenarios {
  with_server(() => {
    Crew { meg, ann, bob, .. } = set_up_terrace(["a", "b", "c"])
    expect reported(meg) == "a b c" and reported(meg, "status=pending") == "a b c"
    (a, b) = (report_of(meg, "a"), report_of(meg, "b"))
    wait(1m)
    expect accept(meg, [a, a]).body == `{"reports":1,"credit":20}`
    expect reject(meg, [b]).body == `{"reports":1,"credit":30}`
    expect totals(ann) == [60, 20, 2, 1]
    expect meg.get("/buildings/a").text_at("finished.status") == "accepted"

    expect listed_jobs(meg) == ["b+d"] and listed_jobs(meg, "only=open") == ["b+d"]
    job = meg.get("/jobs/{job_of(meg, "b")}")
    expect job.int_at("credit") == 80 and job.int_at("square.size") == 1_024
    expect not meg.get("/buildings/b").contains("finished")

    city = meg.get("/coverage")
    expect city.json_at("open") == `{"buildings":2,"credit":80}`
    for place in ["", "districts.0."] {
      expect city.json_at("{place}total") == `{"buildings":4,"credit":140}`
      expect city.json_at("{place}finished") == `{"buildings":2,"credit":60}`
      expect city.json_at("{place}accepted") == `{"buildings":1,"credit":20}`
    }

    expect finish(bob, claim_next(bob), ["b"]).int_at("earned") == 30
    (redone, history) = (report_of(meg, "b"), meg.get("/reports?building=b"))
    expect listed_reports(meg, "building=b").map(it => it.id) == [b, redone]
    expect history.text_at("reports.0.status") == "rejected"
    expect history.text_at("reports.0.reason") == "Roof is missing"
    expect history.text_at("reports.0.decided_at").starts_with("2027-03-01T09:01:")
    expect history.text_at("reports.1.status") == "pending"
    expect listed_reports(ann, "building=b").map(it => it.id) == [b]
    expect ann.get("/reports?contractor={id_of(bob)}").status() == 403
    expect accept(ann, [redone]).status() == 403 and accept(bob, [redone]).status() == 403

    expect_conflict(accept(meg, [b]), "already_decided", 0)
    expect accept(meg, [redone]).status() == 200
    expect_conflict(reject(meg, [redone]), "already_decided", 0)
    expect ["pending", "accepted", "rejected"].map(it => reported(meg, "status={it}"))
      == ["c", "a b", "b"]

    earlier = meg.get("/reports")
    power_loss()
    start([])
    expect earlier.int_at("reports.size") == 4 and meg.get("/reports").body == earlier.body
  })
}

test "a review that's refused decides nothing" with scenarios {
  with_server(() => {
    Crew { meg, ann, .. } = set_up_terrace(["a", "b"])
    (a, b, jobs_before) = (report_of(meg, "a"), report_of(meg, "b"), meg.get("/jobs"))
    expect accept(meg, [a]).status() == 200
    expect_conflict(reject(meg, [b, a]), "already_decided", 1)
    expect_conflict(reject(meg, [b, "nothing", a]), "no_such_report", 1)
    expect_conflict(accept(meg, [b, b, a, "nothing"]), "already_decided", 2)
    for id in ["", "x".repeat(60_000)] { expect_conflict(accept(meg, [id]), "no_such_report", 0) }

    reasons: List<Text?> = [none, "", "x".repeat(501)]
    for reason in reasons {
      reply = review(meg, [b], "reject", reason)
      expect reply.status() == 400 and reply.text_at("field") == "reason"
    }

    expect review(meg, [b], "accept", "").status() == 400
    expect review(meg, [b], "maybe", "Roof is missing").status() == 400
    for size in [0, 1_001] { expect reject(meg, List.filled(size, b)).status() == 400 }

    expect reported(meg, "status=pending") == "b" and totals(ann) == [50, 20, 2, 0]
    expect meg.get("/jobs").body == jobs_before.body
  })
}

test "a review may have 1,000 ids, and a reason of 500 characters" with scenarios {
  with_server(() => {
    Crew { meg, .. } = set_up_terrace(["a"])
    (ids, reason) = (List.filled(1_000, report_of(meg, "a")), "🏠".repeat(500))
    expect review(meg, ids, each("accept", "reject"), reason).body == `{"reports":1,"credit":20}`
    expect meg.get("/reports").text_at("reports.0.reason") == reason
  })
}

test "a rejected building joins the claimed job beside it, and brings its open neighbors"
    with scenarios {
  with_server(() => {
    Crew { meg, ann, job, .. } = set_up_parted_terrace()
    offered = job_of(meg, "c")
    expect reject(meg, [report_of(meg, "b")]).status() == 200

    grown = meg.get("/jobs/{job}")
    expect grown.json_at("square") == `{"x":0,"y":0,"size":16}`
    expect grown.text_at("holder") == id_of(ann) and contents(meg, job) == "a+b+c"
    expect grown.int_at("credit") == 90 and grown.int_at("block_count") == 1
    expect totals(ann) == [0, 0, 0, 1]
    expect meg.get("/jobs/{offered}").status() == 404
    expect listed_jobs(meg, "only=open") == ["d"]
  })
}

test "a rejection can't join two claimed jobs, until one is taken back" with scenarios {
  with_server(() => {
    Crew { meg, ann, bob, job } = set_up_parted_terrace()
    other = claim_job([bob, ann][each(0, 1)], job_of(meg, "c")).text_at("id")
    (b, earlier) = (report_of(meg, "b"), jobs_and_credit(meg))
    expect_conflict(reject(meg, [b]), "joins_claimed_jobs", 0)
    expect reported(meg, "status=pending") == "b" and totals(ann) == [30, 0, 1, 0]
    expect jobs_and_credit(meg) == earlier

    _ = finish(bob, claim_next(bob), ["d"])
    d = report_of(meg, "d")
    expect_conflict(reject(meg, [d, d, b, b]), "joins_claimed_jobs", 2)
    expect_conflict(reject(meg, [b, "nothing"]), "no_such_report", 1)

    expect take_back(meg, job).status() == 204
    expect reject(meg, [b]).status() == 200
    expect meg.get("/jobs/{other}").json_at("square") == `{"x":16,"y":0,"size":16}`
    expect contents(meg, other) == "a+b+c"
  })
}

test "accepting changes no job, even between two claimed ones" with scenarios {
  with_server(() => {
    Crew { meg, bob, .. } = set_up_parted_terrace()
    _ = claim_job(bob, job_of(meg, "c"))
    earlier = meg.get("/jobs")
    expect accept(meg, [report_of(meg, "b")]).status() == 200
    expect meg.get("/jobs").body == earlier.body
  })
}

test "a rejected building joins the open jobs on either side, even past a day" with scenarios {
  with_day(50, () => {
    Crew { meg, ann, job, .. } = set_up_terrace(["b"])
    _ = hand_back(ann, job)
    expect listed_jobs(meg, "only=open") == ["a", "c", "d"]
    expect reject(meg, [report_of(meg, "b")]).status() == 200
    expect listed_jobs(meg, "only=open") == ["a+b+c", "d"]
    expect ["b", "d"].map(id => meg.get("/jobs/{job_of(meg, id)}").int_at("credit")) == [90, 50]
  })
}

test "a finished building keeps a rejected one from a claimed job, until it's rejected too"
    with scenarios {
  with_server(() => {
    Crew { meg, job, .. } = set_up_terrace(["a", "b"])
    (a, b, earlier) = (report_of(meg, "a"), report_of(meg, "b"), meg.get("/jobs/{job}"))
    last_call = each<List<Text>>([b], [a, b], [b, a])
    if last_call.size == 1 {
      expect reject(meg, [a]).status() == 200
      expect meg.get("/jobs/{job}").body == earlier.body
      expect listed_jobs(meg, "only=open") == ["a", "d"]
      expect meg.get("/jobs/{job_of(meg, "a")}").int_at("credit") == 20
    }

    expect reject(meg, last_call).status() == 200
    expect contents(meg, job) == "a+b+c" and listed_jobs(meg, "only=open") == ["d"]
  })
}

test "a rejection doesn't move a contractor's place of earlier work" with scenarios {
  with_server(() => {
    meg = log_in("meg")
    ann = hire(meg, "ann")
    _ = upload(meg, [house("a", 0, 0, 60), house("b", 2_000, 0, 60)])
    for id in ["a", "b"] { _ = finish(ann, claim_next(ann), [id]) }
    expect reject(meg, [report_of(meg, "b"), report_of(meg, "a")]).status() == 200
    expect contents(ann, claim_next(ann)) == "b"
  })
}

test "when reviews of the same reports race, just one decides them" with scenarios {
  with_server(() => {
    Crew { meg, ann, .. } = set_up_terrace(["a", "b"])
    (a, b) = (report_of(meg, "a"), report_of(meg, "b"))
    replies = simulate(only: [], () => tasks.map_index(3, i => {
      if i == 0 { accept(meg, [a, b]) } else { reject(meg, [b, a]) }
    }))

    expect replies.map(reply => reply.status()).sorted() == [200, 409, 409]
    expect totals(ann) == if replies[0].status() == 200 { [50, 50, 2, 0] } else { [0, 0, 0, 2] }
  })
}

test "when a claim races a rejection, no wall ends up between contractors" with scenarios {
  with_server(() => {
    Crew { meg, bob, .. } = set_up_parted_terrace()
    (b, offered) = (report_of(meg, "b"), job_of(meg, "c"))
    replies = simulate(only: [], () => tasks.map_index(2, i => {
      if i == 0 { reject(meg, [b]) } else { claim_job(bob, offered) }
    }))

    claimed = listed_jobs(meg, "only=claimed")
    if replies[0].status() == 200 {
      expect replies[1].status() == 404 and claimed == ["a+b+c"]
    } else {
      expect_conflict(replies[0], "joins_claimed_jobs", 0)
      expect claimed == ["a", "c"]
    }
  })
}

test "whatever fails, a rejection is saved whole or not at all, and can be retried" with scenarios {
  set_time_limit(120s)
  with_server(() => {
    Crew { meg, ann, job, .. } = set_up_terrace(["a", "b"])
    ids: List<Text> = [report_of(meg, "a"), report_of(meg, "b")]
    retrying = meg.with_header("idempotency-key", "review")

    reply = simulate(() => reject(retrying, ids))
    is_saved = reported(meg, "status=rejected") != ""
    if reply.end is :status(200) { expect is_saved }
    expect totals(ann) == if is_saved { [0, 0, 0, 2] } else { [50, 0, 2, 0] }
    expect contents(meg, job) == if is_saved { "a+b+c" } else { "c" }

    expect reject(retrying, ids).body == `{"reports":2,"credit":50}`
    expect totals(ann) == [0, 0, 0, 2] and contents(meg, job) == "a+b+c"
  })
}

fn either_build() -> u8 {
  house_count = Env.get("OLD_BUILD_FINISHES")?.to_int() else return main()
  old_build.save_finished_city(house_count) catch e { panic("{e}") }
  0
}

// The scene has to start the server.
fn with_old_data(house_count: Size, scene: fn()) {
  scenarios.run(either_build, autostart: false, settings: manager_settings, () => {
    expect run_command("OLD_BUILD_FINISHES={house_count}").exit_code == 0
    scene()
  })
}

test "buildings that an earlier build saved as finished get one pending report each"
    with scenarios {
  with_old_data(3, () => {
    start([])
    (meg, ann) = (log_in("meg"), log_in("ann").get("/me"))
    expect ann.int_at("credit_earned") == 6
    buildings = List.filled_by(3, number => meg.get("/buildings/{number}"))
    for number, building in buildings {
      expect building.text_at("finished.contractor") == ann.text_at("id")
      expect building.text_at("finished.status") == "pending"
      expect building.json_at("finished.at") == json.encode(old_build.finished_at(number))
    }

    start([])
    expect meg.get("/buildings/0").body == buildings[0].body
    expect meg.get("/coverage").json_at("finished") == `{"buildings":3,"credit":6}`
  })
}

// Each house is there once, with its original time, from the oldest.
fn expect_old_reports(listed: [ListedReport], house_count: Size) {
  expect listed.map(report => (report.at, report.building))
    == List.filled_by(house_count, number => (old_build.finished_at(number), "{number}")).sorted()
}

// These are too many houses to convert in one change.
test "whatever fails during the first start on old data, each building gets one report"
    with scenarios {
  set_time_limit(5m)
  with_old_data(1_001, () => {
    simulate(() => start([]))
    power_loss()
    start([])
    expect_old_reports(listed_reports(log_in("meg"), limit: 200), 1_001)
  })
}

test "a dismissed contractor's 5,000 old reports are rejected, and the city is cut as it was"
    with scenarios {
  set_time_limit(120s)
  with_old_data(5_000, () => {
    start([])
    (meg, ann) = (log_in("meg"), id_of(log_in("ann")))
    expect dismiss(meg, ann).status() == 204
    listed = listed_reports(meg, "status=pending&contractor={ann}", 200)
    expect_old_reports(listed, 5_000)
    for batch in listed.chunks(1_000) {
      expect reject(meg, batch.map(report => report.id)).int_at("reports") == 1_000
    }

    expect meg.get("/contractors").int_at("contractors.0.credit_earned") == 0
    expect meg.get("/contractors").int_at("contractors.0.reports_rejected") == 5_000
    offered = open_jobs(meg)
    expect offered.size == 1_238 and offered.sum(job => job.credit) == 52_500

    start(["DATA=fresh"])
    _ = upload(
      log_in("meg"),
      List.filled_by(5_000, number => {
        (x, y, score) = old_build.lot(number)
        house("{number}", x, y, score)
      }),
    )

    expect open_jobs(log_in("meg")) == offered
  })
}

const first_district = Square { x: 0, y: 0, size: 1_024 }

test "a contractor hands back some buildings, and carries on with the rest" with scenarios {
  with_server(() => {
    Crew { meg, ann, bob, job } = set_up_houses()
    retrying = ann.with_header("idempotency-key", "scaffolding")
    reply = hand_back_some(retrying, job, ["b", "b"])
    expect reply.status() == 200
    expect reply.text_at("job.id") == job and reply.text_at("job.holder") == id_of(ann)
    expect reply.json_at("job.square") == `{"x":0,"y":0,"size":1024}`
    expect reply.int_at("job.credit") == 70 and reply.int_at("job.building_count") == 3
    expect open_jobs(meg) == [ListedJob { square: first_district, credit: 30, building_count: 1 }]
    expect job_of(meg, "b") == meg.get("/jobs?only=open").text_at("jobs.0.id")
    expect meg.get("/coverage").json_at("claimed") == `{"buildings":3,"credit":70}`
    expect meg.get("/coverage").json_at("open") == `{"buildings":1,"credit":30}`
    again = hand_back_some(retrying, job, ["b", "b"])
    expect again.status() == 200 and again.body == reply.body

    expect_conflict(finish(ann, job, ["b"]), "not_in_job", 0, "buildings")
    expect hand_back_some(ann, job, ["d"]).int_at("job.credit") == 30
    expect open_jobs(meg) == [ListedJob { square: first_district, credit: 70, building_count: 2 }]
    expect contents(bob, claim_next(bob)) == "b+d"

    kill()
    start([])
    expect listed_jobs(ann, "only=mine") == ["a+c"]
    expect listed_jobs(bob, "only=mine") == ["b+d"]
  })
}

test "a contractor may claim what they handed back" with scenarios {
  with_server(() => {
    Crew { ann, job, .. } = set_up_houses()
    _ = hand_back_some(ann, job, ["b"])
    _ = claim_next(ann)
    expect listed_jobs(ann, "only=mine") == ["a+c+d", "b"]
  })
}

test "naming every building hands back the whole job, and leaves its reports alone" with scenarios {
  with_server(() => {
    Crew { meg, ann, job, .. } = set_up_houses()
    _ = finish(ann, job, ["a"])
    reply = hand_back_some(ann, job, ["d", "b", "c"])
    expect reply.status() == 200 and reply.body == `{"job":null}`
    expect ann.get("/jobs/{job}").status() == 404 and listed_jobs(meg) == ["b+c+d"]
    expect open_jobs(meg) == [ListedJob { square: first_district, credit: 80, building_count: 3 }]
    expect totals(ann) == [20, 0, 1, 0] and reported(ann, "status=pending") == "a"
  })
}

test "a building that's handed back rejoins the others once its old job is finished"
    with scenarios {
  with_server(() => {
    Crew { meg, ann, job, .. } = set_up_houses()
    kept = ann.post("/jobs/{job}/split", `{"keep":"a"}`).text_at("id")
    expect hand_back_some(ann, kept, ["b"]).json_at("job.square") == `{"x":0,"y":0,"size":512}`
    expect open_jobs(meg) == [
      ListedJob { square: Square { x: 0, y: 0, size: 512 }, credit: 30, building_count: 1 },
      ListedJob { square: Square { x: 512, y: 0, size: 512 }, credit: 10, building_count: 1 },
      ListedJob { square: Square { x: 512, y: 512, size: 512 }, credit: 40, building_count: 1 },
    ]

    _ = finish(ann, kept, ["a"])
    expect open_jobs(meg) == [ListedJob { square: first_district, credit: 80, building_count: 3 }]
  })
}

test "a hand-back that's refused changes nothing" with scenarios {
  bad_bodies: List<Text> = [
    `{"buildings": []}`,
    `{"buildings": "b"}`,
    `{"buildings": ["b"`,
    `{"buildings": ["b", null]}`,
    `{"building": ["b"]}`,
  ]
  with_server(() => {
    Crew { meg, ann, bob, job } = set_up_houses()
    _ = finish(ann, job, ["a"])
    earlier = jobs_and_credit(meg)
    expect_conflict(hand_back_some(ann, job, ["b", "a"]), "not_in_job", 1, "buildings")
    expect_conflict(hand_back_some(ann, job, ["nothing", "b"]), "not_in_job", 0, "buildings")
    for body in bad_bodies {
      expect ann.post("/jobs/{job}/hand-back", body).status() == 400
    }

    expect ann.post("/jobs/{job}/hand-back", "buildings=b", :form).status() == 400

    from_bob = hand_back_some(bob, job, ["b"])
    expect from_bob.status() == 403 and from_bob.text_at("error") == "not_holder"
    expect hand_back_some(meg, job, ["b"]).status() == 403
    expect hand_back_some(ann, "nothing", ["b"]).status() == 404
    expect jobs_and_credit(meg) == earlier
    expect listed_jobs(ann, "only=mine") == ["b+c+d"] and open_jobs(meg) == []
  })
}

test "a hand-back with no list of buildings is of the whole job" with scenarios {
  with_server(() => {
    Crew { meg, ann, job, .. } = set_up_houses()
    (body, body_type) =
      (each(`{}`, `{"buildings": null}`, ""), each(scenarios.BodyType.json, :form))
    expect ann.post("/jobs/{job}/hand-back", body, body_type).status() == 204
    expect open_jobs(meg) == [ListedJob { square: first_district, credit: 100, building_count: 4 }]
  })
}

test "part of a terrace can't be handed back, until a finished building parts it from the rest"
    with scenarios {
  with_server(() => {
    Crew { meg, ann, job, .. } = set_up_terrace([])
    earlier = jobs_and_credit(meg)
    expect_conflict(hand_back_some(ann, job, ["c"]), "shares_wall", 0, "buildings")
    expect_conflict(hand_back_some(ann, job, ["a", "b", "b"]), "shares_wall", 0, "buildings")
    expect_conflict(hand_back_some(ann, job, ["c", "d"]), "not_in_job", 1, "buildings")
    expect jobs_and_credit(meg) == earlier

    _ = finish(ann, job, ["b"])
    expect hand_back_some(ann, job, ["c"]).status() == 200
    expect contents(meg, job) == "a" and listed_jobs(meg, "only=open") == ["c", "d"]

    // A rejection joins them again.
    expect reject(meg, [report_of(meg, "b")]).status() == 200
    expect contents(meg, job) == "a+b+c"
    expect hand_back_some(ann, job, ["c", "a", "b"]).body == `{"job":null}`
  })
}

test "a building that's handed back goes to the district that it's centered in" with scenarios {
  with_server(() => {
    meg = log_in("meg")
    ann = hire(meg, "ann")
    _ = upload(meg, [
      house("a", 1_000, 0, 1),
      house("b", 1_010, 0, 1),
      house("c", 1_020, 0, 1),
      house("d", 2_000, 0, 1),
    ])
    job = claim_next(ann)
    _ = finish(ann, job, ["b"])
    expect hand_back_some(ann, job, ["c"]).status() == 200
    expect contents(meg, job) == "a" and listed_jobs(meg, "only=open") == ["c+d"]
  })
}

test "when a hand-back races a report and a claim, the building goes to just one contractor"
    with scenarios {
  with_server(() => {
    Crew { meg, ann, bob, job } = set_up_houses()
    replies = simulate(only: [], () => tasks.map_index(3, i => match i {
      0 => hand_back_some(ann, job, ["b"])
      1 => finish(ann, job, ["b"])
      else => bob.post("/claims", `{}`)
    }))

    expect replies[..2].map(reply => reply.status()).sorted() == [200, 409]
    is_paid = replies[1].status() == 200
    expect ann.get("/me").int_at("credit_earned") == if is_paid { 30 } else { 0 }
    expect listed_jobs(meg).join(" ") == if is_paid { "a+c+d" } else { "a+c+d b" }
    expect listed_jobs(bob, "only=mine").has("b") == (replies[2].status() == 200)
  })
}

test "when a hand-back races a rejection that joins it to the rest, the terrace stays whole"
    with scenarios {
  with_server(() => {
    Crew { meg, ann, job, .. } = set_up_terrace(["b"])
    b = report_of(meg, "b")
    replies = simulate(only: [], () => tasks.map_index(2, i => {
      if i == 0 { reject(meg, [b]) } else { hand_back_some(ann, job, ["c"]) }
    }))

    expect replies[0].status() == 200 and contents(meg, job) == "a+b+c"
    if replies[1].status() != 200 { expect_conflict(replies[1], "shares_wall", 0, "buildings") }
  })
}

test "whatever fails, some buildings are handed back together or not at all, and a retry works"
    with scenarios {
  set_time_limit(120s)
  with_server(() => {
    Crew { meg, ann, job, .. } = set_up_houses()
    retrying = ann.with_header("idempotency-key", "scaffolding")

    reply = simulate(() => hand_back_some(retrying, job, ["b", "d"]))
    is_saved = job_of(meg, "b") != job
    if reply.end is :status(200) { expect is_saved }
    expect listed_jobs(meg).join(" ") == if is_saved { "a+c b+d" } else { "a+b+c+d" }

    expect hand_back_some(retrying, job, ["b", "d"]).int_at("job.credit") == 30
    expect listed_jobs(meg, "only=open") == ["b+d"]
  })
}

test "a take-back that names buildings is refused, after the role and before the job is looked up"
    with scenarios {
  with_server(() => {
    Crew { meg, ann, job, .. } = set_up_houses()
    naming_b = `{"buildings": ["b"]}`
    for body in [naming_b, `{"buildings": null}`, `{"buil`] {
      expect meg.post("/jobs/{job}/take-back", body).status() == 400
    }

    expect meg.post("/jobs/{job}/take-back?buildings=b", "").status() == 400
    expect meg.post("/jobs/nothing/take-back", naming_b).status() == 400
    expect ann.post("/jobs/{job}/take-back", naming_b).status() == 403
    expect contents(meg, job) == "a+b+c+d" and open_jobs(meg) == []

    expect meg.post("/jobs/{job}/take-back", `{}`).status() == 204
    expect listed_jobs(meg, "only=open") == ["a+b+c+d"]
    expect meg.call_with_bytes("POST", "/jobs/{claim_next(ann)}/take-back", []).status() == 204
    expect listed_jobs(meg, "only=open") == ["a+b+c+d"]
  })
}

test "a hand-back with a query is refused" with scenarios {
  with_server(() => {
    Crew { meg, ann, job, .. } = set_up_houses()
    for body in ["", `{}`, `{"buildings": ["b"]}`] {
      expect ann.post("/jobs/{job}/hand-back?buildings=b", body).status() == 400
    }

    expect ann.post("/jobs/{job}/hand-back?building=b", "").status() == 400
    expect contents(meg, job) == "a+b+c+d" and open_jobs(meg) == []
    expect hand_back_some(ann, job, ["b"]).int_at("job.credit") == 70
  })
}

// Bodies and queries that name the house b, and no other.
const bodies_naming_b: List<Text> = [
  `{"buildings": ["b"]}`,
  `{"buildings": "b"}`,
  `{"building": "b"}`,
  `{"Buildings": ["b"]}`,
  `{"job": {"buildings": ["b"]}}`,
  `{"buildings": ["b"], "buildings": null}`,
  `{} {"buildings": ["b"]}`,
  `["b"]`,
  `"b"`,
  "buildings=b",
]

const queries_naming_b: List<Text> = [
  "?buildings=b", "?buildings%5B%5D=b", "?id=b", "?b", "?=b", "?&buildings=b", "??b",
]

test "wherever a hand-back or take-back names a building, it gives up no other" with scenarios {
  with_server(() => {
    Crew { meg, ann, job, .. } = set_up_houses()
    (caller, action) = each((ann, "hand-back"), (meg, "take-back"))
    body_type = each(scenarios.BodyType.json, :form, :text)
    for query in queries_naming_b + [""] {
      others: List<Text> = if query.is_empty() { [] } else { ["", `{}`, `{"buildings": null}`] }
      for body in others + bodies_naming_b.reversed() {
        earlier = meg.get("/jobs").body
        status = caller.post("/jobs/{job}/{action}" + query, body, body_type).status()
        if status == 200 {
          expect contents(meg, job) == "a+c+d"
        } else {
          expect status == 400 and meg.get("/jobs").body == earlier
        }
      }
    }
  })
}

test "a stray query is refused after the caller's role is checked, and before the job is looked up"
    with scenarios {
  with_server(() => {
    Crew { meg, ann, job, .. } = set_up_houses()
    (caller, other, action) = each((ann, meg, "hand-back"), (meg, ann, "take-back"))
    expect other.post("/jobs/{job}/{action}?buildings=", "").status() == 403
    expect caller.post("/jobs/nothing/{action}?buildings=", "").status() == 400
    for body in ["null", "[]", " "] {
      expect caller.post("/jobs/{job}/{action}", body).status() == 400
    }

    // This has no parameter.
    expect caller.post("/jobs/{job}/{action}?", `{ }`).status() == 204
  })
}
