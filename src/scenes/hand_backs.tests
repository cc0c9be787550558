// Giving up a job, or some of its buildings.
import tasks
import server/scenarios { kill, start }
import /src/main { with_server }
import /src/squares { Square }
import ./calls {
  claim_job, claim_next, expect_conflict, finish, hand_back_some, hire, house, log_in, reject,
  take_back, upload,
}
import ./cities { Crew, set_up_houses, set_up_terrace }
import ./views {
  ListedJob, contents, id_of, job_of, jobs_and_credit, listed_jobs, open_jobs, report_of, reported,
  totals,
}

const first_district = Square { x: 0, y: 0, size: 1_024 }

// ## The whole job

test "a hand-back with no list of buildings is of the whole job" with scenarios {
  with_server(() => {
    Crew { meg, ann, job, .. } = set_up_houses()
    (body, body_type) =
      (each(`{}`, `{"buildings": null}`, ""), each(scenarios.BodyType.json, :form))
    expect ann.post("/jobs/{job}/hand-back", body, body_type).status() == 204
    expect open_jobs(meg) == [ListedJob { square: first_district, credit: 100, building_count: 4 }]
  })
}

test "a take-back may have no body, or an empty object" with scenarios {
  with_server(() => {
    Crew { meg, ann, job, .. } = set_up_houses()
    expect meg.post("/jobs/{job}/take-back", `{}`).status() == 204
    expect listed_jobs(meg, "only=open") == ["a+b+c+d"]
    expect meg.call_with_bytes("POST", "/jobs/{claim_next(ann)}/take-back", []).status() == 204
    expect listed_jobs(meg, "only=open") == ["a+b+c+d"]
  })
}

test "a manager takes back a job, and its holder can't be paid for it afterward" with scenarios {
  with_server(() => {
    meg = log_in("meg")
    ann = hire(meg, "ann")
    _ = upload(meg, [house("a", 0, 0, 90)])
    job = meg.get("/jobs").text_at("jobs.0.id")
    expect take_back(meg, job).text_at("error") == "not_claimed"
    _ = claim_job(ann, job)
    expect take_back(meg, job).status() == 204
    expect finish(ann, job, ["a"]).status() == 404
    expect listed_jobs(meg, "only=open") == ["a"]
  })
}

// ## Some of its buildings

test "a contractor hands back some buildings, and carries on with the rest" with scenarios {
  with_server(() => {
    Crew { meg, ann, bob, job } = set_up_houses()
    retrying = ann.with_header("idempotency-key", "scaffolding")
    reply = hand_back_some(retrying, job, ["b", "b"])
    expect reply.status() == 200
    expect reply.text_at("job.id") == job and reply.text_at("job.holder") == id_of(ann)
    expect reply.json_at("job.square") == `{"x":0,"y":0,"size":1024}`
    expect reply.int_at("job.credit") == 70 and reply.int_at("job.building_count") == 3
    expect open_jobs(meg) == [ListedJob { square: first_district, credit: 30, building_count: 1 }]
    expect job_of(meg, "b") == meg.get("/jobs?only=open").text_at("jobs.0.id")
    expect meg.get("/coverage").json_at("claimed") == `{"buildings":3,"credit":70}`
    expect meg.get("/coverage").json_at("open") == `{"buildings":1,"credit":30}`
    again = hand_back_some(retrying, job, ["b", "b"])
    expect again.status() == 200 and again.body == reply.body

    expect_conflict(finish(ann, job, ["b"]), "not_in_job", 0, "buildings")
    expect hand_back_some(ann, job, ["d"]).int_at("job.credit") == 30
    expect open_jobs(meg) == [ListedJob { square: first_district, credit: 70, building_count: 2 }]
    expect contents(bob, claim_next(bob)) == "b+d"

    kill()
    start([])
    expect listed_jobs(ann, "only=mine") == ["a+c"]
    expect listed_jobs(bob, "only=mine") == ["b+d"]
  })
}

test "a contractor may claim what they handed back" with scenarios {
  with_server(() => {
    Crew { ann, job, .. } = set_up_houses()
    _ = hand_back_some(ann, job, ["b"])
    _ = claim_next(ann)
    expect listed_jobs(ann, "only=mine") == ["a+c+d", "b"]
  })
}

test "naming every building hands back the whole job, and leaves its reports alone" with scenarios {
  with_server(() => {
    Crew { meg, ann, job, .. } = set_up_houses()
    _ = finish(ann, job, ["a"])
    reply = hand_back_some(ann, job, ["d", "b", "c"])
    expect reply.status() == 200 and reply.body == `{"job":null}`
    expect ann.get("/jobs/{job}").status() == 404 and listed_jobs(meg) == ["b+c+d"]
    expect open_jobs(meg) == [ListedJob { square: first_district, credit: 80, building_count: 3 }]
    expect totals(ann) == [20, 0, 1, 0] and reported(ann, "status=pending") == "a"
  })
}

test "a building that's handed back rejoins the others once its old job is finished"
    with scenarios {
  with_server(() => {
    Crew { meg, ann, job, .. } = set_up_houses()
    kept = ann.post("/jobs/{job}/split", `{"keep":"a"}`).text_at("id")
    expect hand_back_some(ann, kept, ["b"]).json_at("job.square") == `{"x":0,"y":0,"size":512}`
    expect open_jobs(meg) == [
      ListedJob { square: Square { x: 0, y: 0, size: 512 }, credit: 30, building_count: 1 },
      ListedJob { square: Square { x: 512, y: 0, size: 512 }, credit: 10, building_count: 1 },
      ListedJob { square: Square { x: 512, y: 512, size: 512 }, credit: 40, building_count: 1 },
    ]

    _ = finish(ann, kept, ["a"])
    expect open_jobs(meg) == [ListedJob { square: first_district, credit: 80, building_count: 3 }]
  })
}

test "a building that's handed back goes to the district that it's centered in" with scenarios {
  with_server(() => {
    meg = log_in("meg")
    ann = hire(meg, "ann")
    _ = upload(meg, [
      house("a", 1_000, 0, 1),
      house("b", 1_010, 0, 1),
      house("c", 1_020, 0, 1),
      house("d", 2_000, 0, 1),
    ])
    job = claim_next(ann)
    _ = finish(ann, job, ["b"])
    expect hand_back_some(ann, job, ["c"]).status() == 200
    expect contents(meg, job) == "a" and listed_jobs(meg, "only=open") == ["c+d"]
  })
}

test "part of a terrace can't be handed back, until a finished building parts it from the rest"
    with scenarios {
  with_server(() => {
    Crew { meg, ann, job, .. } = set_up_terrace([])
    earlier = jobs_and_credit(meg)
    expect_conflict(hand_back_some(ann, job, ["c"]), "shares_wall", 0, "buildings")
    expect_conflict(hand_back_some(ann, job, ["a", "b", "b"]), "shares_wall", 0, "buildings")
    expect_conflict(hand_back_some(ann, job, ["c", "d"]), "not_in_job", 1, "buildings")
    expect jobs_and_credit(meg) == earlier

    _ = finish(ann, job, ["b"])
    expect hand_back_some(ann, job, ["c"]).status() == 200
    expect contents(meg, job) == "a" and listed_jobs(meg, "only=open") == ["c", "d"]

    // A rejection joins them again.
    expect reject(meg, [report_of(meg, "b")]).status() == 200
    expect contents(meg, job) == "a+b+c"
    expect hand_back_some(ann, job, ["c", "a", "b"]).body == `{"job":null}`
  })
}

test "a block whose ids don't fit in one body can only be handed back with the whole job"
    with scenarios {
  with_server(() => {
    meg = log_in("meg")
    ann = hire(meg, "ann")
    ids = List.filled_by(2_000, i => i.zero_pad(36))
    _ = upload(meg, List.filled_by(ids.size, i => house(ids[i], 10 * (i % 50), 10 * (i / 50), 1)))
    job = claim_next(ann)

    all = hand_back_some(ann, job, ids)
    expect all.status() == 413 and all.text_at("error") == "too_large"
    expect_conflict(hand_back_some(ann, job, ids[..1_000]), "shares_wall", 0, "buildings")
    expect ann.post("/jobs/{job}/hand-back", `{}`).status() == 204
    expect open_jobs(meg).map(it => it.credit) == [2_000]
  })
}

// ## Races and faults

test "when a hand-back races a report and a claim, the building goes to just one contractor"
    with scenarios {
  with_server(() => {
    Crew { meg, ann, bob, job } = set_up_houses()
    replies = simulate(only: [], () => tasks.map_index(3, i => match i {
      0 => hand_back_some(ann, job, ["b"])
      1 => finish(ann, job, ["b"])
      else => bob.post("/claims", `{}`)
    }))

    expect replies[..2].map(reply => reply.status()).sorted() == [200, 409]
    is_paid = replies[1].status() == 200
    expect ann.get("/me").int_at("credit_earned") == if is_paid { 30 } else { 0 }
    expect listed_jobs(meg).join(" ") == if is_paid { "a+c+d" } else { "a+c+d b" }
    expect listed_jobs(bob, "only=mine").has("b") == (replies[2].status() == 200)
  })
}

test "when a hand-back races a rejection that joins it to the rest, the terrace stays whole"
    with scenarios {
  with_server(() => {
    Crew { meg, ann, job, .. } = set_up_terrace(["b"])
    b = report_of(meg, "b")
    replies = simulate(only: [], () => tasks.map_index(2, i => {
      if i == 0 { reject(meg, [b]) } else { hand_back_some(ann, job, ["c"]) }
    }))

    expect replies[0].status() == 200 and contents(meg, job) == "a+b+c"
    if replies[1].status() != 200 { expect_conflict(replies[1], "shares_wall", 0, "buildings") }
  })
}

test "whatever fails, some buildings are handed back together or not at all, and a retry works"
    with scenarios {
  set_time_limit(120s)
  with_server(() => {
    Crew { meg, ann, job, .. } = set_up_houses()
    retrying = ann.with_header("idempotency-key", "scaffolding")

    reply = simulate(() => hand_back_some(retrying, job, ["b", "d"]))
    is_saved = job_of(meg, "b") != job
    if reply.end is :status(200) { expect is_saved }
    expect listed_jobs(meg).join(" ") == if is_saved { "a+c b+d" } else { "a+b+c+d" }

    expect hand_back_some(retrying, job, ["b", "d"]).int_at("job.credit") == 30
    expect listed_jobs(meg, "only=open") == ["b+d"]
  })
}

// ## Refusals

test "a hand-back that's refused changes nothing" with scenarios {
  bad_bodies: List<Text> = [
    `{"buildings": []}`,
    `{"buildings": "b"}`,
    `{"buildings": ["b"`,
    `{"buildings": ["b", null]}`,
    `{"building": ["b"]}`,
  ]
  with_server(() => {
    Crew { meg, ann, bob, job } = set_up_houses()
    _ = finish(ann, job, ["a"])
    earlier = jobs_and_credit(meg)
    expect_conflict(hand_back_some(ann, job, ["b", "a"]), "not_in_job", 1, "buildings")
    expect_conflict(hand_back_some(ann, job, ["nothing", "b"]), "not_in_job", 0, "buildings")
    for body in bad_bodies {
      expect ann.post("/jobs/{job}/hand-back", body).status() == 400
    }

    expect ann.post("/jobs/{job}/hand-back", "buildings=b", :form).status() == 400

    from_bob = hand_back_some(bob, job, ["b"])
    expect from_bob.status() == 403 and from_bob.text_at("error") == "not_holder"
    expect hand_back_some(meg, job, ["b"]).status() == 403
    expect hand_back_some(ann, "nothing", ["b"]).status() == 404
    expect jobs_and_credit(meg) == earlier
    expect listed_jobs(ann, "only=mine") == ["b+c+d"] and open_jobs(meg) == []
  })
}

// This is the one right way to name the house b, and only a hand-back takes it.
const naming_b = `{"buildings": ["b"]}`

const wrong_bodies: List<Text> = [
  `{"buildings": "b"}`,
  `{"building": "b"}`,
  `{"Buildings": ["b"]}`,
  `{"job": {"buildings": ["b"]}}`,
  `{"buildings": ["b"], "buildings": null}`,
  `{} {"buildings": ["b"]}`,
  `["b"]`,
  `"b"`,
  "buildings=b",
  `{"buil`,
  "null",
  "[]",
  " ",
]

const wrong_queries: List<Text> = [
  "?buildings=b", "?building=b", "?buildings%5B%5D=b", "?id=b", "?b", "?=b", "?&buildings=b", "??b",
]

test "wherever a hand-back or take-back names a building, it gives up no other" with scenarios {
  with_server(() => {
    Crew { meg, ann, job, .. } = set_up_houses()
    (caller, action) = each((ann, "hand-back"), (meg, "take-back"))
    (path, earlier) = ("/jobs/{job}/{action}", meg.get("/jobs").body)
    body_type = each(scenarios.BodyType.json, :form, :text)
    hand_back_bodies: List<Text> = [naming_b, `{"buildings": null}`]
    for query in wrong_queries + [""] {
      var bodies = copy wrong_bodies
      if query != "" { bodies.extend(["", `{}`]) }
      if query != "" or action == "take-back" { bodies.extend(hand_back_bodies) }
      for body in bodies {
        expect caller.post(path + query, body, body_type).status() == 400
        expect meg.get("/jobs").body == earlier
      }
    }

    expect contents(meg, job) == "a+b+c+d" and open_jobs(meg) == []
    expect ann.post("/jobs/{job}/hand-back", naming_b, body_type).int_at("job.credit") == 70
    expect contents(meg, job) == "a+c+d"
  })
}

test "the query and the body are checked after the caller's role, and before the job is looked up"
    with scenarios {
  with_server(() => {
    Crew { meg, ann, job, .. } = set_up_houses()
    (caller, other, action, wrong_body) =
      each((ann, meg, "hand-back", wrong_bodies[0][..]), (meg, ann, "take-back", naming_b))
    for (query, body) in [("?buildings=", ""), ("", wrong_body)] {
      expect other.post("/jobs/{job}/{action}" + query, body).status() == 403
      expect caller.post("/jobs/nothing/{action}" + query, body).status() == 400
    }

    // A bare `?` isn't a query.
    expect caller.post("/jobs/{job}/{action}?", `{ }`).status() == 204
  })
}
