// Dismissing a contractor, which takes back all of their jobs.
import json
import tasks
import server/scenarios { TestClient, anonymous }
import /src/main { with_day, with_server }
import ./calls { claim_next, credentials, dismiss, finish, hire, house, log_in, take_back, upload }
import ./views { id_of, job_of, listed_jobs }

test "a dismissed contractor loses their jobs and their login, and keeps their credit"
    with scenarios {
  with_server(() => {
    meg = log_in("meg")
    ann = hire(meg, "ann")
    _ = upload(meg, [house("a", 0, 0, 5), house("b", 50, 0, 5), house("c", 2_000, 0, 5)])
    _ = finish(ann, claim_next(ann), ["a"])
    _ = claim_next(ann)

    expect dismiss(meg, id_of(ann)).status() == 204
    expect ann.get("/jobs").status() == 401
    expect anonymous().post("/login", credentials("ann")).status() == 403
    expect listed_jobs(meg, "only=open") == ["b", "c"]
    expect meg.get("/contractors").int_at("contractors.0.credit_earned") == 5
  })
}

test "a dismissal takes back every job, whatever its body and query name, and can be repeated"
    with scenarios {
  with_server(() => {
    meg = log_in("meg")
    ann = hire(meg, "ann")
    _ = upload(meg, [house("a", 0, 0, 60), house("b", 600, 0, 60)])
    (id, first, _) = (id_of(ann), claim_next(ann), claim_next(ann))

    body = json.object().put("job", first).finish()
    expect meg.post("/contractors/{id}/dismiss?job={first}", body).status() == 204
    expect listed_jobs(meg, "only=open") == ["a", "b"] and ann.get("/me").status() == 401
    expect dismiss(meg, id).status() == 204
  })
}

test "a dismissal that's refused takes nothing back" with scenarios {
  with_server(() => {
    meg = log_in("meg").with_header("idempotency-key", "used")
    ann = hire(log_in("meg"), "ann")
    _ = upload(meg, [house("a", 0, 0, 5)])
    _ = claim_next(ann)
    expect dismiss(meg, id_of(ann)).text_at("error") == "key_reused"
    expect listed_jobs(ann, "only=mine") == ["a"]
  })
}

test "when claims race a dismissal, the contractor is left with no job" with scenarios {
  with_server(() => {
    meg = log_in("meg")
    ann = hire(meg, "ann")
    id = id_of(ann)
    _ = upload(meg, [house("a", 0, 0, 60), house("b", 600, 0, 60)])
    replies = simulate(only: [], () => tasks.map_index(3, i => {
      if i == 0 { dismiss(meg, id) } else { ann.post("/claims", `{}`) }
    }))

    expect replies[0].status() == 204 and replies[1..].all(reply => reply.status() is 200 | 401)
    expect listed_jobs(meg, "only=open") == ["a", "b"]
  })
}

// Ann claims three districts. Any two are too many buildings to take back in one change. Returns
// the path that dismisses her.
fn set_up_hoarder(manager: TestClient, ann: TestClient) -> Text {
  for district in 0..3 {
    _ = upload(manager, List.filled_by(501, i => {
      house("{district}-{i}", 1_024 * district + 30 * (i / 32), 30 * (i % 32), 1)
    }))

    _ = claim_next(ann)
  }

  "/contractors/{id_of(ann)}/dismiss"
}

test "whatever fails, a long dismissal shuts them out first, and a retry finishes it"
    with scenarios {
  set_time_limit(5m)
  with_day(1_000, () => {
    meg = log_in("meg")
    ann = hire(meg, "ann")
    (path, retrying) = (set_up_hoarder(meg, ann), meg.with_header("idempotency-key", "dismissal"))

    reply = simulate(() => retrying.post(path, ""))
    held = meg.get("/jobs?only=claimed").int_at("jobs.size")
    if reply.end is :status(204) { expect held == 0 }
    expect ann.get("/me").status() == if held == 3 { 200 } else { 401 }

    expect retrying.post(path, "").status() == 204
    expect meg.get("/coverage").json_at("open") == `{"buildings":1503,"credit":1503}`
  })
}

test "a long dismissal spares a job that someone else gets in the meantime" with scenarios {
  set_time_limit(5m)
  with_day(1_000, () => {
    meg = log_in("meg")
    (ann, bob) = (hire(meg, "ann"), hire(meg, "bob"))
    path = set_up_hoarder(meg, ann)
    last = job_of(meg, "2-0")
    replies = simulate(only: [], () => tasks.map_index(2, i => {
      if i == 0 { return meg.post(path, "") }
      _ = take_back(meg, last)
      bob.post("/claims", `{}`)
    }))

    expect replies[0].status() == 204 and replies[1].status() == 200
    expect bob.get("/me").int_at("jobs_held") == 1
    expect meg.get("/jobs?only=open").int_at("jobs.size") == 2
  })
}
