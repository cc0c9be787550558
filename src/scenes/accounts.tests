// Adding contractors, changing passwords, and shutting out a former manager.
import json
import tasks
import server/scenarios {
  Reply, TestClient, anonymous, as_user, kill, power_loss, run_command, served_routes, start,
}
import /src/main { manager_settings, with_server }
import ./calls { claim_next, credentials, dismiss, finish, hire, house, log_in, upload }
import ./views { id_of, jobs_and_credit }

// Tries every route that needs signing in, including any that's added later.
fn expect_no_route_admits(client: TestClient) {
  routes = served_routes().filter(((_, path)) => path is not "/login" | "/healthz")
  expect routes.has(("POST", "/password"))
  for (method, path) in routes {
    body = if method == "GET" { "" } else { `{}` }
    expect client.call(method, path.replace(":id", "a"), body).status() == 401
  }
}

fn expect_shut_out(client: TestClient, login: Str) {
  expect_no_route_admits(client)
  refusal = anonymous().post("/login", login)
  expect refusal.status() == 403 and refusal.text_at("error") == "shut_out"
}

test "only a manager adds contractors, and each has their own name" with scenarios {
  with_server(() => {
    meg = log_in("meg")
    ann = hire(meg, "ann")
    expect meg.post("/contractors", credentials("ann")).status() == 409
    expect ann.post("/contractors", credentials("bob")).status() == 403
    expect anonymous().post("/contractors", credentials("bob")).status() == 401
  })
}

test "a contractor replaces the password that the manager chose" with scenarios {
  with_server(() => {
    ann = hire(log_in("meg"), "ann")
    change = `{"password":"ann password","new_password":"only mine now"}`
    expect ann.post("/password", change).status() == 200
    expect anonymous().post("/login", credentials("ann")).status() == 401
    expect anonymous().post("/login", `{"name":"ann","password":"only mine now"}`).status() == 200
  })
}

test "logging out ends just that session" with scenarios {
  with_server(() => {
    meg = log_in("meg")
    (first, second) = (hire(meg, "ann"), log_in("ann"))
    _ = upload(meg, [house("a", 0, 0, 20)])
    _ = claim_next(first)

    expect first.post("/logout", "").status() == 204
    expect first.get("/me").status() == 401 and first.post("/logout", "").status() == 401
    me = second.get("/me")
    expect me.status() == 200 and me.int_at("jobs_held") == 1
  })
}

// ## Resetting a password

// Ann holds a job of two houses, and has finished one. Returns her and the job's id.
fn set_up_half_done_job(manager: TestClient) -> (TestClient, Text) {
  ann = hire(manager, "ann")
  _ = upload(manager, [house("a", 0, 0, 10), house("b", 30, 0, 10), house("open", 2_000, 0, 10)])
  job = claim_next(ann)
  expect finish(ann, job, ["a"]).status() == 200
  (ann, job)
}

fn set_password(client: TestClient, id: Str, password: Str = "a fresh password") -> Reply {
  client.post("/contractors/{id}/password", json.object().put("password", password).finish())
}

const fresh_login = `{"name":"ann","password":"a fresh password"}`

test "a contractor whose password is reset keeps their id, jobs and credit" with scenarios {
  with_server(() => {
    meg = log_in("meg")
    (ann, job) = set_up_half_done_job(meg)
    (herself, earlier, other_session) = (ann.get("/me"), jobs_and_credit(meg), log_in("ann"))

    expect set_password(meg, herself.text_at("id")).status() == 204
    for session in [ann, other_session] { expect_no_route_admits(session) }
    expect anonymous().post("/login", credentials("ann")).status() == 401
    expect jobs_and_credit(meg) == earlier

    back = as_user("ann").with_login(anonymous().post("/login", fresh_login))
    expect back.get("/me").body == herself.body
    expect finish(back, job, ["b"]).status() == 200
    expect back.get("/me").int_at("credit_earned") == 20
  })
}

test "a reset that's refused changes nothing" with scenarios {
  with_server(() => {
    login = anonymous().post("/login", credentials("meg"))
    meg = as_user("meg").with_login(login)
    (ann, bob) = (hire(meg, "ann"), hire(meg, "bob"))
    id = id_of(ann)

    short = set_password(meg, id, "short")
    expect short.status() == 400 and short.text_at("error") == "bad_password"
    expect set_password(bob, id).status() == 403 and set_password(ann, id).status() == 403
    expect set_password(meg, login.text_at("id")).status() == 404
    expect set_password(meg, "nobody").status() == 404
    for client in [ann, log_in("ann"), meg, log_in("meg")] {
      expect client.get("/jobs").status() == 200
    }
  })
}

test "a reset doesn't let a dismissed contractor back in" with scenarios {
  with_server(() => {
    meg = log_in("meg")
    ann = hire(meg, "ann")
    id = id_of(ann)
    expect dismiss(meg, id).status() == 204
    expect set_password(meg, id).status() == 204
    expect_shut_out(ann, fresh_login)

    // Nor does naming her as a manager.
    start(["MANAGER_NAME=ann", "MANAGER_PASSWORD=a fresh password"])
    expect_shut_out(ann, fresh_login)
  })
}

test "when a reset races uses of the old password, only the new one works afterward"
    with scenarios {
  with_server(() => {
    meg = log_in("meg")
    ann = hire(meg, "ann")
    id = id_of(ann)
    replies = simulate(only: [], () => tasks.map_index(3, i => match i {
      0 => anonymous().post("/login", credentials("ann"))
      1 => ann.post("/password", `{"password":"ann password","new_password":"only mine now"}`)
      else => set_password(meg, id)
    }))

    expect replies[2].status() == 204
    for reply in replies.filter(it => it.status() == 200) {
      expect as_user("ann").with_login(reply).get("/me").status() == 401
    }

    expect anonymous().post("/login", fresh_login).status() == 200
  })
}

test "when a reset and a login race a dismissal, the contractor ends up shut out" with scenarios {
  with_server(() => {
    meg = log_in("meg")
    ann = hire(meg, "ann")
    id = id_of(ann)
    replies = simulate(only: [], () => tasks.map_index(2, i => {
      if i == 0 { return dismiss(meg, id) }
      expect set_password(meg, id).status() == 204
      anonymous().post("/login", fresh_login)
    }))

    expect replies[0].status() == 204
    latest = if replies[1].status() == 200 { as_user("ann").with_login(replies[1]) } else { ann }
    expect_shut_out(latest, fresh_login)
  })
}

// ## Changing managers

const max_replaces_meg: List<Text> = [
  "MANAGER_NAME=max",
  "MANAGER_PASSWORD=max password",
  "FORMER_MANAGER=meg",
]

test "a former manager is shut out for good, and their work and contractors stay" with scenarios {
  with_server(() => {
    meg = log_in("meg")
    (ann, job) = set_up_half_done_job(meg)
    earlier = jobs_and_credit(meg)

    for settings in [max_replaces_meg, max_replaces_meg, manager_settings + ["FORMER_MANAGER="]] {
      start(settings)
      expect_shut_out(meg, credentials("meg"))
      expect jobs_and_credit(log_in("max")) == earlier
      expect ann.get("/me").int_at("credit_earned") == 10
      expect ann.get("/jobs?only=mine").text_at("jobs.0.id") == job
    }
  })
}

test "a start fails if the former manager isn't one, or is the current one" with scenarios {
  with_server(() => {
    meg = log_in("meg")
    ann = hire(meg, "ann")
    kill()
    for (current, former) in [
      ("meg", "nobody"),
      ("meg", "ann"),
      ("meg", "meg"),
      ("meg", "MEG"),
      ("MEG", "meg"),
      ("max", "max"),
    ] {
      outcome = run_command("MANAGER_NAME={current} FORMER_MANAGER={former}")
      expect outcome.exit_code == 2 and outcome.stderr.contains("FORMER_MANAGER")
    }

    start([])
    expect meg.get("/coverage").status() == 200 and ann.get("/me").status() == 200
    expect anonymous().post("/login", `{"name":"max","password":"meg password"}`).status() == 401
  })
}

test "a new MANAGER_PASSWORD is ignored for a manager who exists" with scenarios {
  with_server(() => {
    start(["MANAGER_PASSWORD=another password"])
    expect anonymous().post("/login", credentials("meg")).status() == 200
    expect anonymous().post("/login", `{"name":"meg","password":"another password"}`).status()
      == 401
  })
}

test "a successor with a bad password or a contractor's name isn't added, until another start"
    with scenarios {
  with_server(() => {
    meg = log_in("meg")
    ann = hire(meg, "ann")
    (name, password) = each(("max", "short"), ("ann", "a new password"))
    start(["FORMER_MANAGER=meg", "MANAGER_NAME={name}", "MANAGER_PASSWORD={password}"])
    expect_shut_out(meg, credentials("meg"))
    login = json.object().put("name", name).put("password", password).finish()
    expect anonymous().post("/login", login).status() == 401
    expect ann.get("/coverage").status() == 403

    start(["FORMER_MANAGER=", "MANAGER_NAME=max", "MANAGER_PASSWORD=max password"])
    expect log_in("max").get("/coverage").status() == 200
    expect_shut_out(meg, credentials("meg"))
  })
}

test "a manager can't dismiss another" with scenarios {
  with_server(() => {
    id = anonymous().post("/login", credentials("meg")).text_at("id")
    start(max_replaces_meg[..2])
    expect dismiss(log_in("max"), id).status() == 404
    expect log_in("meg").get("/coverage").status() == 200
  })
}

test "whatever fails during a start, a former manager is never served" with scenarios {
  set_time_limit(120s)
  with_server(() => {
    meg = log_in("meg")
    reply = simulate(() => {
      start(max_replaces_meg)
      meg.get("/coverage")
    })

    expect reply.end is not :status(200)
    power_loss()
    start(["FORMER_MANAGER="])
    expect_shut_out(meg, credentials("meg"))
    expect log_in("max").get("/coverage").status() == 200
  })
}
