// Which uploads are accepted, and how they join the jobs that are already there.
import tasks
import server/scenarios { kill, start }
import /src/main { with_server }
import ./calls { claim_next, hire, house, log_in, upload }
import ./views { contents, listed_jobs, open_jobs }

test "uploaded buildings and their walls outlast a crash" with scenarios {
  with_server(() => {
    meg = log_in("meg")
    expect upload(meg, [house("a", 0, 0, 7), house("b", 50, 0, 8)]).body
      == `{"buildings":2,"credit":15}`
    annex = `{"id":"annex","outline":[[10.0004,1.5],[14.1236,2],[10,4],[10,1.5]],"complexity":2}`
    expect upload(meg, [annex]).status() == 201

    kill()
    start([])
    expect meg.get("/buildings/annex").json_at("outline") == "[[10,1.5],[14.124,2],[10,4]]"
    expect meg.get("/buildings/a").json_at("shares_wall_with") == `["annex"]`
    expect meg.get("/buildings/b").json_at("shares_wall_with") == "[]"
  })
}

test "an upload with one bad building names it, and saves nothing" with scenarios {
  with_server(() => {
    meg = log_in("meg")
    expect upload(meg, [house("old", 0, 0, 1)]).status() == 201
    cases: List<(Text, Int, Text)> = [
      (house("old", 50, 0, 1), 409, "id"),
      (house("new", 50, 0, 1), 409, "id"),
      (house("..", 50, 0, 1), 400, "id"),
      (house("free", 50, 0, 0), 400, "complexity"),
      (house("far", 100_000_001, 0, 1), 400, "outline[0][0]"),
      (`{"id":"flat","outline":[[0,0],[1,1],[2,2]],"complexity":1}`, 400, "outline"),
    ]
    for (bad, status, field) in cases {
      reply = upload(meg, [house("new", 10, 0, 1), bad])
      expect reply.status() == status and reply.text_at("field") == "buildings[1].{field}"
      expect meg.get("/buildings/new").status() == 404
    }
  })
}

test "an upload may have 0 to 5,000 buildings, with ids of 100 letters and scores of 1,000,000"
    with scenarios {
  with_server(() => {
    meg = log_in("meg")
    empty = upload(meg, [])
    expect empty.status() == 201 and empty.body == `{"buildings":0,"credit":0}`

    too_much: List<(List<Text>, Text)> = [
      (List.filled_by(5_001, i => house("{i}", 20 * i, 0, 1)), "buildings"),
      ([house("a".repeat(101), 0, 0, 1)], "buildings[0].id"),
      ([house("a", 0, 0, 1_000_001)], "buildings[0].complexity"),
    ]
    for (buildings, field) in too_much {
      reply = upload(meg, buildings)
      expect reply.status() == 400 and reply.text_at("field") == field
    }

    expect meg.get("/coverage").int_at("total.buildings") == 0
    expect upload(meg, [house("a".repeat(100), 0, 0, 1_000_000)]).status() == 201
    expect open_jobs(meg).map(job => job.credit) == [1_000_000]
  })
}

test "a building that fills a gap joins the jobs on either side, and leaves the others alone"
    with scenarios {
  with_server(() => {
    meg = log_in("meg")
    _ = upload(meg, [house("far", 900, 900, 60), house("a", 0, 0, 60), house("c", 20, 0, 60)])
    expect listed_jobs(meg) == ["a", "c", "far"]
    far = meg.get("/jobs").text_at("jobs.0.id")

    _ = upload(meg, [house("b", 10, 0, 60)])
    expect listed_jobs(meg) == ["a+b+c", "far"]
    expect contents(meg, far) == "far"
  })
}

test "a new building in a claimed square is offered as a job of its own" with scenarios {
  with_server(() => {
    meg = log_in("meg")
    _ = upload(meg, [house("a", 0, 0, 1)])
    job = claim_next(hire(meg, "ann"))
    _ = upload(meg, [house("b", 30, 0, 1)])
    expect contents(meg, job) == "a" and listed_jobs(meg, "only=open") == ["b"]
  })
}

test "an upload can't put a wall between two contractors" with scenarios {
  with_server(() => {
    meg = log_in("meg")
    _ = upload(meg, [house("a", 0, 0, 60), house("c", 20, 0, 60)])
    for name in ["ann", "bob"] { _ = claim_next(hire(meg, name)) }
    expect upload(meg, [house("b", 10, 0, 1)]).text_at("error") == "adjoins_claimed_job"
    expect meg.get("/buildings/b").status() == 404
  })
}

test "when claims race an upload that joins their jobs, no wall ends up between contractors"
    with scenarios {
  with_server(() => {
    meg = log_in("meg")
    crew = ["ann", "bob"].map(name => hire(meg, name))
    _ = upload(meg, [house("a", 0, 0, 60), house("c", 20, 0, 60)])
    replies = simulate(only: [], () => tasks.map_index(3, i => {
      if i == 0 { upload(meg, [house("b", 10, 0, 1)]) } else { crew[i - 1].post("/claims", `{}`) }
    }))

    claimed = listed_jobs(meg, "only=claimed")
    expect replies.count(reply => reply.status() == 200) == claimed.size
    if replies[0].status() == 201 {
      expect claimed == ["a+b+c"]
    } else {
      expect replies[0].text_at("error") == "adjoins_claimed_job" and claimed == ["a", "c"]
    }
  })
}

test "whatever fails, an upload is saved with its walls and jobs, or not at all" with scenarios {
  set_time_limit(120s)
  with_server(() => {
    meg = log_in("meg")
    _ = upload(meg, [house("a", 0, 0, 60), house("c", 20, 0, 60)])
    (retrying, batch) =
      (meg.with_header("idempotency-key", "gap"), [house("b", 10, 0, 1), house("d", 2_000, 0, 1)])

    reply = simulate(() => upload(retrying, batch))
    is_saved = meg.get("/buildings/b").status() == 200
    if reply.end is :status(201) { expect is_saved }
    expect listed_jobs(meg) == if is_saved { ["a+b+c", "d"] } else { ["a", "c"] }
    expect meg.get("/buildings/a").int_at("shares_wall_with.size") == Int(is_saved)

    expect upload(retrying, batch).status() == 201
    expect listed_jobs(meg) == ["a+b+c", "d"]
  })
}
