// Who gets which job.
import tasks
import server/scenarios
import /src/main { with_server }
import ./calls { claim_job, claim_next, finish, hire, house, log_in, upload }
import ./views { contents, listed_jobs }

test "a contractor claims a job, and then nobody else can" with scenarios {
  with_server(() => {
    meg = log_in("meg")
    (ann, bob) = (hire(meg, "ann"), hire(meg, "bob"))
    _ = upload(meg, [house("a", 0, 0, 60), house("b", 600, 0, 60)])
    expect meg.post("/claims", `{}`).status() == 403

    job = claim_next(ann)
    expect claim_job(bob, job).text_at("error") == "already_claimed"
    expect claim_job(bob, "nothing").status() == 404
    expect listed_jobs(ann, "only=mine") == ["a"] and listed_jobs(bob, "only=mine") == []
    expect listed_jobs(meg, "only=claimed") == ["a"] and listed_jobs(bob, "only=open") == ["b"]

    expect claim_job(bob, bob.get("/jobs?only=open").text_at("jobs.0.id")).status() == 200
    expect ann.post("/claims", `{}`).text_at("error") == "no_open_job"
  })
}

test "contractors who claim at the same time get different jobs" with scenarios {
  with_server(() => {
    meg = log_in("meg")
    crew = ["ann", "bob", "cat"].map(name => hire(meg, name))
    _ = upload(meg, [house("a", 0, 0, 60), house("b", 600, 0, 60)])
    replies = simulate(only: [], () => tasks.map_index(3, i => crew[i].post("/claims", `{}`)))
    outcomes =
      replies.map(it => it.text_at(if it.status() == 200 { "buildings.0.id" } else { "error" }))
    expect outcomes.sorted() == ["a", "b", "no_open_job"]
  })
}

test "a contractor's next job is the nearest to the building that they finished last"
    with scenarios {
  with_server(() => {
    meg = log_in("meg")
    ann = hire(meg, "ann")
    _ = upload(meg, [house("a", 0, 0, 1), house("b", 1_000, 0, 1)])
    job = claim_next(ann)
    _ = upload(meg, [house("west", -100, 0, 1), house("east", 1_100, 0, 1)])
    (first, last, expected) = each(("a", "b", "east"), ("b", "a", "west"))
    _ = finish(ann, job, [first, last])
    expect contents(ann, claim_next(ann)) == expected
  })
}

test "of two jobs that are equally near, a contractor gets the older" with scenarios {
  with_server(() => {
    meg = log_in("meg")
    ann = hire(meg, "ann")
    _ = upload(meg, [house("home", 500, 0, 10)])
    _ = finish(ann, claim_next(ann), ["home"])

    west = ("west", -500)
    east = ("east", 1_500)
    order = each([west, east], [east, west])
    for (id, x) in order { _ = upload(meg, [house(id, x, 0, 10)]) }
    expect contents(ann, claim_next(ann)) == order[0].0
  })
}
