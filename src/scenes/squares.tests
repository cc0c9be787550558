// How work is cut into squares, and how those are split and rejoin.
import server/scenarios { kill, start }
import /src/main { with_server }
import ./calls { claim_next, finish, hand_back, hire, house, log_in, upload }
import ./views { contents, listed_jobs }

test "uploads are cut into jobs of a day, and a terrace across two districts stays whole"
    with scenarios {
  with_server(() => {
    meg = log_in("meg")
    _ = upload(meg, [house("a", 0, 0, 50), house("b", 600, 0, 50)])
    expect listed_jobs(meg) == ["a+b"]
    expect meg.get("/jobs").json_at("jobs.0.square") == `{"x":0,"y":0,"size":1024}`

    _ = upload(meg, [house("c", 1_013, 900, 80), house("d", 1_023, 900, 80)])
    expect listed_jobs(meg) == ["a", "b", "c+d"]

    next = meg.get("/jobs?limit=2").text_at("next")
    expect meg.get("/jobs?from={next}").int_at("jobs.size") == 1
  })
}

test "a new length of day cuts the open jobs again, and leaves the claimed ones" with scenarios {
  with_server(() => {
    meg = log_in("meg")
    _ = upload(meg, [
      house("a", -90, 0, 40),
      house("b", -50, 0, 40),
      house("c", 0, 0, 40),
      house("d", 50, 0, 40),
    ])
    _ = claim_next(hire(meg, "ann"))

    kill()
    start(["DAY_EFFORT=79"])
    expect listed_jobs(meg) == ["a+b", "c", "d"]

    kill()
    start(["DAY_EFFORT=80"])
    expect listed_jobs(meg) == ["a+b", "c+d"]
  })
}

test "a claimed job keeps its square when only the far end of a terrace is left" with scenarios {
  with_server(() => {
    meg = log_in("meg")
    ann = hire(meg, "ann")

    // Of the terrace, only c is centered in the eastern district.
    _ = upload(meg, [
      house("a", 1_000, 0, 1),
      house("b", 1_010, 0, 1),
      house("c", 1_020, 0, 1),
      house("d", 2_000, 0, 1),
    ])
    job = claim_next(ann)
    expect finish(ann, job, ["a", "b"]).json_at("job.square") == `{"x":0,"y":0,"size":1024}`

    expect hand_back(ann, job).status() == 204
    expect listed_jobs(meg) == ["c+d"]
    expect meg.get("/jobs").json_at("jobs.0.square") == `{"x":1024,"y":0,"size":1024}`
  })
}

// ## Splitting

test "a contractor splits a hard square, and keeps the part that they choose" with scenarios {
  with_server(() => {
    meg = log_in("meg")
    (ann, bob) = (hire(meg, "ann"), hire(meg, "bob"))

    // The wall between b and c is on the line that the square is cut along.
    _ = upload(meg, [
      house("a", 0, 0, 9),
      house("b", 502, 0, 9),
      house("c", 512, 0, 9),
      house("d", 0, 600, 9),
    ])
    job = claim_next(ann)
    expect bob.post("/jobs/{job}/split", `{}`).status() == 403
    expect ann.post("/jobs/{job}/split", `{"keep":"z"}`).text_at("error") == "not_in_job"

    kept = ann.post("/jobs/{job}/split", `{"keep":"b"}`)
    expect kept.json_at("square") == `{"x":512,"y":0,"size":512}`
    expect listed_jobs(ann, "only=mine") == ["b+c"]
    expect listed_jobs(ann, "only=open") == ["a", "d"]
  })
}

test "a terrace can be split only once a building in its middle is finished" with scenarios {
  with_server(() => {
    meg = log_in("meg")
    ann = hire(meg, "ann")
    _ = upload(meg, [
      house("a", 0, 0, 90),
      house("b", 10, 0, 90),
      house("c", 20, 0, 90),
      house("d", 30, 0, 90),
    ])
    job = claim_next(ann)
    expect ann.post("/jobs/{job}/split", `{}`).text_at("error") == "indivisible"

    _ = finish(ann, job, ["c"])
    expect ann.post("/jobs/{job}/split", `{}`).status() == 200
    expect listed_jobs(ann, "only=mine") == ["d"]  // It's the nearer part to c.
    expect listed_jobs(ann, "only=open") == ["a+b"]
  })
}

// ## Rejoining

test "sparse leftovers rejoin" with scenarios {
  with_server(() => {
    meg = log_in("meg")
    (ann, bob) = (hire(meg, "ann"), hire(meg, "bob"))
    _ = upload(meg, [
      house("a", 0, 0, 70),
      house("b", 50, 0, 20),
      house("c", 600, 0, 70),
      house("d", 650, 0, 20),
    ])
    (anns, bobs) = (claim_next(ann), claim_next(bob))
    expect finish(ann, anns, ["a"]).status() == 200 and finish(bob, bobs, ["c"]).status() == 200
    expect hand_back(bob, anns).status() == 403

    expect hand_back(ann, anns).status() == 204
    expect listed_jobs(meg, "only=open") == ["b"] and contents(meg, bobs) == "d"
    expect hand_back(bob, bobs).status() == 204
    expect listed_jobs(meg) == ["b+d"]
  })
}

test "squares rejoin once the job between them is finished" with scenarios {
  with_server(() => {
    meg = log_in("meg")
    ann = hire(meg, "ann")
    _ = upload(meg, [house("a", 0, 0, 90), house("b", 600, 0, 20), house("c", 0, 600, 20)])
    expect listed_jobs(meg) == ["a", "b", "c"]
    _ = finish(ann, claim_next(ann), ["a"])
    expect listed_jobs(meg) == ["b+c"]
  })
}
