// The small cities that many scenes begin with.
import server/scenarios { TestClient }
import ./calls { claim_job, claim_next, finish, hire, house, log_in, upload }
import ./views { job_of }

// The manager Meg, two contractors, and the id of the job that Ann holds.
pub data Crew { meg: TestClient, ann: TestClient, bob: TestClient, job: Text }

// Ann's job has the detached houses a, b, c and d.
pub fn set_up_houses() -> Crew {
  meg = log_in("meg")
  (ann, bob) = (hire(meg, "ann"), hire(meg, "bob"))
  _ = upload(meg, [
    house("a", 0, 0, 20),
    house("b", 20, 0, 30),
    house("c", 600, 0, 10),
    house("d", 600, 600, 40),
  ])
  Crew { meg, ann, bob, job: claim_next(ann) }
}

// Ann's job is the terrace of a, b and c, and she has reported these buildings, one at a time. The
// house d is on offer.
pub fn set_up_terrace(reported: [Str]) -> Crew {
  meg = log_in("meg")
  (ann, bob) = (hire(meg, "ann"), hire(meg, "bob"))
  _ = upload(meg, [
    house("a", 0, 0, 20),
    house("b", 10, 0, 30),
    house("c", 20, 0, 40),
    house("d", 600, 600, 50),
  ])
  job = claim_job(ann, job_of(meg, "a")).text_at("id")
  for building in reported { expect finish(ann, job, [building]).status() == 200 }
  Crew { meg, ann, bob, job }
}

// Ann reports b, and splits her job, keeping a. So c is on offer.
pub fn set_up_parted_terrace() -> Crew {
  crew = set_up_terrace(["b"])
  kept = crew.ann.post("/jobs/{crew.job}/split", `{"keep":"a"}`)
  expect kept.json_at("square") == `{"x":0,"y":0,"size":16}`
  Crew { ..crew, job: kept.text_at("id") }
}
