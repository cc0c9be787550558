// What each kind of caller may do and learn. Most of these have the library try every route.
import json
import server/access_test { Customer }
import server/request_search
import server/scenarios { Reply, TestClient, anonymous }
import server/two_worlds
import /src/main { with_server }
import ./calls {
  claim_job, claim_next, finish, hand_back, hand_back_some, hire, house, log_in, reject, take_back,
  upload,
}
import ./views { id_of, job_of, report_of }

// Takes one contractor through each kind of request, in a district of their own.
fn set_up_contractor(name: Str) -> Customer {
  meg = log_in("meg")
  (contractor, spare) = (hire(meg, name), hire(meg, "{name}-spare"))
  y = 2_048 * meg.get("/contractors").int_at("contractors.size")
  _ = upload(meg, [0, 10, 20, 100, 200, 600, 1_100].map(x => house("lot-{x}-{y}", x, y, 15)))
  whole = job_of(meg, "lot-0-{y}")
  _ = claim_job(contractor, whole)
  _ = finish(contractor, whole, ["lot-10-{y}"])
  _ = hand_back_some(contractor, whole, ["lot-100-{y}", "lot-200-{y}"])
  _ = contractor.post("/jobs/{whole}/split", json.object().put("keep", "lot-0-{y}").finish())
  _ = hand_back(contractor, claim_next(contractor))
  _ = take_back(meg, claim_next(contractor))
  _ = claim_next(spare)

  same_password =
    json.object().put("password", "{name} password").put("new_password", "{name} password").finish()
  _ = contractor.post("/password", same_password)

  dismissal = meg.new_request("POST", "/contractors/{id_of(spare)}/dismiss", "")
  session = log_in(name)
  _ = reject(meg, [report_of(meg, "lot-10-{y}")])
  _ = finish(session, job_of(meg, "lot-10-{y}"), ["lot-10-{y}"])
  Customer {
    people: [session],
    staff: [meg],
    staff_only: ["/buildings/*", "/contractors/*", "/coverage", "/jobs/:id/take-back", "/reviews"],
    leavers: [(spare, dismissal)],
  }
}

test "a contractor can't act on another's work, or use a manager's routes" with scenarios {
  set_time_limit(5m)
  access_test.run(with_server, set_up_contractor, [
    :shared("GET /jobs"),
    :shared("GET /jobs/:id"),
    :shared("POST /claims"),
  ])
}

// The test above can't try this, since an upload works only once.
test "a contractor can't upload buildings" with scenarios {
  with_server(() => {
    ann = hire(log_in("meg"), "ann")
    expect upload(ann, [house("a", 0, 0, 1_000_000)]).status() == 403
  })
}

test "no sequence of requests breaks a rule or gets a 500" (seed: request_search.Seed)
    with scenarios {
  set_time_limit(120s)
  request_search.run(with_server, seed, set_up_contractor)
}

// ## Privacy

// Bob holds a partly finished job, and two more are open.
fn set_up_onlooker(manager: TestClient) -> TestClient {
  bob = hire(manager, "bob")
  _ = upload(manager, [0, 50, 600, 2_000, 4_000].map(x => house("lot-{x}", x, 0, 10)))
  expect finish(bob, claim_next(bob), ["lot-0"]).status() == 200
  bob
}

// A new contractor finishes one job, and is left holding another.
fn earn_and_claim(manager: TestClient, name: Str, credit: Int) -> Reply {
  contractor = hire(manager, name)
  _ = upload(manager, [house("west", -500, 0, credit)])
  expect finish(contractor, claim_next(contractor), ["west"]).int_at("earned") == credit
  contractor.post("/claims", `{}`)
}

// The logins that it makes up would have the right password, so the scene tries a wrong one
// instead.
test "a contractor can't learn another's name" with scenarios {
  set_time_limit(120s)
  two_worlds.run(
    with_server,
    worlds => {
      meg = log_in("meg")
      bob = set_up_onlooker(meg)
      _ = worlds.secretly_either(
        owner: meg,
        outsiders: [bob, anonymous()],
        () => earn_and_claim(meg, "annabel", 5),
        () => earn_and_claim(meg, "clement", 5),
      )

      expect bob.post("/login", `{"name":"annabel","password":"a wrong guess"}`).status() == 401
    },
    except: ["POST /login"],
  )
}

test "a contractor can't learn what another earned while they weren't watching" with scenarios {
  set_time_limit(120s)
  two_worlds.run(with_server, worlds => {
    meg = log_in("meg")
    bob = set_up_onlooker(meg)
    _ = worlds.secretly_either(
      owner: meg,
      outsiders: [bob, anonymous()],
      () => earn_and_claim(meg, "ann", 5),
      () => earn_and_claim(meg, "ann", 70),
    )
  })
}
