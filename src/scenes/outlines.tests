// Which outlines share a wall, and which are refused.
import json
import server/scenarios { TestClient }
import /src/main { with_server }
import ./calls { claim_next, hire, house, log_in, upload }
import ./views { listed_jobs }

// The JSON for a building of complexity 60. Two are more than a day's work, so only a shared wall
// keeps them in one job.
fn drawn(id: Str, outline: Str) -> Text {
  `{"id":"` + id + `","complexity":60,"outline":` + outline + "}"
}

const plain_house = "[[0,0],[10,0],[10,10],[0,10]]"

// Tries each building first, in one upload and in two.
fn upload_pair(manager: TestClient, a: Str, b: Str) {
  var buildings = [drawn("a", a), drawn("b", b)]
  if each(false, true) { buildings.reverse() }
  for batch in buildings.chunks(each(1, 2)) { expect upload(manager, batch).status() == 201 }
}

fn expect_one_contractor_gets_both(a: Str, b: Str) {
  meg = log_in("meg")
  upload_pair(meg, a, b)
  expect meg.get("/buildings/a").json_at("shares_wall_with") == `["b"]`
  expect meg.get("/buildings/b").json_at("shares_wall_with") == `["a"]`
  expect listed_jobs(meg) == ["a+b"]

  (ann, bob) = (hire(meg, "ann"), hire(meg, "bob"))
  job = ann.post("/claims", `{}`)
  expect job.int_at("credit") == 120 and job.int_at("block_count") == 1
  split = ann.post("/jobs/{job.text_at("id")}/split", `{}`)
  expect split.status() == 409 and split.text_at("error") == "indivisible"
  second = bob.post("/claims", `{}`)
  expect second.status() == 409 and second.text_at("error") == "no_open_job"
}

// ## Shared walls

test "a tower goes with the house that it stands on" with scenarios {
  with_server(() => expect_one_contractor_gets_both(plain_house, "[[5,0],[10,5],[5,10],[0,5]]"))
}

test "a tower goes with a house whose outline goes around it twice" with scenarios {
  traced_twice = "[[0,0],[10,0],[10,10],[0,10],[0,0],[10,0],[10,10],[0,10]]"
  star = "[[25,5],[-11,17],[11,-14],[11,24],[-11,-7]]"
  outline = each(traced_twice, star)
  with_server(() => expect_one_contractor_gets_both(outline, "[[4,4],[6,4],[6,6],[4,6]]"))
}

const askew_neighbor = "[[10,0],[20,0],[20,10],[10.03,10]]"

test "houses go together if just part of a wall is within 2 cm" with scenarios {
  neighbor = each(askew_neighbor, "[[10.01,0],[20,0],[20,10],[10.04,10]]")
  with_server(() => expect_one_contractor_gets_both(plain_house, neighbor))
}

test "an upload is refused if just part of its wall is within 2 cm of a claimed house"
    with scenarios {
  with_server(() => {
    meg = log_in("meg")
    _ = upload(meg, [drawn("a", plain_house)])
    _ = claim_next(hire(meg, "ann"))
    reply = upload(meg, [drawn("b", askew_neighbor)])
    expect reply.status() == 409 and reply.text_at("error") == "adjoins_claimed_job"
    expect meg.get("/coverage").json_at("total") == `{"buildings":1,"credit":60}`
  })
}

test "houses are separate jobs if they're 3 cm apart, or come close only at corners"
    with scenarios {
  neighbor =
    each("[[10.03,0],[20,0],[20,10],[10.05,10]]", "[[10.01,2],[13,5],[10.01,8],[20,10],[20,0]]")
  with_server(() => {
    meg = log_in("meg")
    upload_pair(meg, plain_house, neighbor)
    for id in ["a", "b"] {
      expect meg.get("/buildings/{id}").json_at("shares_wall_with") == "[]"
    }

    expect listed_jobs(meg) == ["a", "b"]
    for i in 0..2 { expect meg.get("/jobs").int_at("jobs.{i}.credit") == 60 }
  })
}

// ## Extra corners

test "houses go together if their wall is drawn with a corner every 5 cm" with scenarios {
  heights = List.filled_by(201, i => F64(i) / 20.0)
  west = "[[0,0]," + heights.map(y => "[10,{y}]").join(",") + ",[0,10]]"
  east = "[[20,0],[20,10]," + heights.reversed().map(y => "[10.01,{y}]").join(",") + "]"
  with_server(() => expect_one_contractor_gets_both(west, east))
}

// The first edge rises 1 m in 3, so most points on it are between millimeters.
const wedge = "[[0,0],[30,10],[0,10]]"
const wedge_with_corner_at_a_third = "[[0,0],[10,3.3333333333333335],[30,10],[0,10]]"
const wedge_with_corner_near_half = "[[0,0],[15.0015,5.0005],[30,10],[0,10]]"

test "houses whose slanted walls coincide go together, even with a corner drawn on one"
    with scenarios {
  (outline, neighbor) =
    (each(wedge, wedge_with_corner_near_half), "[[15,5],[15.06,5.02],[20,-5],[12,-5]]")
  with_server(() => expect_one_contractor_gets_both(outline, neighbor))
}

test "a corner that touches a slanted wall shares nothing, even with a corner drawn on that wall"
    with scenarios {
  with_server(() => {
    meg = log_in("meg")
    upload_pair(meg, each(wedge, wedge_with_corner_at_a_third), "[[15,5],[20,-5],[12,-5]]")
    expect listed_jobs(meg) == ["a", "b"]
  })
}

test "houses that are 2 cm apart go together, even with corners beside a slight bend in the wall"
    with scenarios {
  (before, after) =
    each(("", ""), ("[515012.274713,5819705.202792],", "[515012.298466,5819705.21286],"))
  outline = "[[515000,5819700],{before}[515012.287,5819705.208],{after}[515023.753,5819710.068],[515000,5819710.068]]"
  next =
    "[[515007.393,5819703.112],[515011.701,5819704.938],[515011.701,5819695],[515007.393,5819695]]"
  with_server(() => expect_one_contractor_gets_both(outline, next))
}

test "a corner on the far side of a house loses no wall" with scenarios {
  middle = each("", "[9.9995,10],")
  outline = "[[0,0],[0.05,0.001],[19.999,0.4],[19.999,10],{middle}[0,10]]"
  with_server(() => expect_one_contractor_gets_both(outline, "[[0,0],[-5,-5],[5,-5],[0.05,0.001]]"))
}

test "a corner on the far side of a house makes no wall" with scenarios {
  middle = each("", "[5.0005,19.999],")
  outline = "[[0,0],[10.001,10],[20.001,19.999],{middle}[0,19.999]]"
  with_server(() => {
    meg = log_in("meg")
    upload_pair(meg, outline, "[[10.001,10],[10.001,0],[20,0],[20,10]]")
    expect meg.get("/buildings/a").json_at("shares_wall_with") == "[]"
    expect listed_jobs(meg) == ["a", "b"]
  })
}

// ## Outlines with no area

test "a house in degrees is refused, and can be sent again in meters" with scenarios {
  with_server(() => {
    meg = log_in("meg")
    in_degrees = "[[13.4054,52.5204],[13.4056,52.5204],[13.4056,52.5206],[13.4054,52.5206]]"
    refusal = upload(meg, [house("a", 0, 0, 10), drawn("b", in_degrees)])
    expect refusal.status() == 400 and refusal.text_at("error") == "no_area"
    expect refusal.text_at("field") == "buildings[1].outline"
    expect meg.get("/coverage").int_at("total.buildings") == 0

    corrected = upload(meg, [house("a", 0, 0, 10), house("b", 30, 0, 10)])
    expect corrected.status() == 201 and corrected.int_at("credit") == 20
  })
}

test "an outline is refused if it's under 10 cm both ways, or covers no ground" with scenarios {
  outlines: List<Text> = [
    "[[200,0],[210,0],[200,0],[200,10]]",
    "[[0,0],[10,0],[10,10],[10,0],[5,0]]",
    "[[0,0],[10,0],[10,10],[0,0],[10,10],[10,0]]",
    "[[0,0],[0.099,0],[0.099,0.099],[0,0.099]]",
    // On the way back along a slanted line, these pass, branch off or turn between millimeters.
    "[[0,0],[30,10],[30,20],[30,10],[15.0015,5.0005]]",
    "[[0,0],[15.0015,5.0005],[30,10],[15.0015,5.0005],[15,20],[15.0015,5.0005]]",
    "[[0,0],[30,10],[15.0015,5.0005],[21,7]]",
  ]
  with_server(() => {
    meg = log_in("meg")
    for outline in outlines {
      reply = upload(meg, [drawn("a", outline)])
      expect reply.status() == 400 and reply.text_at("error") == "no_area"
    }
  })
}

// The same outline, with each edge cut into equal parts of at least 10 cm.
fn cut_evenly(outline: [(F64, F64)]) -> List<(F64, F64)> {
  var corners = List<(F64, F64)>()
  for i, (x, y) in outline {
    next = outline[(i + 1) % outline.size]
    (east, north) = (next.0 - x, next.1 - y)
    count = (east.hypot(north) / 0.1).floor().to_int() else panic("it's finite")
    for step in 0..count {
      corners.push((x + east * F64(step) / F64(count), y + north * F64(step) / F64(count)))
    }
  }

  corners
}

test "a bent line is refused, even with more corners on its edges" with scenarios {
  short: List<(F64, F64)> = [
    (520_000.0, 5_802_200.0),
    (520_010.034_64, 5_802_205.165_82),
    (520_010.136, 5_802_205.218),
    (520_010.154_716, 5_802_205.227_635),
    (520_028.852, 5_802_214.853),
    (520_010.136, 5_802_205.218),
  ]
  long: List<(F64, F64)> = [
    (507_000.0, 5_801_600.0),
    (507_009.969, 5_801_604.421),
    (507_037.346, 5_801_616.562),
    (507_009.969, 5_801_604.421),
  ]
  with_server(() => {
    meg = log_in("meg")
    for line in [[0, 2, 4, 5].map(i => short[i]), short, long, cut_evenly(long)] {
      reply = upload(meg, [drawn("a", json.encode(line))])
      expect reply.status() == 400 and reply.text_at("error") == "no_area"
      expect reply.text_at("field") == "buildings[0].outline"
    }

    expect meg.get("/coverage").int_at("total.buildings") == 0
  })
}

test "an outline may be small, thin, crossed, traced twice or spiked" with scenarios {
  outlines: List<Text> = [
    "[[0,0],[0.1,0],[0.1,0.05],[0,0.05]]",
    "[[100,0],[100.001,0],[100.001,10],[100,10]]",
    "[[200,0],[210,10],[210,0],[200,10]]",
    "[[300,0],[310,0],[310,10],[300,10],[300,0],[310,0],[310,10],[300,10]]",
    "[[400,0],[420,0],[410,0],[410,10],[400,10]]",
  ]
  with_server(() => {
    meg = log_in("meg")
    for i, outline in outlines { expect upload(meg, [drawn("{i}", outline)]).status() == 201 }
  })
}
