# Splitting City Modeling Areas

An HTTP service that cuts a city into modeling jobs. A manager uploads building outlines with
complexity scores. The service finds the walls that they share, and divides the map into nested
squares of up to a day's work. Contractors claim squares near their earlier work, report the
buildings that they finish, split hard squares and hand back the rest. Sparse leftovers rejoin. The
manager accepts or rejects each finished building, and sees coverage and each contractor's credit.

## Running it

    stet build
    MANAGER_NAME=meg MANAGER_PASSWORD='a long password' tmp/main

| Setting | Meaning | Default |
|-|-|-|
| `MANAGER_NAME`, `MANAGER_PASSWORD` | Adds a manager, the first time that the name is used | |
| `FORMER_MANAGER` | Shuts out the manager of this name, for good | |
| `DAY_EFFORT` | The points of complexity in a day's work | 100 |
| `HOST`, `PORT` | Where it listens | 127.0.0.1, 8080 |
| `HOSTS` | The domain names that it answers to | |
| `DATA` | The folder for its data | data |

Then, in another shell:

```sh
field() { python3 -c "import json, sys; print(json.load(sys.stdin)['$1'])"; }
log_in() { curl -s 127.0.0.1:8080/login --json "$1" | field token; }
call() { curl -s -w '\n' -H "Authorization: Bearer $1" "127.0.0.1:8080$2" ${3:+--json "$3"}; }

meg=$(log_in '{"name": "meg", "password": "a long password"}')
call $meg /contractors '{"name": "ann", "password": "another password"}'
call $meg /buildings '{"buildings": [
  {"id": "bakery", "complexity": 20, "outline": [[0, 0], [10, 0], [10, 8], [0, 8]]},
  {"id": "bank",   "complexity": 30, "outline": [[10, 0], [25, 0], [25, 8], [10, 8]]},
  {"id": "church", "complexity": 45, "outline": [[70, 0], [90, 0], [90, 40], [70, 40]]}]}'

ann=$(log_in '{"name": "ann", "password": "another password"}')
job=$(call $ann /claims '{}' | field id)                          # all three buildings
job=$(call $ann /jobs/$job/split '{"keep": "bank"}' | field id)   # the bank, and so the bakery too
call $ann /jobs/$job/finish '{"buildings": ["bakery"]}'           # earns 20
call $ann /jobs/$job/hand-back '{}'                               # the bank rejoins the church
call $meg /jobs
call $meg '/reports?status=pending'
call $meg /coverage
```

When a manager leaves, start once with their name in `FORMER_MANAGER`. Their sessions end before any
request is served, and from then on their login gets 403 `shut_out`, whatever the settings are. If the
name isn't a manager's, or is the same account as `MANAGER_NAME`, the start fails and shuts nobody out.
Their uploads and contractors stay. Whoever chose a contractor's password can sign in with it, so reset
any that they still know.

## How jobs are made

Two buildings share a wall if their outlines overlap, coincide for any length, or face each other
within 2 cm for an unbroken 10 cm.

Unfinished buildings that are joined by shared walls form a *block*, and a job is made of whole
blocks. The map is a grid of *districts*, 1,024 m on a side. A square with more than a day's work is
cut into quarters, and each block goes to the quarter that its center is in. Whenever work is
uploaded, split off or handed back, or a job is completed, the district's open work is cut again, so
squares that now fit in one day come out as one job. Claimed jobs are left as they are.

## Handing back

A hand-back with no body, with `{}` or with `buildings` null gives up the whole job, and gets 204. With
`{"buildings": ["church"]}`, just those go on offer, and the job keeps its id and square. The reply is
then 200 with `{"job": …}`, which shows what's left, or is null if everything was named.

An empty list or any other body gets 400. The first id that isn't an unfinished building of the job gets
409 `not_in_job`. Naming just part of a block gets 409 `shares_wall`, since a wall could then end up between
two contractors. Name the whole block, or finish the neighbors first.

A manager's take-back is always of the whole job, so any body but none or `{}` gets 400. So does a
hand-back or take-back with any query parameter.

## Reports and reviews

Each building that's reported finished gets a *report*, and earns its credit at once. The report is
`pending` until a manager makes it `accepted` or `rejected`, for good. A contractor's `credit_earned` and
`buildings_finished` count their pending and accepted reports, `credit_accepted` is what's safe to pay,
and `reports_rejected` counts the rest. In coverage, `accepted` is part of `finished`.

`POST /reviews` takes 1 to 1,000 ids, the verdict `accept` or `reject`, and a reason of 1 to 500
characters, which is optional when accepting. It replies with `{"reports": count, "credit": sum}`. The
first id that's unknown or decided gets 409 `no_such_report` or `already_decided`, and nothing is decided.

A rejection takes the credit back, and the building is unfinished again. What happens to its block depends
on how many claimed jobs have buildings in it:

- With none, it goes on offer.
- With one, the whole block joins that job, which keeps its id, square and holder, even past a day.
- With more, the call gets 409 `joins_claimed_jobs`. Wait, or take a job back.

The first start on data from before there were reports gives each finished building a pending one, before
it serves anything. That takes about 12 s for 500,000, and carries on at the next start if it's stopped.
Earlier builds can't open the data afterward, so take a backup first.

## Routes

Bodies are JSON. Send the token from `/login` as `Authorization: Bearer TOKEN`. A write to jobs,
buildings or reports can be retried safely if it has an `Idempotency-Key` header. If the first reply was
too large to keep, the retry gets 409 `already_done`.

| Route | Who | Body | What it does |
|-|-|-|-|
| `POST /login` | anyone | `name`, `password` | Returns a `token` |
| `POST /logout` | both | | Ends the session |
| `POST /password` | both | `password`, `new_password` | Changes the password, and returns a new `token` |
| `POST /buildings` | manager | `buildings` | Adds all of the buildings, or none |
| `GET /buildings/:id` | manager | | A building, its walls, and its job or else who `finished` it, with that `report` and its `status` |
| `GET /coverage` | manager | | Finished, accepted, claimed and open work, and each district's progress |
| `POST /contractors` | manager | `name`, `password` | Adds a contractor |
| `GET /contractors` | manager | | The credit that each contractor has earned |
| `POST /contractors/:id/password` | manager | `password` | Sets their password, and ends their sessions. It doesn't undo a dismissal |
| `POST /contractors/:id/dismiss` | manager | | Shuts them out, and takes back their jobs |
| `GET /me` | contractor | | Their own credit |
| `GET /jobs` | both | | Lists the jobs, or `?only=open`, `claimed` or `mine` |
| `GET /jobs/:id` | both | | A job, with its buildings' outlines |
| `POST /claims` | contractor | `job`, optional | Claims that job, or else the nearest to their earlier work |
| `POST /jobs/:id/finish` | its holder | `buildings` | Reports these ids as finished, and earns their credit |
| `POST /jobs/:id/split` | its holder | `keep`, optional | Returns the part with that building, or else the nearest part. The rest goes on offer |
| `POST /jobs/:id/hand-back` | its holder | `buildings`, optional | Puts these ids back on offer, or else all that's left |
| `POST /jobs/:id/take-back` | manager | | Puts all that's left of anyone's job back on offer |
| `GET /reports` | both | | Lists reports from the oldest, by any of `?status=`, `contractor` and `building`. A contractor sees only their own |
| `POST /reviews` | manager | `reports`, `verdict`, `reason` | Accepts or rejects all of these reports, or none |
| `GET /healthz` | anyone | | Says that the server is up |

An outline is a list of `[x, y]` corners, **in meters** on a flat map such as UTM, and not in degrees.
It may have 1,000 corners and be 2 km wide. A complexity is a whole number from 1 to 1,000,000. One
upload may have 5,000 buildings and 8 MiB, so send a city in several. Walls are found across uploads.
Any other body may have 64 KiB, so report or hand back thousands of buildings in several calls.

An outline gets 400 `no_area` if, once it's rounded to the millimeter, it spans under 10 cm both from
west to east and from south to north, or covers no ground because it goes back over every stretch as
often as it goes forward. It may be thin, or have a spike, a crossing or two laps. Buildings that are
already saved aren't tested again.

More corners on an outline's edges change none of its walls, and get no line accepted. An upload's numbers
can't always settle whether a corner is on an edge or is a bend, so there's one rule: **a corner within
0.0001 mm of the edge between its neighbors is on that edge, unless all three are in whole millimeters,**
which are taken exactly. Such corners are passed over one at a time. Of two neighbors, one that's between
millimeters goes first, or else the straighter. The rest are bends, and are rounded to the millimeter. So:

- An outline in whole millimeters keeps just its own bends, however slight, whatever is added on its edges.
- A bend that's between millimeters, or is next to one that is, has to be more than 0.0001 mm off the edge
  between the corners on either side. Otherwise one of those can take its place, and move the wall by up to 1 mm.
- An extra corner that was rounded beforehand is a bend, if that moved it off its edge by this rule.
- If any corner is between millimeters, ground within 0.0001 mm of an edge doesn't count, and a sliver
  under 0.001 mm wide may be refused as a line.

Contractors see each job's credit and its holder's id, so one who keeps watching the jobs can work out
what an id earns.

Lists come in pages: pass `limit` (up to 200), and a page's `next` as `from`. An error looks like
`{"error": "id_taken", "message": "…", "field": "buildings[3].id"}`.

A city can be uploaded in any order. Until something is claimed, it ends with the same open jobs, apart from
their ids. These are the times for 500,000 houses, in 100 uploads of 5,000:

| City | In map order | Scattered evenly | In random order |
|-|-|-|-|
| Detached houses, with a day of 500 | 12 s | 47 s | 52 s |
| Terraces of 100, with a day of 100 | 22 s | 83 s | 112 s |

An upload saves again each job that it adds to, so a scattered one grows with the city's open work. Here
the slowest took about 2 s, against 0.2 s in map order. Scattered uploads were also accepted in a city of
1,000,000 with the longest ids. In a much larger one they could get 413, so send that in smaller calls.

In a trial with 500,000 buildings, a claim, split, report, hand-back, page of reports or review of a few
took a few milliseconds at most. With all of them finished, it used 250 MB of memory. Changes to jobs grow
with the district and the block: a hand-back takes 45 ms in a district of 40,000 jobs, and a hand-back or a
rejection up to 0.5 s for one block of 80,000 buildings. Other writers wait meanwhile. An upload of thousands
of stacked or 2 km outlines may be refused with 413, after holding up other writers for seconds. So may a
rejection that needs over 256 MiB of memory, which takes hundreds of thousands of unfinished buildings in
the jobs that it touches. Send it in smaller calls.

## How sure it is

The proofs take the store and signing in on trust. Where they say that a call is accepted, it can still be
refused for its caller's role or a bad body, or for passing a limit on size, time or memory.

**Proved of every change,** by any route, including one that's added later. `State.rules` asks for the
proofs, and src/validity.stet and src/board/specs.stet state them. They start from an empty store, so they
don't vouch for data that an earlier build saved.

- Every unfinished building is in exactly one job, and no finished one is in any.
- A finished building has exactly one report that isn't rejected, and an unfinished one has none.
- Unfinished buildings that were found to share a wall are in the same job. Telling whether two outlines
  share one is only tested.
- A job counts each building at its uploaded score and place, and available and earned credit add up to
  what was uploaded.
- A new report is pending, and is for the building's whole score, to the contractor who held it and
  reported it.
- All that can happen to a report is that a manager decides it, once. None is removed, and nobody's
  accepted credit falls.
- An uploaded building never changes, nor does a shared wall once it's found.
- Only its holder or a manager changes a claimed job, and no contractor can give another a job.
- No contractor's record is removed.
- An open job is at most a day's work, or else it can't be divided without cutting a shared wall.
- Sparse squares rejoin: a square has several jobs only if they add up to more than a day, or one of
  them is claimed.
- Each block of an open job is centered in the job's square. What's left of a claimed one may not be.

No signed-in user can change the length of a day. After a start with a new `DAY_EFFORT`, the two rules about
a day hold in each district once it's cut again. That a start cuts every district again is only tested.

**Proved of single steps:**

- A claim of a chosen job is accepted just when the job is open, a whole hand-back just when it's from
  the holder, and a take-back just when the job is claimed. None of them changes who holds any other job.
- A hand-back of some buildings is accepted just when it's from the holder, and names only whole blocks
  of that job. They're left with just the rest, under the same id and square. No other claimed job
  changes, and nobody gains one.
- No hand-back changes a report, a contractor's credit or place of earlier work, or the total credit
  available. One that's refused changes no job either.
- A dismissal finds all of the contractor's jobs, and each batch takes back some of those and nobody
  else's. That it goes on until none is left is only tested.
- Reporting succeeds just when it's from the holder and names only that job's buildings. It finishes
  those buildings and no others.
- A review gives its verdict, time and reason to just the reports that it names, which were all pending.
  It moves nobody's place of earlier work. Accepting pending reports always succeeds, and changes no job.
- After a rejection the same jobs are claimed, and each keeps its id, square, holder and buildings. It's
  only tested that a job gains just the blocks that it should, and that rejecting pending reports succeeds
  unless it would join two claimed jobs.
- A page of reports that's filtered by contractor has only their reports. That the route always applies
  that filter for a contractor is only tested.
- A split is accepted just when it's from the holder, and the job has several blocks and the building
  to keep, if one is named. They then hold a smaller part, with that building, in its place.
- An upload adds just its own buildings and credit, and leaves every claimed job as it was.
- A new outline spans at least 10 cm, from west to east or from south to north.
- The search for a new building's neighbors finds the same shared walls as comparing it with every other
  building would. It compares outlines as they're saved, after rounding, and not as they were drawn.
- Resetting a password, or shutting out a manager, changes no building, job or report.
- The replies to `GET /jobs` and `GET /jobs/:id` use no contractor's name or reports. Someone who keeps
  watching them can still work out what an id earns.

**Also checked before every change is saved** (src/invariants.stet), on what it edits: a building gains a
job when it's uploaded, and after that gains a job or a report that isn't rejected only by losing another;
the unfinished sides of each known wall stay in the same job; available and earned credit add up to what was
uploaded; a new report pays its holder in full, or matches an earlier build's record; only a manager decides
a report, once; and only its holder or a manager changes a claimed job. So is the rule that no contractor's
record is removed.

**Only tested,** besides what's named above:

- Outlines: rounding them, whether two share a wall, whether one covers any ground, and which other
  uploads are accepted. So is the rule that more corners on an edge change no wall, and get no line accepted.
- Jobs: working out a block's center, choosing the nearest job, that an open job's square has no smaller
  open one inside it, that handing back every building by name is the same as a whole hand-back, and that
  the order of a city's uploads doesn't change its jobs.
- Reports: their order, their other filters, and making them for an earlier build's data.
- Routes: that they pass on what was asked, the figures in their replies, which id a refusal names, and
  that a hand-back or take-back that names buildings in the wrong place is refused.
- Access: which role may call each route, that every route refuses someone who's shut out, and that no
  other reply tells a contractor another's name or credit. package.stet also forbids the library's call
  that lets someone back in.
- What survives races, crashes and disk faults.

The gate doesn't run the scripts in slow/. crowded.stet compares timings in crowded districts, and
any_order.stet uploads the cities in the table above, which takes about seven minutes. On a quiet machine:

    stet build && stet build slow/any_order.stet -o tmp/slow
    (top=$PWD; cd "$(mktemp -d)"; PROGRAM=$top/tmp/main PORT=8111 URL=http://127.0.0.1:8111 $top/tmp/slow)
