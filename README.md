# Splitting City Modeling Areas

This is an HTTP service for a mapping company that pays contractors to model buildings in three
dimensions. It cuts a city into jobs of up to a day's work, and keeps track of who has earned what.

1. A **manager** uploads the buildings. Each has an outline, and a complexity score that is also its pay,
   which is called **credit**.
2. The service divides the map into squares, and offers the buildings in each as a **job**. Buildings that
   are joined by shared walls form a **block**, which is never divided between jobs.
3. A **contractor** claims a job, and **reports** each building that they finish. They can split a hard job
   or hand back what's left, and sparse leftovers rejoin.
4. The manager accepts or rejects each report, and sees how much of the city is done.

## Try it

Build the server and start it. It saves its data in the folder `data`.

    stet build
    MANAGER_NAME=meg MANAGER_PASSWORD='a long password' tmp/main

Then run this in another shell. It needs curl and Python.

```sh
pick() { python3 -c "import json, sys; print(json.load(sys.stdin)$1)"; }
log_in() { curl -s 127.0.0.1:8080/login --json "$1" | pick "['token']"; }
call() { curl -s -w '\n' -H "Authorization: Bearer $1" "127.0.0.1:8080$2" ${3:+--json} ${3:+"$3"}; }

# Meg adds a contractor, and uploads three buildings. Their corners are in meters.
meg=$(log_in '{"name": "meg", "password": "a long password"}')
call $meg /contractors '{"name": "ann", "password": "another password"}'
call $meg /buildings '{"buildings": [
  {"id": "bakery", "complexity": 20, "outline": [[0, 0], [10, 0], [10, 8], [0, 8]]},
  {"id": "bank",   "complexity": 30, "outline": [[10, 0], [25, 0], [25, 8], [10, 8]]},
  {"id": "church", "complexity": 45, "outline": [[70, 0], [90, 0], [90, 40], [70, 40]]}]}'

# Ann claims a job, which has all three, and reports that the bakery is finished.
ann=$(log_in '{"name": "ann", "password": "another password"}')
job=$(call $ann /claims '{}' | pick "['id']")
call $ann /jobs/$job/finish '{"buildings": ["bakery"]}'

# Meg accepts the report.
report=$(call $meg '/reports?status=pending' | pick "['reports'][0]['id']")
call $meg /reviews '{"reports": ["'$report'"], "verdict": "accept"}'
call $ann /me | pick "['credit_accepted']"
```

The last line prints `20`, which is what Ann can safely be paid.

## What's proved, and what's only tested

The compiler proves the main rules for every change that any route can make:

- Every unfinished building is in exactly one job, and no finished one is in any.
- Unfinished buildings that were found to share a wall are in the same job.
- Available and earned credit add up to what was uploaded.
- A finished building has exactly one report that isn't rejected, and nobody's accepted credit falls.
- Only its holder or a manager changes a claimed job.

The geometry is only tested, including whether two outlines share a wall. So are choosing the nearest job,
who may call each route, the figures in replies, and what survives races, crashes and disk faults. The
proofs take the store and signing in on trust, and don't vouch for data that an earlier build saved.
[The full account](#proofs-and-tests-in-full) is near the end of this page.

## Settings

| Setting | Meaning | Default |
|-|-|-|
| `MANAGER_NAME`, `MANAGER_PASSWORD` | Adds a manager, the first time that the name is used | |
| `FORMER_MANAGER` | Shuts out the manager of this name, for good | |
| `DAY_EFFORT` | The points of complexity in a day's work | 100 |
| `HOST`, `PORT` | Where it listens | 127.0.0.1, 8080 |
| `HOSTS` | The domain names that it answers to | |
| `DATA` | The folder for its data | data |

## Routes

Bodies are JSON. Send the token from `/login` as `Authorization: Bearer TOKEN`.

| Route | Who | Body | What it does |
|-|-|-|-|
| `POST /login` | anyone | `name`, `password` | Returns a `token` |
| `POST /logout` | both | | Ends the session |
| `POST /password` | both | `password`, `new_password` | Changes the password, and returns a new `token` |
| `POST /buildings` | manager | `buildings` | Adds all of the buildings, or none |
| `GET /buildings/:id` | manager | | A building, its walls, and its job or else who `finished` it, with that `report` and its `status` |
| `GET /coverage` | manager | | Finished, accepted, claimed and open work, and each district's progress |
| `POST /contractors` | manager | `name`, `password` | Adds a contractor |
| `GET /contractors` | manager | | The credit that each contractor has earned |
| `POST /contractors/:id/password` | manager | `password` | Sets their password, and ends their sessions. It doesn't undo a dismissal |
| `POST /contractors/:id/dismiss` | manager | | Shuts them out, and takes back their jobs |
| `GET /me` | contractor | | Their own credit |
| `GET /jobs` | both | | Lists the jobs, or `?only=open`, `claimed` or `mine` |
| `GET /jobs/:id` | both | | A job, with its buildings' outlines |
| `POST /claims` | contractor | `job`, optional | Claims that job, or else the nearest to their earlier work |
| `POST /jobs/:id/finish` | its holder | `buildings` | Reports these ids as finished, and earns their credit |
| `POST /jobs/:id/split` | its holder | `keep`, optional | Returns the part with that building, or else the nearest part. The rest goes on offer |
| `POST /jobs/:id/hand-back` | its holder | `buildings`, optional | Puts these ids back on offer, or else all that's left |
| `POST /jobs/:id/take-back` | manager | | Puts all that's left of anyone's job back on offer |
| `GET /reports` | both | | Lists reports from the oldest, by any of `?status=`, `contractor` and `building`. A contractor sees only their own |
| `POST /reviews` | manager | `reports`, `verdict`, `reason` | Accepts or rejects all of these reports, or none |
| `GET /healthz` | anyone | | Says that the server is up |

Lists come in pages. Pass `limit`, which can be up to 200, and pass a page's `next` as `from`.

An error looks like `{"error": "id_taken", "message": "…", "field": "buildings[3].id"}`.

A write to jobs, buildings or reports is safe to retry if it has an `Idempotency-Key` header.

## The finer rules

NOTES.md lists the rules that must always hold, and the small ones that this page leaves out.

### Uploads

An outline is a list of `[x, y]` corners, **in meters** on a flat map such as UTM, and not in degrees. It may
have 1,000 corners and be 2 km wide. A complexity is a whole number from 1 to 1,000,000. An uploaded
building can't be changed or removed.

One upload may have 5,000 buildings and 8 MiB, so send a city in several, in any order. Two buildings share
a wall if their outlines overlap, coincide for any length, or face each other within 2 cm for an unbroken
10 cm. They needn't be in the same upload.

Outlines are rounded to the millimeter. One gets 400 `no_area` if it then spans under 10 cm both from west to
east and from south to north, or if it covers no ground, like a line that goes out and comes back. It may be
thin, or have a spike, a crossing or two laps.

Drawing more corners along an edge changes no wall. The numbers can't always tell such a corner from a
slight bend, so there's one rule. **A corner within 0.0001 mm of the edge between its neighbors is on that
edge, unless all three are in whole millimeters,** which are taken exactly. Such corners are passed over one
at a time. Of two neighbors, one that's between millimeters goes first, or else the straighter. The rest
are bends.

### Jobs

The map is a grid of *districts*, which are 1,024 m on a side. A square with more than a day's work is cut
into quarters, and each block goes to the quarter that its center is in.

A district's open work is cut again whenever work is uploaded, split off or handed back, or a job is
completed. So squares that now fit in one day come out as one job. Claimed jobs are left as they are.

Contractors see each job's credit and its holder's id, but not one another's names or earnings. One who
keeps watching the jobs can still work out what an id earns.

### Handing back

A hand-back with no body or with `{}` gives up the whole job, and gets 204. With `{"buildings": ["church"]}`,
just those go on offer, and the job keeps its id and square. The reply's `job` then shows what's left, or is
null if nothing is.

Naming just part of a block gets 409 `shares_wall`, since a wall could then end up between two contractors.
Name the whole block, or finish the neighbors first. A manager's take-back is always of the whole job.

Every body but an upload's is limited to 64 KiB, so thousands of buildings may take several calls to report
or hand back. A block has to be named in one call, so one whose ids pass 64 KiB can't be handed back by name.
Hand back the whole job instead.

### Reports and reviews

A report earns its credit at once. It's `pending` until a manager makes it `accepted` or `rejected`, for good.
A contractor's `credit_earned` and `buildings_finished` count their pending and accepted reports,
`credit_accepted` is what's safe to pay, and `reports_rejected` counts the rest. In coverage, `accepted` is
part of `finished`.

A review has 1 to 1,000 ids, the verdict `accept` or `reject`, and a reason of 1 to 500 characters, which is
optional when accepting. The reply gives the number of `reports` and their `credit`.

A rejection takes the credit back, and the building is unfinished again. If no claimed job has part of its
block, it goes on offer. If one does, the whole block joins that job, even past a day's work. If several do,
the call gets 409 `joins_claimed_jobs`, so wait or take one back.

### Changing managers

When a manager leaves, start once with their name in `FORMER_MANAGER`. Their sessions end before any request
is served, and from then on their login gets 403 `shut_out`. Their uploads and contractors stay, and so do
the passwords that they chose for contractors, so reset any that they know.

### Data from before there were reports

The first start on such data gives each finished building a pending report, which takes about 12 s for
500,000. Those builds can't open the data afterward, so take a backup first.

## Known limits

- A wrong `from` gives the first page again, and a misspelled filter is ignored.
- After a crash, a data file that's also been cut short opens with writes missing.
- A new `MANAGER_PASSWORD` is ignored for a manager who exists. A successor with a bad password or a
  contractor's name isn't added, though `FORMER_MANAGER` is still shut out. Another start, with a new name
  and a valid password, mends that.
- A block of thousands of outlines of 1,000 corners can be too large to read or claim. An upload of hundreds of
  long diagonal ones can be refused with 413, after holding up other writers for seconds. So can an upload of
  thousands of stacked or 2 km outlines.
- A rejection is refused if it needs over 2 GiB of memory, which depends on how many unfinished buildings are
  in the jobs that it touches. Send it in smaller calls.

## Timings

These are the times to upload 500,000 houses, in 100 calls of 5,000:

| City | In map order | Scattered evenly | In random order |
|-|-|-|-|
| Detached houses, with a day of 500 | 12 s | 47 s | 52 s |
| Terraces of 100, with a day of 100 | 22 s | 83 s | 112 s |

An upload saves again each job that it adds to, so a scattered one slows as the city grows. The slowest here
took about 2 s, against 0.2 s in map order. Scattered uploads were accepted in a city of 1,000,000, but in a
much larger one they could get 413, so use smaller calls there.

With 500,000 buildings, a claim, a split, a hand-back or a small report or review took a few milliseconds.
With all of them finished, the server used 250 MB of memory. Crowded places take longer, and other writers
wait meanwhile. A hand-back takes 45 ms in a district of 40,000 jobs, and a hand-back or a rejection takes up
to 0.5 s for a block of 80,000 buildings.

## Proofs and tests in full

Where a proof says that a call is accepted, it can still be refused for its caller's role or a bad body, or
for passing a limit on size, time or memory. `stet prove --list-claims` gives each claim's exact words.

### Proved of every change

These hold for any route, including one that's added later, as do the five near the top of this page.
`State.rules` asks for the proofs, and src/validity.stet and src/board/specs.stet state them.

- A job counts each building at its uploaded score and place.
- An uploaded building never changes, nor does a shared wall once it's found.
- A new report is pending, and is for the building's whole score, to the contractor who held it and
  reported it. An unfinished building has no report that isn't rejected.
- All that can happen to a report is that a manager decides it, once.
- No contractor can give another a job, and no contractor's record is removed.
- An open job is at most a day's work, or else it can't be divided without cutting a shared wall.
- A square has several jobs only if they add up to more than a day, or one of them is claimed.
- Each block of an open job is centered in the job's square.
- No signed-in user can change the length of a day.

After a start with a new `DAY_EFFORT`, the two rules about a day's work hold in each district once it's cut
again. That a start cuts every district again is only tested.

### Proved of single steps

- A claim of a chosen job is accepted just when it's open, and a take-back just when it's claimed.
- Finishing, splitting and handing back are accepted just when they're from the holder, and name only that
  job's buildings. A split also needs several blocks, and a hand-back has to name whole ones.
- A claim, a hand-back or a take-back changes no other claimed job, and an upload changes none at all.
- Finishing finishes just the buildings that it names. Handing back some leaves the holder just the rest,
  and a split leaves them a smaller part, with any building that they chose to keep.
- A hand-back changes no report, nobody's credit and nobody's place of earlier work. One that's refused
  changes no job.
- A review decides just the reports that it names. Accepting pending ones always succeeds, and changes no job.
- After a rejection, each claimed job keeps its id, square, holder and buildings. Which blocks it gains, and
  when a rejection is refused, are only tested.
- Each batch of a dismissal takes back only that contractor's jobs. That none is left is only tested.
- A new outline spans at least 10 cm, from west to east or from south to north.
- The search for a new building's neighbors finds the same walls as comparing every saved outline would.
- Resetting a password, or shutting out a manager, changes no building, job or report.
- The replies to `GET /jobs` and `GET /jobs/:id` use no contractor's name or reports.
- A page of reports that's filtered by contractor has only theirs. That the route always applies that filter
  for a contractor is only tested.

### Checked before every change is saved

The server also runs the checks in `State.rules` and src/invariants.stet on whatever a change has edited, and
refuses the change if one fails. They cover the five main rules, that a new report pays its holder in full or
matches an earlier build's record, that only a manager decides a report, and that no contractor is removed.

### Only tested

Besides what's named above, these are only tested:

- rounding outlines, whether one covers any ground, and the rule about extra corners
- working out a block's center, and that the order of uploads doesn't change the jobs
- the order and filters of reports, and making them for old data
- that a route passes on what was asked, and refuses someone who's shut out
- that no other reply tells a contractor another's name or credit

## Working on the code

Start with src/state.stet, which has the saved data and its rules. The routes are in src/routes/, and what
happens to jobs is in src/board/. The tests of the whole server are in src/scenes/, by subject, and the scripts
in test/ send the built server its largest inputs.

A change has to pass `stet prove --thorough` and `stet test --thorough --scripts`.

Those don't run the scripts in slow/. There, crowded.stet compares timings in crowded districts, and
any_order.stet uploads the cities in the table of timings, which takes about seven minutes. Run one like this,
on a quiet machine:

    stet build && stet build slow/any_order.stet -o tmp/slow
    (top=$PWD; cd "$(mktemp -d)"; PROGRAM=$top/tmp/main PORT=8111 URL=http://127.0.0.1:8111 $top/tmp/slow)
