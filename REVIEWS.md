# Reviews

Bugs 1 to 4 have since been fixed, and so has naming buildings in the wrong place.

## 2027-01-08, of commit 2260978

Two bugs, both in uploads of outlines with extra corners on their edges. Both are rare: they showed only
where a wall has a very slight bend, with extra corners near it. I found none in hand-backs, reviews,
credit or access.

### What I tried, on the built server

- 40 random runs of 250 steps against a separate model: uploads, nearest claims, reports, splits, whole and
  partial hand-backs, take-backs, reviews, paging, and restarts with a new day.
- Six contractors and two reviewers at once, through ten kills, retrying with `Idempotency-Key`. Every
  building was accounted for, and everyone's credit matched their receipts.
- Strangers, wrong roles, a claim whose body arrives after a dismissal, and odd bodies, ids, names and filters.
- Data from two earlier builds, a second server on the same data, and a dismissal that's killed partway.
- 500,000 buildings, with every job claimed; 100,000 districts; a block of 80,000; outlines of 1,000 corners.
- About 140,000 random drawings with extra corners on their edges, in small coordinates and in UTM.

### Bug 1: two extra corners lose a shared wall, and two contractors get its sides

With a day of 100, upload this, and have ann and then bob claim with `{}`:

```json
{"buildings": [
  {"id": "house", "complexity": 60, "outline": [[515000, 5819700], [515012.274713, 5819705.202792],
    [515012.287, 5819705.208], [515012.298466, 5819705.21286], [515023.753, 5819710.068],
    [515000, 5819710.068]]},
  {"id": "next", "complexity": 60, "outline": [[515007.393, 5819703.112], [515011.701, 5819704.938],
    [515011.701, 5819695], [515007.393, 5819695]]}]}
```

**Right:** they share a wall, so ann gets both and bob gets 409. They face each other 19.9 mm apart for
4.7 m. The house's second and fourth corners are exactly on its edges, and without them the program gives
that answer. Its third is 0.004 mm off straight, which NOTES.md counts as a bend. See rules 2 and 7 there.

**The program:** `shares_wall_with` is empty, ann gets `house`, and bob gets `next`, whichever is uploaded
first. The saved house has the corner `[515012.298, 5819705.213]`, and has lost `[515012.287, 5819705.208]`.
The wall moves by under a millimeter, so it takes a neighbor that's that near a limit.

### Bug 2: two extra corners get a line accepted as a building, and paid for

```json
{"buildings": [{"id": "line", "complexity": 60, "outline": [[520000, 5802200],
  [520010.03464, 5802205.16582], [520010.136, 5802205.218], [520010.154716, 5802205.227635],
  [520028.852, 5802214.853], [520010.136, 5802205.218]]}]}
```

**Right:** 400 `no_area`, by rule 8 in NOTES.md. The outline goes out along a slightly bent line, and comes
back the same way. Its second and fourth corners are exactly on its edges, and without them it gets 400.

**The program:** 201. Ann claimed it, reported it and earned 60, and it can't be removed. Evenly spaced
corners can do it too: `[[507000, 5801600], [507009.969, 5801604.421], [507037.346, 5801616.562],
[507009.969, 5801604.421]]` got 201 with each edge cut into `floor(length / 0.1)` equal parts.

### For the owner to decide

I saw each of these, and count none as a bug. The first group follows from README.md and NOTES.md.

- **One house of a terrace can't be handed back** (409 `shares_wall`), so the ticket's church stays if it
  adjoins an unfinished house. This is the open question in NOTES.md.
- **A block whose ids pass 64 KiB can't be handed back by name,** though README.md says to use several
  calls. With 2,000 ids of 36 characters, all of them got 413, and half got 409 `shares_wall`.
- **A contractor can hold off a rejection.** Ann reported a terrace's middle and held its ends as two jobs, so
  rejecting got 409. Meg took one back, ann claimed it again, and rejecting got 409 again.
- **A rejection can undo a hand-back.** Ann handed back one end, and had it again once the middle was rejected.
- **One contractor can claim the whole city:** 489,055 jobs in under five minutes.
- **A mistaken upload is for good.** The same house under two ids is accepted, and is worth its credit twice.
- **Rounding can part walls that coincide for under 10 cm.** `[[0,0],[30,10],[0,10]]` and
  `[[15.0012,5.0004],[15.0612,5.0204],[16,0],[15,0]]` coincide for 6 cm, and went to ann and bob.
- **A line that was rounded beforehand is a building:** `[[900,0],[910,3.333],[930,10]]` got 201.
- **Walls that the first build missed stay missed.** Its house with a tower on it is still two jobs.
- **A start can leave no manager.** With `FORMER_MANAGER=meg`, and too short a password for her successor, it
  served, and neither could log in. The password that meg chose for a contractor still worked.
- **An upload can hold up other writers for seconds.** 5,000 stacked outlines got 413 after 8.5 s. README.md
  doesn't mention that 400 diagonal sheds of 1,000 corners, 1 m apart, take as long.

Neither file mentions these:

- **A data file that's cut short opens with little warning.** With the 12 MB `data/state.1` cut in half, the
  store logged just that it removed 17 bytes, and served. One contractor's credit had fallen from 3,232 to 1,515.
- **Naming buildings in the wrong place gives up the whole job,** with 204: `hand-back?buildings=b` with no
  body, or a take-back with `{"buildings": ["b"]}`.
- **A huge job can be claimed, but not read again.** For one block of 3,000 outlines of 1,000 corners,
  `GET /jobs/:id` gets 500 `over_cpu`.

## 2027-01-08, of commit a0bbaa8

A second look at the same code, where the first review didn't look. Two more bugs, both in uploads, and
neither loses data or credit. The numbers go on from above, since bugs 1 and 2 are still open.

### What I tried, on the built server

- Cities of 500,000 to 1,000,000 buildings uploaded in random order, and the corners of the map.
- About 110,000 pairs of outlines in whole millimeters, against a separate test of overlapping, coinciding
  and facing. They had spikes, crossings, and corners within 2 cm. No shared wall was missed.
- Each data file removed, emptied or with a bit flipped; the folder linked, or replaced while in use; and
  writes that fail for want of room. Each time it kept the data, or refused to start or to write.
- One `Idempotency-Key` across callers, routes and bodies, and 100,000 keyed claims with 500 MB of memory.
- Hand-back bodies that are chunked, cut off, compressed, or have `buildings` twice.
- Paging with another caller's or another list's `next`, and across a kill. Nobody saw another's reports.
- Several sessions through a logout and a new password, guessed passwords, and odd settings.

### Bug 3: a large city in random order takes ten times as long to upload, and can be refused

With a day of 100, upload these 500,000 terraced houses in 100 calls of 5,000:

```python
import random

def house(i):
    x, y = i % 1000 * 10 + i % 1000 // 100 * 20, i // 1000 * 20
    return {"id": f"{i:036}", "complexity": 1 + i % 20,
            "outline": [[x, y], [x + 10, y], [x + 10, y + 10], [x, y + 10]]}

order = list(range(500_000))
random.Random(1).shuffle(order)
bodies = [{"buildings": [house(i) for i in order[k:k + 5000]]} for k in range(0, 500_000, 5000)]
```

**Right:** 201 for each, since each is within README.md's limits, and no outline is stacked or large. For a
city of this size it gives about 0.2 s an upload, and it asks for no order. An export that's sorted by
UUID is in random order on the map. Without the shuffle, all get 201, in 15 s in all.

**The program:** 150 s in all, and the last call got 413 `over_memory`. Its buildings were accepted in five
calls of 1,000. Other shuffled cities of 500,000:

- Terraces of 50 were all accepted, in 153 s, against 15 s in order. The last call took 5 s.
- Detached houses were all accepted, in 85 s.
- With detached houses, scores of 1 to 3 and a day of 500, the 413s began after 450,000.

### Bug 4: one extra corner on the far side of a house loses a shared wall

It's rare, and like bug 1 it needs a wall that's all but straight. But here the extra corner is on another
edge, 10 m away. With a day of 100, upload this, and have ann and then bob claim with `{}`:

```json
{"buildings": [
  {"id": "house", "complexity": 60,
    "outline": [[0, 0], [0.05, 0.001], [19.999, 0.4], [19.999, 10], [9.9995, 10], [0, 10]]},
  {"id": "next", "complexity": 60, "outline": [[0, 0], [-5, -5], [5, -5], [0.05, 0.001]]}]}
```

**Right:** both outlines have the edge from `[0, 0]` to `[0.05, 0.001]`, so ann gets both and bob gets 409.
See rules 2 and 7 in NOTES.md. The program gives that answer without `[9.9995, 10]`, which is the middle of
the north wall, and also with `[10, 10]` in its place.

**The program:** `shares_wall_with` is empty, ann gets `next`, and bob gets `house`, whichever is listed
first. The saved house has lost `[0.05, 0.001]`, though that needed no rounding.

It can make a wall too. `[[0, 0], [10.001, 10], [20.001, 19.999], [0, 19.999]]` and
`[[10.001, 10], [10.001, 0], [20, 0], [20, 10]]` only meet at a corner, and are two jobs. With
`[5.0005, 19.999]` added to the first one's north wall, they share a wall and are one job.

### For the owner to decide

I saw each of these, and count none as a bug.

- **A wrong `from` silently starts the list again.** With `next` cut short by a character, or a report's id
  in its place, `GET /reports` gave 200 and the first page. A script that adds up pay could count those twice.
- **A new `MANAGER_PASSWORD` is silently ignored** for a manager who exists, and the old one still works.
  README.md says that it's only used the first time, but someone replacing a leaked password gets no warning.
- **Promoting a contractor can leave no manager.** With `FORMER_MANAGER=meg` and a contractor's name in
  `MANAGER_NAME`, it shut meg out, logged a warning and served. The contractor stayed a contractor.
- **A job can be too large to claim.** One block of 9,000 outlines of 1,000 corners was accepted, and claiming
  it got 413 `over_memory`. So did a newcomer's claims with `{}`, though another job was open. 8,500 worked.
- **A line of no width can join buildings.** Two wings that were drawn as one outline, with a line between
  them, shared a wall with a house that the line crossed, 10 m from each.
