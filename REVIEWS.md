# Reviews

## 2027-01-08, of commit 2260978

Two bugs, both in uploads of outlines with extra corners on their edges. Both are rare: they showed only
where a wall has a very slight bend, with extra corners near it. I found none in hand-backs, reviews,
credit or access.

### What I tried, on the built server

- 40 random runs of 250 steps against a separate model: uploads, nearest claims, reports, splits, whole and
  partial hand-backs, take-backs, reviews, paging, and restarts with a new day.
- Six contractors and two reviewers at once, through ten kills, retrying with `Idempotency-Key`. Every
  building was accounted for, and everyone's credit matched their receipts.
- Strangers, wrong roles, a claim whose body arrives after a dismissal, and odd bodies, ids, names and filters.
- Data from two earlier builds, a second server on the same data, and a dismissal that's killed partway.
- 500,000 buildings, with every job claimed; 100,000 districts; a block of 80,000; outlines of 1,000 corners.
- About 140,000 random drawings with extra corners on their edges, in small coordinates and in UTM.

### Bug 1: two extra corners lose a shared wall, and two contractors get its sides

With a day of 100, upload this, and have ann and then bob claim with `{}`:

```json
{"buildings": [
  {"id": "house", "complexity": 60, "outline": [[515000, 5819700], [515012.274713, 5819705.202792],
    [515012.287, 5819705.208], [515012.298466, 5819705.21286], [515023.753, 5819710.068],
    [515000, 5819710.068]]},
  {"id": "next", "complexity": 60, "outline": [[515007.393, 5819703.112], [515011.701, 5819704.938],
    [515011.701, 5819695], [515007.393, 5819695]]}]}
```

**Right:** they share a wall, so ann gets both and bob gets 409. They face each other 19.9 mm apart for
4.7 m. The house's second and fourth corners are exactly on its edges, and without them the program gives
that answer. Its third is 0.004 mm off straight, which NOTES.md counts as a bend. See rules 2 and 7 there.

**The program:** `shares_wall_with` is empty, ann gets `house`, and bob gets `next`, whichever is uploaded
first. The saved house has the corner `[515012.298, 5819705.213]`, and has lost `[515012.287, 5819705.208]`.
The wall moves by under a millimeter, so it takes a neighbor that's that near a limit.

### Bug 2: two extra corners get a line accepted as a building, and paid for

```json
{"buildings": [{"id": "line", "complexity": 60, "outline": [[520000, 5802200],
  [520010.03464, 5802205.16582], [520010.136, 5802205.218], [520010.154716, 5802205.227635],
  [520028.852, 5802214.853], [520010.136, 5802205.218]]}]}
```

**Right:** 400 `no_area`, by rule 8 in NOTES.md. The outline goes out along a slightly bent line, and comes
back the same way. Its second and fourth corners are exactly on its edges, and without them it gets 400.

**The program:** 201. Ann claimed it, reported it and earned 60, and it can't be removed. Evenly spaced
corners can do it too: `[[507000, 5801600], [507009.969, 5801604.421], [507037.346, 5801616.562],
[507009.969, 5801604.421]]` got 201 with each edge cut into `floor(length / 0.1)` equal parts.

### For the owner to decide

I saw each of these, and count none as a bug. The first group follows from README.md and NOTES.md.

- **One house of a terrace can't be handed back** (409 `shares_wall`), so the ticket's church stays if it
  adjoins an unfinished house. This is the open question in NOTES.md.
- **A block whose ids pass 64 KiB can't be handed back by name,** though README.md says to use several
  calls. With 2,000 ids of 36 characters, all of them got 413, and half got 409 `shares_wall`.
- **A contractor can hold off a rejection.** Ann reported a terrace's middle and held its ends as two jobs, so
  rejecting got 409. Meg took one back, ann claimed it again, and rejecting got 409 again.
- **A rejection can undo a hand-back.** Ann handed back one end, and had it again once the middle was rejected.
- **One contractor can claim the whole city:** 489,055 jobs in under five minutes.
- **A mistaken upload is for good.** The same house under two ids is accepted, and is worth its credit twice.
- **Rounding can part walls that coincide for under 10 cm.** `[[0,0],[30,10],[0,10]]` and
  `[[15.0012,5.0004],[15.0612,5.0204],[16,0],[15,0]]` coincide for 6 cm, and went to ann and bob.
- **A line that was rounded beforehand is a building:** `[[900,0],[910,3.333],[930,10]]` got 201.
- **Walls that the first build missed stay missed.** Its house with a tower on it is still two jobs.
- **A start can leave no manager.** With `FORMER_MANAGER=meg`, and too short a password for her successor, it
  served, and neither could log in. The password that meg chose for a contractor still worked.
- **An upload can hold up other writers for seconds.** 5,000 stacked outlines got 413 after 8.5 s. README.md
  doesn't mention that 400 diagonal sheds of 1,000 corners, 1 m apart, take as long.

Neither file mentions these:

- **A data file that's cut short opens with little warning.** With the 12 MB `data/state.1` cut in half, the
  store logged just that it removed 17 bytes, and served. One contractor's credit had fallen from 3,232 to 1,515.
- **Naming buildings in the wrong place gives up the whole job,** with 204: `hand-back?buildings=b` with no
  body, or a take-back with `{"buildings": ["b"]}`.
- **A huge job can be claimed, but not read again.** For one block of 3,000 outlines of 1,000 corners,
  `GET /jobs/:id` gets 500 `over_cpu`.
