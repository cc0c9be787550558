# Notes

## Open questions

None.

## Rules that must always hold

1. Every unfinished building is in exactly one job, however jobs are split and merged, and whatever
   is rejected.
2. Unfinished buildings that share a wall are in the same job, so they're never given to different
   contractors. They share one if their outlines overlap, coincide for any length, or stay within 2 cm
   for at least 10 cm.
3. Available and earned credit add up to what was uploaded. Splitting, merging or handing back never
   changes the total credit available.
4. However often it's rejected and redone, a finished building has exactly one report that isn't rejected,
   and an unfinished one has none. That report earns its full score, for the contractor who held it.
5. Only a manager decides a report. A decided report never changes or disappears, so nobody's accepted
   credit ever falls.
6. Only its holder or a manager can change a claimed job, or take it away.
7. No job on offer is more than a day's work, unless shared walls make it impossible to cut.
8. Until something is claimed, the order in which a city is uploaded never changes which buildings are
   offered together.
9. No upload adds an outline that covers no ground. Drawing more corners on an outline's edges never
   gets such an outline accepted, and never changes which walls an outline shares. README.md says what
   counts as a bend, where the numbers can't settle that.
10. A hand-back or take-back that names buildings never gives up one that it didn't name, and one that's
    refused changes nothing.
11. Handing back, resetting a password or shutting out a manager changes no report, nobody's credit and
    nobody's place of earlier work. The last two change no job either.
12. Someone who has been shut out, manager or contractor, can never again use any route that needs
    signing in.

## Other rules

### Uploads and outlines

- An upload that shares a wall with a building in a claimed job is refused, until that neighbor is
  finished, handed back or taken back.
- If several buildings of an upload have a taken id or adjoin a claimed job, the refusal names the first.
- An outline in whole millimeters keeps just its own bends, however slight, whatever is added on its edges.
- A bend that's between millimeters, or is next to one that is, has to be more than 0.0001 mm off the edge
  between the corners on either side. Otherwise one of those can take its place, and move the wall by up
  to 1 mm.
- An extra corner that was rounded beforehand is a bend, if that moved it off its edge by README.md's rule.
- A corner that isn't a bend is left out of the saved outline only if rounding would move it off its edge.
- An outline covers no ground if it goes back over every stretch as often as it goes forward. If any corner
  is between millimeters, ground within 0.0001 mm of an edge doesn't count, and a sliver under 0.001 mm wide
  may be refused as a line. Buildings that are already saved aren't tested again.
- An outline that covers no ground as it's drawn is refused, even if rounding would open a sliver in it.
  One of over 1,000 bends, which fits only because rounding merges some, is judged just as it's rounded.

### Shared walls

- The 10 cm of a shared wall may go around corners, and begin and end anywhere on an edge. 10 cm along
  either outline is enough. It's measured between the first and last places where the outline faces the
  neighbor, which is where the neighbor is within 2 cm straight out.
- Meeting at a corner isn't sharing a wall, unless the corner is so blunt (over about 136°) that it
  stays within 2 cm for 10 cm.
- A building covers all the ground that its outline goes around, once or more. So one in another's
  courtyard overlaps it, unless that outline goes in and around the courtyard the opposite way.
- Two buildings are compared once, when the later one is uploaded.
- A finished building joins nothing, so finishing the middle of a terrace lets its ends be split.

### Jobs and squares

- Squares are cut into equal quarters, so a day is a ceiling on a job, and there's no floor.
- A job's square is never larger than a district, and squares don't rejoin around a claimed one.
- A job's list of buildings says what's in it. They can reach outside its square, and a claimed job keeps
  its square even if all that's left of it lies outside. When it's handed back, each block goes to the
  square that it's now centered in.
- Squares can overlap. Work that lands in a claimed square is offered as a separate job, and blocks that
  are centered in the same square meter can be separate jobs with the same square.
- A job keeps its id while it's claimed and worked on. Splitting, merging or handing back all of it makes
  new ids, and the old one gets 404.
- Once a contractor's part of a split job is finished or handed back, the parts that are still open
  rejoin if they fit in a day.
- A new `DAY_EFFORT` applies to open jobs at the next start, and to claimed ones when they come back.

### Claiming and handing back

- A contractor's earlier work is the last building that they reported. The nearest job is the one with
  the nearest block, and a tie goes to the older job. A newcomer starts in the westernmost district
  that has open work.
- A contractor can hold any number of jobs, for any length of time.
- A hand-back whose `buildings` is null is of the whole job. One with a list gets 200, or 409 `not_in_job` for
  the first id that isn't an unfinished building of the job. An empty list or any other body gets 400.
- A take-back with any body but none or `{}` gets 400. So does a hand-back or take-back with any query
  parameter, but a `?` with nothing after it isn't one.
- A hand-back or take-back checks the caller's role first, then the query and the body, then the job and
  its holder, then every id, and walls last. `shares_wall` names the first id whose block is only partly
  named.

### Reports and reviews

- One point of complexity is one unit of effort, and earns one credit.
- A call that reports a finished building, or another job's, is refused whole. A building that's
  named twice in one call gets one report.
- Reports are listed in the order that they were made, even if the clock was set back in between. Those
  from one call have a fixed order, which needn't be the order that it named them in.
- A filter of reports that's empty, as in `?building=`, is the same as none.
- A review's first id that's unknown or decided gets 409 `no_such_report` or `already_decided`.
- A repeated id counts toward a review's 1,000, and a refusal names its first place in the list.
- A reason's characters are Unicode code points. It's kept as it was sent, even if it's only spaces.
- Old data gets its reports before anything is served. If that start is stopped, the next one carries on.
- Whoever had a report rejected may claim that building and report it again.

### Accounts and retries

- A dismissal ignores its body and query, and leaves earned credit on record.
- A dismissal shuts the contractor out first, and takes back up to 1,000 buildings, or one job, at a
  time. If it's interrupted, some jobs can stay in their name until the manager sends it again.
- A start fails if `FORMER_MANAGER` isn't a manager's name, or is the same account as `MANAGER_NAME`. It then
  shuts nobody out, and adds no manager. An empty one is the same as none.
- `FORMER_MANAGER` can shut out the last manager.
- A retry with an `Idempotency-Key` gets 409 `already_done` if the first reply was too large to keep.
