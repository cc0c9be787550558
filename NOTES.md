# Notes

## Open questions

None.

## Rules that must always hold

1. Every unfinished building is in exactly one job, however jobs are split and merged, and whatever
   is rejected. That job has all the unfinished buildings that it shares a wall with.
2. Unfinished buildings that share a wall are never given to different contractors. They share one if
   their outlines overlap, coincide for any length, or stay within 2 cm for at least 10 cm.
3. Splitting or merging never changes the total credit available. Available and earned credit add up to
   what was uploaded.
4. However often it's rejected and redone, a finished building has exactly one report that isn't rejected,
   and an unfinished one has none. That report earns its full score, for the contractor who held it.
5. Nobody but me or a manager can change a job that I hold, or take it from me.
6. No job on offer is more than a day's work, unless shared walls make it impossible to cut.
7. Drawing the same outline with more corners on its edges never changes which walls it shares.
   README.md says what counts as a bend, where the numbers can't settle that.
8. No upload adds an outline that covers no ground, however many corners are drawn on its edges.
9. Someone who has been shut out, manager or contractor, can never again use any route that needs
   signing in.
10. Resetting a password or shutting out a manager changes no job and nobody's credit.
11. Only a manager decides a report. A decided report never changes or disappears, so nobody's accepted
    credit ever falls.
12. Handing back changes no report, nobody's credit and nobody's place of earlier work. The total credit
    available stays the same.
13. A hand-back or take-back that's refused changes nothing.
14. A hand-back or take-back that names buildings never gives up one that it didn't name. So handing back
    part of a terrace gets 409 `shares_wall`.
15. Until something is claimed, the order in which a city is uploaded never changes which buildings are
    offered together.

## Other rules

- One point of complexity is one unit of effort, and earns one credit.
- Reports are listed in the order that they were made, even if the clock was set back in between. Those
  from one call have a fixed order, which needn't be the order that it named them in.
- A filter of reports that's empty, as in `?building=`, is the same as none.
- A repeated id counts toward a review's 1,000, and a refusal names its first place in the list.
- A reason's characters are Unicode code points. It's kept as it was sent, even if it's only spaces.
- Whoever had a report rejected may claim that building and report it again.
- Working near earlier work is a preference: a contractor may ask for any open job.
- Squares are cut into equal quarters, so a day is a ceiling on a job, and there's no floor.
- An upload that shares a wall with a building in a claimed job is refused, until that neighbor is
  finished, handed back or taken back.
- If several buildings of an upload have a taken id or adjoin a claimed job, the refusal names the first.
- A split doesn't change scores. Once the contractor's part is finished or handed back, the parts
  that are still open rejoin if they fit in a day.
- An uploaded building can't be changed or removed.
- A corner that isn't a bend is left out of the saved outline only if rounding would move it off its edge.
- An outline that covers no ground as it's drawn is refused, even if rounding would open a sliver in it.
  One of over 1,000 bends, which fits only because rounding merges some, is judged just as it's rounded.
- The 10 cm of a shared wall is one unbroken stretch. It may go around corners, and begin and end
  anywhere on a wall. 10 cm along either outline is enough.
- Meeting at a corner isn't sharing a wall, unless the corner is so blunt (over about 136°) that it
  stays within 2 cm for 10 cm.
- A stretch is measured between the first and last places where it faces the neighbor, which is where
  the neighbor is within 2 cm straight out.
- A building covers all the ground that its outline goes around, once or more. So one in another's
  courtyard overlaps it, unless that outline goes in and around the courtyard the opposite way.
- Two buildings are compared once, when the later one is uploaded. Saved walls aren't looked for again.
- A finished building joins nothing, so finishing the middle of a terrace lets its ends be split.
- A job's list of buildings says what's in it. They can reach outside its square.
- A claimed job keeps its square, even if all that's left of it lies outside. When it's handed back,
  each block goes to the square that it's now centered in.
- A job is never larger than a district, and squares don't rejoin around a claimed one.
- Work that lands in a claimed square is offered as a separate job, so those two squares can overlap.
- Blocks that are centered in the same square meter can be separate jobs with the same square.
- A job keeps its id while it's claimed and worked on, even if some of it is handed back. Splitting,
  merging or handing back all of it makes new ids, and the old one gets 404.
- A hand-back or take-back checks the caller's role first, then the query and the body, then the job and
  its holder, then every id, and walls last. `shares_wall` names the first id whose block is only partly
  named. A `?` with nothing after it isn't a query.
- A hand-back with an unknown field gets 400, so a misspelled `buildings` can't give up the whole job.
- A building that I handed back returns to my job if it's still open when a rejection joins the two.
- Any job of two or more blocks can be split, whatever its size.
- A contractor's earlier work is the last building that they reported. The nearest job is the one with
  the nearest block, and a tie goes to the older job. A newcomer starts in the westernmost district
  that has open work.
- A contractor can hold any number of jobs, for any length of time.
- A call that reports a finished building, or another job's, is refused whole. A building that's
  named twice in one call gets one report.
- Contractors see every job and its holder's id, but not one another's names or credit.
- Managers can't claim jobs. Dismissal is permanent, and leaves earned credit on record.
- A dismissal shuts the contractor out first, and takes back up to 1,000 buildings, or one job, at a
  time. If it's interrupted, some jobs can stay in their name until the manager sends it again.
- A new `DAY_EFFORT` applies to open jobs at the next start, and to claimed ones when they come back.
- An empty `FORMER_MANAGER` is the same as none. A start that refuses one adds no manager either.
- `FORMER_MANAGER` can shut out the last manager. A start with a new `MANAGER_NAME` then adds another.
- A contractor's password that a former manager chose still works, until it's changed or reset.
