# Notes

## Open questions

- **Should the last manager be protected from `FORMER_MANAGER`?** Here they can be shut out, if
  `MANAGER_NAME` is unset or adds nobody. A start with a new name then adds another. The alternative
  is to refuse a start that would leave no manager who can log in.
- **What about the contractors' passwords that a former manager chose?** Here they still work, so that
  manager can sign in as a contractor until the password is changed or reset. The alternative is to
  make contractors choose their own at their first login.

## Rules that must always hold

1. Every unfinished building is in exactly one job, however jobs are split and merged.
2. Unfinished buildings that share a wall are never given to different contractors. They share one if
   their outlines overlap, coincide for any length, or stay within 2 cm for at least 10 cm.
3. Splitting or merging never changes the total credit available.
4. A building is paid for once, in full, to the contractor who held it when it was finished.
5. Nobody but me or a manager can change a job that I hold, or take it from me.
6. No job on offer is more than a day's work, unless shared walls make it impossible to cut.
7. Drawing the same outline with more corners on its edges never changes which walls it shares.
8. No upload adds an outline that covers no ground, however many corners are drawn on its edges.
9. Someone who has been shut out, manager or contractor, can never again use any route that needs
   signing in.
10. Resetting a password or shutting out a manager changes no job and nobody's credit.

## Other rules

- One point of complexity is one unit of effort, and earns one credit.
- A contractor's report is trusted, and it's final.
- Working near earlier work is a preference: a contractor may ask for any open job.
- Squares are cut into equal quarters, so a day is a ceiling on a job, and there's no floor.
- An upload that shares a wall with a building in a claimed job is refused, until that neighbor is
  finished or its job is handed or taken back.
- A split doesn't change scores. Once the contractor's part is finished or handed back, the parts
  that are still open rejoin if they fit in a day.
- An uploaded building can't be changed or removed.
- Corners are rounded to the millimeter. One that's drawn along an edge is left out of the saved
  outline if that would move it off the edge. One that's uploaded more than 0.0001 mm off its edge,
  as when it was rounded beforehand, is a bend.
- An outline that covers no ground as it's drawn is refused, even if rounding would open a sliver in it.
  One of over 1,000 bends, which fits only because rounding merges some, is judged just as it's rounded.
- The 10 cm of a shared wall is one unbroken stretch. It may go around corners, and begin and end
  anywhere on a wall. 10 cm along either outline is enough.
- Meeting at a corner isn't sharing a wall, unless the corner is so blunt (over about 136°) that it
  stays within 2 cm for 10 cm.
- A stretch is measured between the first and last places where it faces the neighbor, which is where
  the neighbor is within 2 cm straight out.
- A building covers all the ground that its outline goes around, once or more. So one in another's
  courtyard overlaps it, unless that outline goes in and around the courtyard the opposite way.
- Two buildings are compared once, when the later one is uploaded. Saved walls aren't looked for again.
- A finished building joins nothing, so finishing the middle of a terrace lets its ends be split.
- A job's list of buildings says what's in it. They can reach outside its square.
- A claimed job keeps its square, even if all that's left of it lies outside. When it's handed back,
  each block goes to the square that it's now centered in.
- A job is never larger than a district, and squares don't rejoin around a claimed one.
- Work that lands in a claimed square is offered as a separate job, so those two squares can overlap.
- Blocks that are centered in the same square meter can be separate jobs with the same square.
- A job keeps its id while it's claimed and worked on. Splitting, merging or handing back makes new
  ids, and the old one gets 404.
- Any job of two or more blocks can be split, whatever its size.
- A contractor's earlier work is the last building that they reported. The nearest job is the one with
  the nearest block, and a tie goes to the older job. A newcomer starts in the westernmost district
  that has open work.
- A contractor can hold any number of jobs, for any length of time.
- A report that names a finished building, or another job's, is refused whole. A building that's
  named twice in one report is paid once.
- Contractors see every job and its holder's id, but not one another's names or credit.
- Managers can't claim jobs. Dismissal is permanent, and leaves earned credit on record.
- A dismissal shuts the contractor out first, and takes back up to 1,000 buildings, or one job, at a
  time. If it's interrupted, some jobs can stay in their name until the manager sends it again.
- A new `DAY_EFFORT` applies to open jobs at the next start, and to claimed ones when they come back.
- An empty `FORMER_MANAGER` is the same as none. A start that refuses one adds no manager either.
