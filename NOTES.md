# Notes

## Open questions

- **Is a very blunt corner only a corner?** One of more than about 136° that touches a wall stays
  within 2 cm of it for 10 cm. Here the figures win, so those buildings share a wall.
- **Which side of a bent stretch is measured?** The outside of a bend is longer, and so is a ragged
  wall. Here 10 cm along either outline is enough, since a needless join does less harm.
- **What about an added corner that was rounded before it was uploaded?** If the manager's own
  software has moved it off its edge, by more than 0.0001 mm, here it's a bend. That can change an
  answer that was that near a limit, such as whether two buildings touch. Ignoring all bends of under
  a millimeter would stop that, but would move some real walls.
- **How private is a contractor's credit?** No reply shows it to another contractor. But everyone sees
  each job's holder and credit, so someone who keeps listing the jobs can add up what a holder's id
  earns as their jobs shrink. Here that's allowed. Hiding others' holder ids would stop it.
- **Should a manager be able to remove another, or reset a password?** Here nobody can. A manager who
  leaves keeps their access, and a new `MANAGER_PASSWORD` doesn't change an existing one. A contractor
  who forgets theirs needs a new account. The alternative is a route for each.

## Rules that must always hold

1. Every unfinished building is in exactly one job, however jobs are split and merged.
2. Unfinished buildings that share a wall are never given to different contractors. They share one if
   their outlines overlap, coincide for any length, or stay within 2 cm for at least 10 cm.
3. Splitting or merging never changes the total credit available.
4. A building is paid for once, in full, to the contractor who held it when it was finished.
5. Nobody but me or a manager can change a job that I hold, or take it from me.
6. No job on offer is more than a day's work, unless shared walls make it impossible to cut.
7. Drawing the same outline with more corners on its edges never changes which walls it shares.
8. No upload adds an outline that covers no ground, however many corners are drawn on its edges.

## Other rules

- One point of complexity is one unit of effort, and earns one credit.
- A contractor's report is trusted, and it's final.
- Working near earlier work is a preference: a contractor may ask for any open job.
- Squares are cut into equal quarters, so a day is a ceiling on a job, and there's no floor.
- An upload that shares a wall with a building in a claimed job is refused, until that neighbor is
  finished or its job is handed or taken back.
- A split doesn't change scores. Once the contractor's part is finished or handed back, the parts
  that are still open rejoin if they fit in a day.
- An uploaded building can't be changed or removed.
- Corners are rounded to the millimeter. One that's drawn along an edge is left out of the saved
  outline if that would move it off the edge.
- An outline that covers no ground as it's drawn is refused, even if rounding would open a sliver in it.
- The 10 cm of a shared wall is one unbroken stretch. It may go around corners, and begin and end
  anywhere on a wall. Meeting at a corner isn't enough.
- A stretch is measured between the first and last places where it faces the neighbor, which is where
  the neighbor is within 2 cm straight out.
- A building covers all the ground that its outline goes around, once or more. So one in another's
  courtyard overlaps it, unless that outline goes in and around the courtyard the opposite way.
- Two buildings are compared once, when the later one is uploaded. Saved walls aren't looked for again.
- A finished building joins nothing, so finishing the middle of a terrace lets its ends be split.
- A job's list of buildings says what's in it. They can reach outside its square.
- A claimed job keeps its square, even if all that's left of it lies outside. When it's handed back,
  each block goes to the square that it's now centered in.
- A job is never larger than a district, and squares don't rejoin around a claimed one.
- Work that lands in a claimed square is offered as a separate job, so those two squares can overlap.
- Blocks that are centered in the same square meter can be separate jobs with the same square.
- A job keeps its id while it's claimed and worked on. Splitting, merging or handing back makes new
  ids, and the old one gets 404.
- Any job of two or more blocks can be split, whatever its size.
- A contractor's earlier work is the last building that they reported. The nearest job is the one with
  the nearest block, and a tie goes to the older job. A newcomer starts in the westernmost district
  that has open work.
- A contractor can hold any number of jobs, for any length of time.
- A report that names a finished building, or another job's, is refused whole. A building that's
  named twice in one report is paid once.
- Contractors see every job and its holder's id, but not one another's names or credit.
- Managers can't claim jobs. Dismissal is permanent, and leaves earned credit on record.
- A dismissal shuts the contractor out first, and takes back up to 1,000 buildings, or one job, at a
  time. If it's interrupted, some jobs can stay in their name until the manager sends it again.
- A new `DAY_EFFORT` applies to open jobs at the next start, and to claimed ones when they come back.
