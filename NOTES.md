# Notes

## Rules that must always hold

1. Every unfinished building is in exactly one job, however jobs are split and merged.
2. Unfinished buildings that share a wall are never given to different contractors.
3. Splitting or merging never changes the total credit available.
4. A building is paid for once, in full, to the contractor who held it when it was finished.
5. Nobody but me or a manager can change a job that I hold, or take it from me.
6. No job on offer is more than a day's work, unless shared walls make it impossible to cut.

## Other rules

- One point of complexity is one unit of effort, and earns one credit.
- A contractor's report is trusted, and it's final.
- Working near earlier work is a preference: a contractor may ask for any open job.
- Squares are cut into equal quarters, so a day is a ceiling on a job, and there's no floor.
- An upload that shares a wall with a building in a claimed job is refused, until that neighbor is
  finished or its job is handed or taken back.
- A split doesn't change scores. Once the contractor's part is finished or handed back, the parts
  that are still open rejoin if they fit in a day.
- An uploaded building can't be changed or removed.
- Corners are rounded to the millimeter.
- Two buildings share a wall if their edges coincide for any length, or stay within 2 cm for at least
  10 cm. Touching at a corner isn't enough.
- Outlines that overlap count as sharing a wall. Outlines have no holes, so that includes a building
  in another's courtyard.
- A finished building joins nothing, so finishing the middle of a terrace lets its ends be split.
- A job's list of buildings says what's in it. They can reach outside its square.
- A job is never larger than a district, and squares don't rejoin around a claimed one.
- Work that lands in a claimed square is offered as a separate job, so those two squares can overlap.
- Blocks that are centered in the same square meter can be separate jobs with the same square.
- A job keeps its id while it's claimed and worked on. Splitting, merging or handing back makes new
  ids, and the old one gets 404.
- Any job of two or more blocks can be split, whatever its size.
- A contractor's earlier work is the last building that they reported. The nearest job is the one with
  the nearest block, and a tie goes to the older job. A newcomer starts in the westernmost district
  that has open work.
- A contractor can hold any number of jobs, for any length of time.
- A report that names a finished building, or another job's, is refused whole. A building that's
  named twice in one report is paid once.
- Contractors see every job and its holder's id, but not one another's names or credit.
- Managers can't claim jobs. Dismissal is permanent, and leaves earned credit on record.
- A new `DAY_EFFORT` applies to open jobs at the next start, and to claimed ones when they come back.
