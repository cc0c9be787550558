# Notes

## Open questions

- **How much is a day's work, and what does a building pay?** The spec gives no scale for
  complexity. Here one point of complexity is one unit of effort and earns one credit, and the
  operator sets how many points make a day.
- **Does the manager check a model before it's paid?** The spec has no such step, so a contractor's
  report is trusted, and it's final.
- **Is "near their earlier work" a preference or a restriction?** Here it's a preference: the service
  picks the nearest job, but a contractor may ask for any open one.
- **How similar must jobs be?** Squares are cut into equal quarters, so a day is a ceiling and there's
  no floor. In an evenly built trial city, the median job was 0.4 days, and four in five were between
  0.1 and 0.9. A tighter spread would take jobs that aren't squares.
- **What if a new building shares a wall with one in a claimed job?** It could join two contractors'
  work, so the upload is refused, until that neighbor is finished or its job is handed or taken back.
- **Should a split last?** Scores don't change when a square proves hard. So once the contractor's part
  is finished or handed back, the parts that are still open rejoin if they fit in a day.
- **Can an upload be corrected?** The spec doesn't ask for it, so a building can't be changed or removed.

## Rules that must always hold

1. Every unfinished building is in exactly one job, however jobs are split and merged.
2. Unfinished buildings that share a wall are never given to different contractors.
3. Splitting or merging never changes the total credit available.
4. A building is paid for once, in full, to the contractor who held it when it was finished.
5. Nobody but me or a manager can change a job that I hold, or take it from me.
6. No job on offer is more than a day's work, unless shared walls make it impossible to cut.

## Other rules

- Corners are rounded to the millimeter.
- Two buildings share a wall if their edges coincide for any length, or stay within 2 cm for at least
  10 cm. Touching at a corner isn't enough.
- Outlines that overlap count as sharing a wall. Outlines have no holes, so that includes a building
  in another's courtyard.
- A finished building joins nothing, so finishing the middle of a terrace lets its ends be split.
- A job's list of buildings says what's in it. They can reach outside its square.
- A job is never larger than a district, and squares don't rejoin around a claimed one.
- Work that lands in a claimed square is offered as a separate job, so those two squares can overlap.
- Blocks that are centered in the same square meter can be separate jobs with the same square.
- A job keeps its id while it's claimed and worked on. Splitting, merging or handing back makes new
  ids, and the old one gets 404.
- Any job of two or more blocks can be split, whatever its size.
- A contractor's earlier work is the last building that they reported. The nearest job is the one with
  the nearest block, and a tie goes to the older job. A newcomer starts in the westernmost district
  that has open work.
- A contractor can hold any number of jobs, for any length of time.
- A report that names a finished building, or another job's, is refused whole. A building that's
  named twice in one report is paid once.
- Contractors see every job and its holder's id, but not one another's names or credit.
- Managers can't claim jobs. Dismissal is permanent, and leaves earned credit on record.
- A new `DAY_EFFORT` applies to open jobs at the next start, and to claimed ones when they come back.
