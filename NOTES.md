# Notes

## Open questions

- **How much is a day's work, and what does a building pay?** The spec gives no scale for
  complexity. Here one point of complexity is one unit of effort and earns one credit, and the
  operator sets how many points make a day.
- **Does the manager check a model before it's paid?** The spec has no such step, so a contractor's
  report is trusted, and it's final.
- **Is "near their earlier work" a preference or a restriction?** Here it's a preference: the service
  picks the nearest job, but a contractor may ask for any open one.

## Rules that must always hold

1. Every unfinished building is in exactly one job, however jobs are split and merged.
2. Unfinished buildings that share a wall are never given to different contractors.
3. Splitting or merging never changes the total credit available.
4. A building is paid for once, in full, to the contractor who held it when it was finished.
5. Nobody but me or a manager can change a job that I hold, or take it from me.
6. No job on offer is more than a day's work, unless shared walls make it impossible to cut.
