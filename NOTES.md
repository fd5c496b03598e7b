# Notes

## Open questions
- A snapshot doesn't record when it was taken. The program takes the series to be evenly spaced, and
  to come from one run of one process. It doesn't notice a restart.
- A cache that's still filling evenly at the last snapshot can't be told from a leak by its sizes,
  and is reported as one.
- Many small rises at one allocating line, through different callers, are taken for one leak if
  together they're steady. Rises of `--min-growth` or more at different lines are taken for separate
  caches, even if their caller's total climbs steadily.

## Rules that must always hold
1. A slow, steady leak outranks a cache that fills once and levels off, however large the cache is.
2. A one-time spike or jump is never called a leak.
3. The same bytes are never blamed twice, on a caller or anywhere else.
4. With too few snapshots to show a trend, the program says so and accuses nothing.
5. Nothing is ranked unless each snapshot's sizes by traceback add up to its totals by file.
6. Snapshots are compared in the order they were taken, and none is dropped without a word.

## Other rules
- Hidden files, and anything that isn't a file, are left out, and the report says so. Any other file
  that doesn't load stops the run, even if there are too few snapshots. So does a link that leaves
  the folder.
- Snapshots with different traceback limits are refused, since their paths can't be compared.
- A path that's missing from a snapshot has 0 bytes there.
- A traceback that was cut at the limit is filed under its outermost remaining frame, and the report
  says that paths were cut.
- Growth is unclear if it has just paused, is slowing, began late, is noisy, or comes in a few
  separate steps. So a dict that leaks nothing but its own table is unclear, and not accused.
- Several paths are only ever blamed together for a steady leak. Such a finding shows the busiest.
  If a cache allocates on the same path or line as a leak, its bytes may be in that finding's chart,
  though a single jump doesn't count toward the pace.
- Memory that goes up and down repeatedly without a trend is counted under "everywhere else".
- A chart runs from the series' smallest size to its largest, and not from zero. It has at most 48
  columns, each showing the largest size that it covers.
