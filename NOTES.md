# Notes

## Open questions
- A snapshot doesn't record when it was taken. The program takes the series to be evenly spaced, and
  to come from one run of one process. It doesn't notice a restart.
- A cache that's still filling evenly at the last snapshot can't be told from a leak by its sizes,
  and is reported as one.

## Rules that must always hold
1. A slow, steady leak outranks a cache that fills once and levels off, however large the cache is.
2. A one-time spike or jump is never called a leak.
3. The same bytes are never blamed twice, on a caller or anywhere else.
4. With too few snapshots to show a trend, the program says so and accuses nothing.
5. Nothing is ranked unless each snapshot's sizes by traceback add up to its totals by file.
6. Snapshots are compared in the order they were taken, and none is dropped without a word.
