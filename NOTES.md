# Notes

## Open questions
- For a cache that spiked first, the last third has to stay within "a quarter of it". Is that a quarter
  of the gain, or of the last size? They only differ if the path doesn't begin at 0. The program takes
  the gain, since otherwise a large path that only wobbles could be said to have risen.
- Should a cache count as filled if it was full at first, was emptied and then refilled in one jump?
  By the owner's rule it doesn't unless it ends higher than it began. So four of them on one line,
  refilled in turn, are accused together and outrank a real leak, against the intent of rules 1 and 2.
  Counting them would also take paths that mostly shrink out of sums, so that bytes which only move
  could look like a leak. The program keeps to the owner's rule.
- Should two large jumps be accused because of a third, tiny rise? A path that gains 64 B in the
  warm-up, and 8 MiB once in each later third, "leaks about 2.0 MiB per snapshot" and outranks a real
  leak. It isn't filled by the owner's rule, which counts a rise of any size.
- Should a spike be kept out of its line's accusation, as a filled path is? Today a path that only
  spiked is summed with the line's leaking paths, and isn't listed apart. It doesn't add to the pace.
- Should a cache count as filled if it rose in three or more intervals, and only stopped during the
  last third? By the owner's rule it usually doesn't, so several on one line or beneath one caller
  can still be accused together, and outrank a real leak. The program keeps to that rule.
- Does a path that was full by the end of the warm-up belong in a sum of filled paths? It takes no
  part in the climb, so it's left out, as it is of any sum, and is listed alone if it's large enough.

## Rules that must always hold
1. A slow, steady leak outranks caches that each fill once, however many, however large, and
   whatever line or caller they share. A filled path, as README.md defines it, is never part of an
   accusation, except as part of one buffer.
2. A one-time spike or jump is never called a leak.
3. No byte is in two findings, so none is blamed again on a caller or anywhere else.
4. With too few snapshots to show a trend, the program says so and accuses nothing.
5. Nothing is ranked unless each snapshot's sizes by traceback add up to its totals by file.
6. Snapshots are compared in the order they were taken, none is dropped without a word, and no file
   is counted twice.
7. With enough snapshots, names that disagree with the times by over 5 seconds are never passed over
   without a word.
8. If one buffer's sum leaks evenly, its line is accused, however many callers add to it.

## Other rules
- Hidden files, and anything that isn't a file, are left out, and the report says so. Any other file
  that doesn't load stops the run, even if there are too few snapshots. So does a link that leaves
  the folder.
- A link to a snapshot that's loaded by its own name, such as "latest", is left out too. Any other two
  names for one file, such as hard links, stop the run, since either could be its place in the series.
- Snapshots with different traceback limits are refused, since their paths can't be compared.
- A path that's missing from a snapshot has 0 bytes there.
- A traceback that was cut at the limit is filed under its outermost remaining frame, and the report
  says that paths were cut.
- Growth is unclear if it has just paused, is slowing, began late, is noisy, or comes in a few
  separate steps. So a dict that leaks nothing but its own table is unclear, and not accused.
- Unless they're one buffer, several paths are only ever one finding if together they climb like a
  steady leak. Such a finding shows the busiest. One line or caller can have both an accusation and a
  sum of filled paths.
- A buffer is taken before its line's filled paths are summed, and before any caller's paths are.
- If a cache allocates on the very same path as a leak, its bytes are in that finding's chart, though
  a single jump doesn't count toward the pace.
- A cache that spiked first is "within a tenth of that by" the snapshot from which it never again fell
  below that mark. Any other rise names the first snapshot that reached it. If either is the last
  snapshot, the report says that it's too early to say more.
- Memory that goes up and down repeatedly without a trend is counted under "everywhere else".
- A chart runs from the series' smallest size to its largest, and not from zero. It has at most 48
  columns, each showing the largest size that it covers.
