# Notes
README.md defines the terms that are used here. There are no open questions about the spec.

## Rules that must always hold
1. A slow, steady leak outranks caches that each fill once, however many, however large, and
   whatever line or caller they share. So a filled path is never accused, alone or in any sum but a
   buffer's. Nor is a path that jumped and has fallen since, unless a side of it is a steady leak or
   it leaks evenly beneath a spike.
2. A one-time spike or jump is never called a leak.
3. An even leak is always accused, whatever the prefixes:
   - A path is accused if it leaks evenly, or would but for one spike.
   - A buffer's line is accused if its sum leaks evenly, however many callers add to it.
   - If an own line's unfilled paths leak evenly together, leaving out those in the findings that
     are kept for buffers, one accusation headed by that line has all of them that change after the
     warm-up.
4. No byte is in two findings, so none is blamed again on a caller or anywhere else.
5. With too few snapshots to show a trend, the program says so and accuses nothing.
6. Nothing is ranked unless each snapshot's sizes by traceback add up to its totals by file.
7. Snapshots are compared in the order they were taken, none is dropped without a word, and no file
   is counted twice. So with 6 or more in order of name, skipped or not, the report warns if one was
   modified over 5 seconds before the one just ahead of it.
8. With `--from`, the findings are exactly those of a folder that holds only that snapshot and the
   later ones. The earlier ones are never loaded.

## Other rules
**The folder**
- A file in the series that doesn't load stops the run, even if there are too few snapshots.
- Two names for one file, such as hard links, each just count as skipped if `--from` skips both.
- The report says what was skipped, then what was left out, and then gives any warning on order.
  It does so after "Too few snapshots" too.
- A path that's missing from a snapshot has 0 bytes there.
- A traceback that was cut at the limit is filed under its outermost remaining frame, and the report
  says that paths were cut.

**The trend**
- Growth is unclear if it has just paused, is slowing, began late, is noisy, or comes in a few
  separate steps. So a dict that leaks nothing but its own table is unclear, and not accused.
- Memory that goes up and down repeatedly without a trend is counted under "everywhere else".
- A spike's height is how far its peak stands above both of its neighbors. Of equally tall ones, the
  one that ends first is discounted, and then the shortest. It may begin in the warm-up, and the line
  across it is rounded down to whole bytes.
- Each side of a jump is judged by all the rules, with its own warm-up, spike and jump. A side that
  leaks only lets an accusation stand, and doesn't make one.
- A jump only "rose once" if its last size is at least `--min-growth` above its first.
- A rise that keeps rising, and isn't "slowing down", kept "most of it lately". That choice goes by
  the sizes at the ends of each third. But what it "kept" is measured as for other unclear growth,
  without one jump and one spike, and so may be far less than it rose.
- If a cache allocates on the very same path as a leak, its bytes are in that finding's chart, though
  a single jump doesn't count toward the pace.

**Sums**
- A buffer is taken before its line's filled paths are summed, and before any caller's paths are.
- One line or caller can have both an accusation and a sum of filled paths.
- A sum shows its busiest path, which is the one that kept the most after the warm-up, and then the one
  that grew the most after it. In an own line's sum, a tie goes to the larger last size less first.
- A path that only spiked is summed into its line's or own line's accusation, and isn't listed apart,
  unless that has just the paths that leak by themselves. It doesn't add to the pace.
- A path that doesn't change after the warm-up is left out of any sum but a buffer's, or that of an
  own line's filled paths. Otherwise it's listed alone if it's large enough.
- Beneath a caller, any filled path that isn't listed alone is summed, even a large one.

**The report**
- A cache that spiked first is "within a tenth of that by" the snapshot from which it never again fell
  below that mark. Any other rise names the first snapshot that reached it. If either is the last
  snapshot, it "rose once" even if it keeps rising, and the report says that it's too early to say
  more.
- A chart runs from the series' smallest size to its largest, and not from zero. It has at most 48
  columns, each showing the largest size that it covers.
