# Notes

## Open questions
- May the line across a long spike turn a jump into a leak? By the ticket's words, it would for about
  1 in 50 noisy caches that overshoot as they fill, in 48 snapshots. That breaks rule 2, so for now
  such an accusation needs a side that leaks, and is otherwise unclear, "with setbacks".
- Which words should a rise get that keeps rising, but isn't "slowing down"? The ticket only says
  that it's unclear. For now it "kept" its bytes "after the warm-up, most of it lately".

## Rules that must always hold
1. A slow, steady leak outranks caches that each fill once, however many, however large, and
   whatever line or caller they share. A filled path, as README.md defines it, is never part of an
   accusation, except as part of one buffer.
2. A one-time spike or jump is never called a leak.
3. No byte is in two findings, so none is blamed again on a caller or anywhere else.
4. With too few snapshots to show a trend, the program says so and accuses nothing.
5. Nothing is ranked unless each snapshot's sizes by traceback add up to its totals by file.
6. Snapshots are compared in the order they were taken, none is dropped without a word, and no file
   is counted twice.
7. With 6 or more snapshots in order of name, skipped or not, one that was modified over 5 seconds
   before the one just ahead of it is never passed over without a word. So `--from` never takes away
   that warning.
8. If one buffer's sum leaks evenly, its line is accused, however many callers add to it.
9. If an own line's unfilled paths leak evenly together, leaving out those in the findings that are
   kept for buffers, one accusation headed by that line has all of them that change after the warm-up.
10. Whatever the prefixes, a path that leaks evenly, or would but for one spike, is accused, and the
    other rules hold. Without `--mine`, no path has an own line, and the report says nothing of them.
11. With `--from`, the findings are exactly those of a folder that holds only that snapshot and the
    later ones. The earlier ones are never loaded. Without `--from`, none is skipped.
12. A path that jumped and has fallen since is never accused, alone or in any sum but a buffer's,
    unless a side of it is a steady leak or it leaks evenly beneath a spike.

## Other rules
- Hidden files, and anything that isn't a file, are left out, and the report says so. Any other file
  in the series that doesn't load stops the run, even if there are too few snapshots. So does a link
  that leaves the folder.
- A link to a snapshot that's loaded or skipped by its own name, such as "latest", is left out too. Any
  other two names for one file, such as hard links, stop the run, since either could be its place in
  the series. But if `--from` skips both, each just counts as skipped.
- "Too few snapshots" is followed by what was skipped, then what was left out, and then any warning on
  order. A full report has them in that order too.
- A series with different traceback limits is refused, since its paths can't be compared.
- A path that's missing from a snapshot has 0 bytes there.
- A traceback that was cut at the limit is filed under its outermost remaining frame, and the report
  says that paths were cut.
- A spike's height is how far its peak stands above both of its neighbors. Of equally tall ones, the
  one that ends first is discounted, and then the shortest. It may begin in the warm-up, and the line
  across it is rounded down to whole bytes.
- Each side of a jump is judged by all the rules, with its own warm-up, spike and jump. A side that
  leaks only lets an accusation stand, and doesn't make one.
- A jump only "rose once" if its last size is at least `--min-growth` above its first.
- Whether a rise that keeps rising is "slowing down" goes by the sizes at the ends of each third. But
  what it "kept" is measured as for other unclear growth, without one jump and one spike, and so may
  be far less than it rose. A rise that ran into the last snapshot still "rose once".
- Growth is unclear if it has just paused, is slowing, began late, is noisy, or comes in a few
  separate steps. So a dict that leaks nothing but its own table is unclear, and not accused.
- Unless they're one buffer or share an own line, several paths are only ever one finding if together
  they climb like a steady leak. One line or caller can have both an accusation and a sum of filled
  paths.
- A sum shows its busiest path, which is the one that kept the most after the warm-up, and then the one
  that grew the most after it. In an own line's sum, a tie goes to the larger last size less first.
- A path that only spiked is summed into its line's or own line's accusation, and isn't listed apart,
  unless that has just the paths that leak by themselves. It doesn't add to the pace.
- A path that doesn't change after the warm-up is left out of any sum but a buffer's, or that of an
  own line's filled paths. Otherwise it's listed alone if it's large enough.
- Beneath a caller, any filled path that isn't listed alone is summed, even a large one.
- A buffer is taken before its line's filled paths are summed, and before any caller's paths are.
- If a cache allocates on the very same path as a leak, its bytes are in that finding's chart, though
  a single jump doesn't count toward the pace.
- A cache that spiked first is "within a tenth of that by" the snapshot from which it never again fell
  below that mark. Any other rise names the first snapshot that reached it. If either is the last
  snapshot, the report says that it's too early to say more.
- Memory that goes up and down repeatedly without a trend is counted under "everywhere else".
- A chart runs from the series' smallest size to its largest, and not from zero. It has at most 48
  columns, each showing the largest size that it covers.
