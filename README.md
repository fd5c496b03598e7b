# leakrank

Reads a folder of Python `tracemalloc` snapshots, and ranks the call paths that keep growing. Steady
leaks come first, apart from caches that level off and one-time spikes.

**Use only your own snapshots.** Loading one unpickles it, which can run code.

## Running it
Build it with `stet build`, which needs Python 3.11 or later. That writes tmp/main, and
tmp/main.foreign, which has to stay beside it. To try it on a service with planted leaks:

    python3 test/leaky_service.py tmp/snapshots
    tmp/main tmp/snapshots

Each finding looks like this, but with whole file paths:

    2. leaky_service.py:20 leaks about 565 B per snapshot
       ▁▁▂▃▃▄▅▆▆▇██  589 B to 6.7 KiB
       It rose in 11 of 11 intervals, and never fell.
       What it never gave back kept climbing after the warm-up, and hasn't leveled off.
       Call path, outermost first:
         leaky_service.py:61
         leaky_service.py:56
         leaky_service.py:47
         leaky_service.py:41
         leaky_service.py:20

In your own service, call `tracemalloc.start(25)` once, and then
`tracemalloc.take_snapshot().dump(f"snapshots/{hour}.snap")` at even intervals. It takes 6 snapshots
to show a trend, and 9 or more to tell one well from noise.

| Option | |
|-|-|
| `--suffix TEXT` | Load only the files whose names end in this. |
| `--by-time` | Order by modification time. Otherwise it's by name, with 9 before 10. |
| `--from NAME` | Begin at the snapshot with this file name, and skip those before it. |
| `--top N` | Show this many findings of each kind (5). |
| `--min-growth BYTES` | Ignore less growth than this (1024). |
| `--mine PREFIX` | Blame your own lines, in the files whose names begin with this. Repeatable. |
| `--not-mine PREFIX` | Leave these files out of yours. Repeatable, and needs a `--mine`. |

When the order is by name, the report warns of the first snapshot that was modified more than 5
seconds before the one just ahead of it. That covers all the folder's snapshots, even those that
`--from` skips, whenever there are 6 or more. It also warns if the last two snapshots have the same
size on every call path, since a copy of the last one makes every leak look paused. It still counts
both, and neither warning changes a finding.

It exits with 0 after any report, even "too few snapshots", with 1 if a snapshot can't be loaded,
doesn't reconcile or is there twice, and with 2 for a wrong option, such as a `--from` that names no
snapshot. Nearly all of its time goes to Python, which takes 1.5 to 2 seconds for a snapshot of 40,000
different 25-frame tracebacks.

## After a restart
A restart gives all the memory back, so a leak looks like a spike. Name the first snapshot after it:

    tmp/main snapshots --from 24.snap

    12 snapshots, from 24.snap to 35.snap, by name.
    In each, the sizes by traceback add up to the totals by file.
    Skipped 24 snapshots before 24.snap.

Give the whole file name, without the folder. It's compared as plain text, and can't be that of a file
that's left out. The series runs from there to the last snapshot, by name or with `--by-time` by time,
and the findings are those of a folder that holds only that series. The earlier snapshots aren't
loaded, so they may be damaged or have another traceback limit. Files that are left out are still
reported, wherever their names sort, and don't count as skipped.

## Blaming your own lines
One leaking line that calls a library can make many findings, each headed by a line of the library.
Say which files are yours, and you get your line once, with its whole pace:

    tmp/main snapshots --mine /srv/app/ --not-mine /srv/app/venv/

    1. /srv/app/jobs.py:34 leaks about 1.3 MiB per snapshot
       ▁▁▂▃▃▄▅▆▆▇██  1.3 MiB to 15.5 MiB
       It rose in 11 of 11 intervals, and never fell.
       What it never gave back kept climbing after the warm-up, and hasn't leveled off.
       It's the sum of 20 call paths. The busiest, outermost first:
         /srv/app/main.py:5
         /srv/app/jobs.py:34
         ... 5 frames of other code
         /srv/app/venv/copy.py:231

A frame is yours if the longest prefix that its file's name begins with is a `--mine`. At a tie,
`--not-mine` wins. Names are compared as plain text, so write them as the report shows them, and end
a folder with a slash. A prefix can't be empty. A path's *own line* is its innermost frame that's
yours, and it heads any finding whose paths all have it.

The report names each `--mine` that no file begins with. It also gives the change on the paths that
have no own line, unless that's 0. Those paths are still judged and listed.

## How it decides
**The trend.** The first third of the series is the warm-up. After it, the program follows each
path's floor, which is the bytes that no later snapshot gave back, and discounts one jump and one
spike. A *steady leak* raises its floor in the last third at least two thirds as fast as in the middle
one, doesn't end in its longest pause, and rises more consistently than chance would (by the
Mann-Kendall test). Leaks are ranked by pace. Other growth that stands out is *unclear* or *one-time*,
and is listed below them without being accused. If none of that fits a path, as when a cache spiked
before it filled, it still "rose once" if it gained at least 8 times `--min-growth`, and no size in
the last third differs from the last by more than a quarter of that gain.

**A spike** on a leak's path may last for up to a sixth of the snapshots, rounded down, if each holds
more than the snapshot after it. Sizes *leak evenly* if they rise in every interval after the warm-up,
by amounts within a factor of 1.5, and the smallest rise times the number of those intervals reaches
`--min-growth`. If a straight line across one spike, of any height, leaves sizes that leak evenly, the
path is accused at their pace. Otherwise the tallest spike is discounted in the same way, if its peak
stands above both of its neighbors by over twice what the floor gained.

**A jump** comes next. A path *jumped* if it has a rise, in one interval after the warm-up, such that
each earlier size differs from the rise's foot, and each later size from its top, by less than half
that rise. If it has fallen since, its two sides are judged as series of their own: up to the foot,
and from the top on. It can be accused only if a side is a steady leak. If neither is even unclear, it
"rose once". Any other accusation that's lost becomes unclear, "with setbacks". So does that of an
uneven path whose discounted spike lasts for several snapshots and has such a rise beneath it, unless
the sizes before or after the spike are a steady leak.

**A rise that keeps rising** hasn't leveled off. A finding that would say so is unclear instead if it
rose in every interval of the last third, by at least `--min-growth` in all. It's "slowing down" if it
gained less there than in the middle third. Such a path still counts as filled.

**The blame** goes to a whole call path, down to the allocating line, if that path leaks by itself.
Otherwise it goes to a line whose paths leak together, and then to the nearest caller at which what's
left adds up to a leak. Bytes that have been blamed aren't passed on.

**One buffer** that several callers add to moves between their paths, since tracemalloc files all of
it under the last one that resized it. A line's *large* paths are those that hold at least
`--min-growth` bytes in some snapshot. They're one buffer if there are two or more, no two of them
hold that much in the same snapshot, and no path or sum at that line is accused already. Their sum is
then judged as a single path would be. If it's a steady leak or unclear, it's one finding at that line.

**Filled paths** are never part of an accusation, except as part of one buffer, and the other paths
at their line or caller are judged without them. A path is *filled* if by itself it would be listed
as "rose once", or if it ends higher than it began and either rose in at most two intervals or is
level for the last third. So is a path that jumped, unless it's accused by itself. Where filled paths
together climb like a steady leak, at one line or, if they're too small to list alone, beneath one
caller, their sum is one unclear finding. It's ranked by its last size less its first:

    2. decoder.py:353 rose by 38.0 MiB, on paths that each filled once

**With `--mine`,** each of these steps takes only what the earlier ones left. A sum is judged as a
single path would be.

1. Where a line has two or more large paths, and no two are large at once, its accusations or its
   buffer are kept as they are without `--mine`. So a buffer isn't split among your lines.
2. At each own line, the unfilled paths that change after the warm-up are one accusation if their sum
   is a steady leak. If not, the same is tried with just those that are steady leaks by themselves.
3. At each own line, all the filled paths are one finding, unless their sum is a spike or doesn't
   stand out. If it climbs like a steady leak, it's unclear, "on paths that each filled once".
4. Single paths are accused, and each allocating line's paths are summed.
5. At each own line, the unfilled paths that are each unclear are one finding if their sum is unclear.
6. Single paths are listed, and what's left is summed beneath callers.

## Limits
- A traceback that was cut short may have lost your line, and then has no own line. If much changed
  on "call paths with no line of yours", give `tracemalloc.start` more frames.
- An own line can head more than one accusation, if step 1 kept one, or if a noisy path spoiled its
  sum in step 2. And a small leak that several of your lines share may lose a part to one line's
  accusation, and leave too little to list.
- Sizes can't tell caches that fill in turn from a leak that keeps taking new paths. So such a leak
  isn't accused. Look for it among the unclear findings, "on paths that each filled once".
- A buffer may still be missed if it's added to on several lines, or shares its line with other large
  allocations. Look for several large spikes. And short-lived allocations at one line pass for a
  buffer, if each snapshot catches just one and they keep getting larger.
- A path that once fell by over a quarter of its growth, and hasn't settled in the last third, may be
  in no finding. It can hide small leaks at its line or beneath its callers. Look at the sum for
  "everywhere else".
- Only one spike is discounted. A second one, one that lasts for over a sixth of the snapshots or into
  the last, or a low one on an uneven leak can still make a leak unclear, or pass it off as one-time.
- The line across a spike is itself a smooth rise or fall. So a spike on a noisy path, or a cache that
  overshot as it filled, is sometimes unclear and not one-time.
- A side of a jump needs 6 snapshots to show a trend. So in a short series, a leak that jumped and
  then dipped "rose once". And a side of 6 to 8 can pass for a leak by chance.
- A wobbling cache hasn't jumped if it filled in the warm-up or over several intervals, or wobbles by
  half its rise. Such caches can still be accused, alone or in a sum. So can one that jumped and hasn't
  fallen yet, as happens to about 1 in 20 that fill halfway through 6 snapshots.
- A leak that had a busy spell is only unclear, and still "leveled off" if it didn't rise in even one
  interval of the last third. A full cache that keeps creeping up is unclear too.
- A cache that spiked first is listed as a spike if its peak is `--min-growth` above where it ends,
  and was only neared once. Its caption shows how much it kept.
- Snapshots are taken to be evenly spaced, and from one run. A restart isn't noticed, so use `--from`
  to begin after it. Nor is a copy of a snapshot noticed, unless the two come last.
- `--from` doesn't get past a link that leaves the folder or loops, or a skipped snapshot that has a
  hard link in the series. Those still stop the run.
- A cache that's still filling evenly counts as a leak. Caches that filled gradually, and only stopped
  during the last third, can add up to one too. Later snapshots will clear them.
- Caches with the same call path are one path, which is accused if it climbs in bursts. That happens
  when tracebacks are cut short, so give `tracemalloc.start` enough frames to tell the callers apart.
- Caches that were full in the first snapshot, were emptied and then refill in turn aren't filled
  paths unless they end higher than they began. At one line or caller they can add up to a leak.
- A rise of any size counts toward the three that a leak needs. So a path that once rose by a few
  bytes, and then jumped once in each later third, can be accused.
- Each run of digits in a name is a number of its own, so 1.5.snap comes before both 1.25.snap and
  1.snap. If the names have fractions of different lengths, or don't count upward, use `--by-time`.
  The warning can't tell that from a folder that was copied, and needs times over 5 seconds apart.
- Among thousands of noisy paths, a few can pass for leaks in a dozen snapshots. Take more.

## What's proved
The proofs begin with the names and times that the disk gives and the figures that Python gives. They
cover the runs that don't panic. Below, sizes are *level* only if they don't change by a single byte.

**That a slow leak outranks a cache is proved only in part:** for a leak that's even, or would be but
for one spike, and a cache that's level for the last third, rose in at most two intervals, or jumped
and has fallen since with neither side judged a leak. Other wobbling caches can be accused, and an
uneven leak can be missed. See Limits.

**Loading**
- Each name in the folder is either loaded, skipped or left out. It's only left out if it's hidden, has
  another suffix, isn't a file or is a link to a file that's loaded or skipped, and then the report has
  a "Left out" line.
- With `--from`, the series is that snapshot and all the later ones. The name is refused, and no report
  is printed, just when no snapshot has it. Without `--from`, none is skipped.
- Only the series is loaded, even in a run that fails, and the findings are ranked from it alone. If
  any snapshots were skipped, the report has a line for their count, even with too few left.
- No file is loaded under two names, or skipped under one and loaded under another.
- Snapshots take their places in the series by name, or with `--by-time` by time and then by name. Of
  two names that are alike up to a number, the one with the smaller number comes first.
- A snapshot reconciles exactly when each file's sizes by traceback add up to its total by file, no
  size is negative and the sum is at most 2^56. No report is printed unless the whole series does.
- Each call path is followed once, with just its own bytes in each snapshot.

**Blame**
- A finding's sizes are the sum of whole paths. No path is in two findings, or twice in one.
- If all of a finding's paths have one own line, that's its heading. Otherwise the heading names the
  line that they all end in, or a caller that they all pass through, unless it says that they have
  none in common. The path that's picked to be shown is one of them, and their count is right.
- No filled path is part of an accusation, except as part of one buffer. It isn't proved that every
  cache that "rose once" is recognized as filled.
- A buffer's finding has just its line's large paths. There are two or more, no two are large in the
  same snapshot, and it isn't listed as one-time.
- If a line has two or more large paths, no two are large in the same snapshot and their sum leaks
  evenly, there's an accusation whose paths all end in that line.
- If a path leaks evenly, or would but for one spike, it's in an accusation. Without `--mine`, there's
  one of exactly its sizes. Its own pace is from 1 to 1.5 times the even leak's smallest rise.
- A path that jumped is in no accusation but a buffer's, unless it's judged a leak by itself. If it
  has fallen since, that takes a side that's judged a leak, or an even leak beneath a spike.
- Sizes that rose in every interval of the last third, by `--min-growth` in all, are only judged to
  have risen once if that rise ran into the last snapshot. The report's words for that are only tested.
- Without `--mine`, take a line's paths, less those that are filled or accused alone. If their sum
  leaks evenly, one accusation at that line has just those of them that change after the warm-up.
- The findings that step 1 keeps for buffers are the same with any `--mine`, or none.
- Take an own line's unfilled paths, outside step 1's findings. If their sum leaks evenly, one
  accusation has just those of them that change after the warm-up.
- Beneath any caller, the unfilled paths that are in no finding never add up to an even leak, and nor
  do the filled ones. This is about the whole sum, so a noisy path in it can hide small even leaks.
- A finding that isn't an accusation is one path or buffer that stands out by itself, or has only
  filled paths, or is an unclear sum of one own line's unclear paths.
- A path is in a finding, of some kind, if it grew by at least 8 times `--min-growth`, and either never
  fell by more than a quarter of its growth, or stayed within that much of its last size for the last
  third.
- A finding that's level for the last third, or ends as low as it has ever been, or rose in at most
  two intervals, is never called a leak.

**The ranking and the report**
- Accusations come first, then unclear findings and then one-time ones. Each kind is in order of the
  pace or size that was measured for it. Of two accusations that leak evenly, one comes first if its
  smallest rise after the warm-up is over 1.5 times the other's.
- With fewer than 6 snapshots there are no findings, and the report says "Too few snapshots" in their
  place. With 6 or more it never does.
- Otherwise it shows the first `--top` findings of each kind, once each, in the order of their rank
  and under their kind's title. It counts the rest, and says that it found no leak just when nothing is
  accused.
- With 6 or more in order of name, skipped or not, if any is over 5 seconds older than the one just
  ahead of it, the report names the first such pair, even if `--from` leaves too few.
- With 6 or more, if no path changed between the last two, it warns that the last may be a copy.
- The sum for "everywhere else" is the change on just the paths that are in no finding.
- The figure for "no line of yours" is the change on just the paths that have no own line.
- That report, for the options that were given, is what's printed.

## What's only tested
- The Python side, that the disk is asked about the right folder and files, and which names are links.
- That a spread leak is blamed on the *nearest* caller, that the path shown is the busiest, which
  filled paths are summed, that a buffer gives way to its line's accusations, and that an unclear or
  uneven buffer is found. These are compared with a plain version (src/plain.tests) on drawn
  services. That adding filled paths changes no accusation is tested on drawn cases too, which have
  no buffer.
- The rest of steps 2 to 6, and their order, which are compared with the plain version too. That a
  report without `--mine` has nothing of own lines in it is tested on whole reports.
- That the whole report with `--from` is that of a folder with just the series, but for its "Skipped"
  line and the warning on order. This is compared on drawn folders. That line's words and place, and
  the exit codes, are tested on examples.
- That an uneven leak is accused beneath a tall spike, and that the tallest spike is the one that's
  discounted, on drawn series. What a jump or a rise that keeps rising is called, on examples.
- That the two warnings appear only when they should, that the notes on prefixes appear just when they
  should, and where they all stand.
- The rest of the report's words, its charts and call paths, and which figure goes beside which label.
- Every series that's noisier than those above, and which kind of unclear or one-time finding a series
  is. In simulations, pure noise, or a noisy cache that filled steadily from the first snapshot and was
  full before the last third, passed for a leak under 3 times in 100 with 6 to 8 snapshots, and at most
  3 times in 1,000 with 9 to 60. That's for noise that's fresh in each snapshot. A cache that turns over
  slowly passes more often. A noisy one that filled at once, near the middle of the series, passed at
  most 25 times in 1,000 with 12 snapshots, and 3 with 24 to 96. With 24 to 96, that also held for one
  that overshot tenfold after the warm-up, for between two snapshots and a sixth of them.

test/planted.py checks real snapshots of the planted leaks, test/late_imports.py those of imports
that come in turn, test/shared_buffer.py those of a buffer with several callers, test/own_line.py
those of a line that leaks through a library, test/restart.py those of a service that restarted, and
test/caches_and_busy_spells.py those of wobbling caches, a backlog and a leak with office hours.

## What's checked at run time
That the snapshots have the same traceback limit, and that Python's figures are well formed. Indexes
and sums that the compiler can't prove safe are guarded, so a bug there panics.
