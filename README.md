# leakrank

leakrank finds the memory leak in a Python service that gets a little fatter every hour. You give it
a folder of `tracemalloc` snapshots that the service saved along the way. It follows each call path
through them, and lists the ones that keep growing. Steady leaks come first, apart from caches that
level off and one-time spikes, however large those are.

**Use only your own snapshots.** Loading one unpickles it, which can run code.

## Try it
You need Stet, and Python 3.11 or later. Run these commands from this folder. They build the program,
save 12 snapshots of a tiny service that has a leak and a cache, and rank what grew.

```sh
stet build
mkdir -p tmp/snapshots
python3 - <<'END'
import tracemalloc
log, cache = [], []
tracemalloc.start(25)
for hour in range(1, 13):
    log.append(bytearray(50_000))                     # line 5, a slow leak
    if hour <= 3: cache.append(bytearray(9_000_000))  # line 6, a large cache
    tracemalloc.take_snapshot().dump(f"tmp/snapshots/{hour}.snap")
END
tmp/main tmp/snapshots
```

The last command prints this report. A few figures may differ with your version of Python.

```text
12 snapshots, from 1.snap to 12.snap, by name.
In each, the sizes by traceback add up to the totals by file.

All traced memory  ▁▄██████████  8.6 MiB to 26.3 MiB
  on leaking paths   +537.8 KiB
  on unclear paths   +0 B
  on one-time paths  +17.2 MiB
  everywhere else    +920 B

== Steady leaks ==

1. <stdin>:5 leaks about 48.9 KiB per snapshot
   ▁▁▂▃▃▄▅▆▆▇██  48.9 KiB to 586.7 KiB
   It rose in 11 of 11 intervals, and never fell.
   What it never gave back kept climbing after the warm-up, and hasn't leveled off.
   Call path, outermost first:
     <stdin>:5

== One-time rises and spikes, not accused ==

2. <stdin>:6 rose once, by 17.2 MiB
   ▁▄██████████  8.6 MiB to 25.7 MiB
   It rose in 2 of 11 intervals, and never fell.
   It was within a tenth of that by 3.snap, and then leveled off.
   Call path, outermost first:
     <stdin>:6
```

The leak comes first, though the cache is far larger. Only a finding under "Steady leaks" is an
*accusation*. Growth that might be a leak is listed between those two sections, as *unclear*.

## Use it on your service
Call `tracemalloc.start(25)` once, as the service starts. Then call
`tracemalloc.take_snapshot().dump(f"snapshots/{hour}.snap")` at even intervals, and run
`tmp/main snapshots`. It takes 6 snapshots to show a trend, and 9 or more to tell one well from noise.
If you move tmp/main, keep tmp/main.foreign beside it.

| Option | What it does |
|-|-|
| `--suffix TEXT` | Load only the files whose names end in this. |
| `--by-time` | Order by modification time. Otherwise it's by name, with 9 before 10. |
| `--from NAME` | Begin at the snapshot with this file name, and skip those before it. |
| `--top N` | Show this many findings of each kind (5). |
| `--min-growth BYTES` | Ignore less growth than this (1024). |
| `--mine PREFIX` | Blame your own lines, in the files whose names begin with this. Repeatable. |
| `--not-mine PREFIX` | Leave these files out of yours. Repeatable, and needs a `--mine`. |

The program exits with 0 after any report, even one that says "Too few snapshots". It exits with 1 if
a snapshot can't be used, and with 2 if an option is wrong. Nearly all of its time goes to Python,
which takes 1.5 to 2 seconds for a snapshot of 40,000 different 25-frame tracebacks.

## What's proved, and what's only tested
The compiler proves the statements below for every run that doesn't panic. The proofs begin with the
names and times that the disk gives, and the figures that Python gives. The terms in italics are
defined under [The rules in detail](#the-rules-in-detail).

**A slow leak outranks a cache, but that's proved only in part.**
- A path that *leaks evenly*, or would but for one spike, is always accused.
- Accusations come before all other findings, and each kind is in order of the pace or size that was
  measured for it. Of two accusations that leak evenly, one comes first if its smallest rise after
  the *warm-up* is over 1.5 times the other's.
- A finding is never called a leak if it doesn't change at all in the last third of the series, ends
  as low as it has ever been, or rose in at most two intervals.
- A *filled* path is never part of an accusation, except as part of one *buffer*. With that same
  exception, a path that *jumped* and has fallen since is only accused if one of its sides is judged a
  leak, or it leaks evenly beneath a spike.

Other wobbling caches can be accused, and an uneven leak can be missed. See [Limits](#limits).

**No byte is blamed twice, and the blame is in the right place.**
- Each call path is followed with just its own bytes. A finding is the sum of whole paths, and no path
  is in two findings.
- A finding is headed by a line or a caller that all of its paths have, unless it says that they have
  none in common.
- The sum for "everywhere else" is the change on just the paths that are in no finding. With 6 or more
  snapshots, that never has a path that grew by 8 times `--min-growth` and never fell by over a quarter
  of its growth.

**Even leaks that are spread over several paths are found.**
- A buffer that leaks evenly is accused at its line, and `--mine` doesn't change that finding.
- Without `--mine`, a line is accused if its paths leak evenly together, leaving out those that are
  filled or accused alone. With it, an *own line* is accused if its unfilled paths do, leaving out
  those that are kept for buffers.
- Beneath any caller, the unfilled paths that are in no finding never add up to an even leak. This is
  about their whole sum, so a noisy path among them can hide small leaks.

**The report is about the right snapshots.**
- Each file in the folder is loaded, skipped or left out, and the report says if any was skipped or
  left out. No file is loaded under two names, and none outside the series is loaded at all.
- The snapshots are in the order that you asked for, and the series begins at any `--from`.
- No report is printed unless every snapshot's sizes by traceback add up to its totals by file.
- With fewer than 6 snapshots, the report says that there are too few, and has no findings. Otherwise
  it shows the first `--top` of each kind in order, and says that it found no leak just when nothing
  is accused.
- The warnings on order and on a copied snapshot appear whenever they're due.

The exact statements, and some finer ones, are the claims in the source. Begin with those of `rank`
in src/blame.stet, `judge` in src/trend.stet and `run` in src/main.stet.

**These are only tested.**
- The Python side is tested on real snapshots, by the scripts in test/. Which folder and files the
  disk is asked about, and which names are links, are tested too.
- What any other series is called, such as a noisy leak or a cache that "rose once", is tested on
  examples and on drawn series. [Limits](#limits) says how often noise passes for a leak.
- The finer choices of blame are compared with a plain version, src/plain.tests, on drawn services.
  They include that the nearest caller is blamed, that the path shown is the busiest, which filled
  paths are summed, and the order of the steps with `--mine`.
- That the whole report with `--from` is that of a folder with just the series, but for its notes on
  what was skipped and on order, is tested on drawn folders.
- The report's other words, its charts and call paths, which figure goes beside which label, that no
  warning appears without cause, and the exit codes are tested on examples.

Each run also checks that Python's figures are well formed, and that the snapshots have the same
traceback limit. Indexes and sums that the compiler can't prove safe are guarded, so a bug there
panics.

## The rules in detail

### The folder
Each file in the folder is a snapshot, unless it's hidden, lacks the `--suffix`, or is a link to
another snapshot, as "latest" often is. Those are left out, as is anything that isn't a file, and the
report says so.

The run stops if a snapshot can't be loaded, doesn't reconcile, or has another traceback limit than
those before it. It also stops if one file has two names, such as hard links, since either could be
its place in the series.

When the order is by name, the report warns of the first snapshot that was modified more than 5
seconds before the one just ahead of it. That covers all the folder's snapshots, even those that
`--from` skips, whenever there are 6 or more. With 6 or more in the series, it also warns if the last
two have the same size on every call path, since a copy of the last one makes every leak look paused.
It still counts both, and neither warning changes a finding.

### After a restart
A restart gives all the memory back, so a leak looks like a spike. Name the first snapshot after it:

    tmp/main snapshots --from 24.snap

    12 snapshots, from 24.snap to 35.snap, by name.
    In each, the sizes by traceback add up to the totals by file.
    Skipped 24 snapshots before 24.snap.

Give the whole file name, without the folder. It's compared as plain text, and can't be that of a file
that's left out. The series runs from there to the last snapshot, by name or with `--by-time` by time,
and the findings are those of a folder that holds only that series. The earlier snapshots aren't
loaded, so they may be damaged or have another traceback limit. Files that are left out are still
reported, wherever their names sort, and don't count as skipped.

### Blaming your own lines
One leaking line that calls a library can make many findings, each headed by a line of the library.
Say which files are yours, and you get your line once, with its whole pace:

    tmp/main snapshots --mine /srv/app/ --not-mine /srv/app/venv/

    1. /srv/app/jobs.py:34 leaks about 1.3 MiB per snapshot
       ▁▁▂▃▃▄▅▆▆▇██  1.3 MiB to 15.5 MiB
       It rose in 11 of 11 intervals, and never fell.
       What it never gave back kept climbing after the warm-up, and hasn't leveled off.
       It's the sum of 20 call paths. The busiest, outermost first:
         /srv/app/main.py:5
         /srv/app/jobs.py:34
         ... 5 frames of other code
         /srv/app/venv/copy.py:231

A frame is yours if the longest prefix that its file's name begins with is a `--mine`. At a tie,
`--not-mine` wins. Names are compared as plain text, so write them as the report shows them, and end
a folder with a slash. A prefix can't be empty. A path's *own line* is its innermost frame that's
yours, and it heads any finding whose paths all have it.

The report names each `--mine` that no file begins with. It also gives the change on the paths that
have no own line, unless that's 0. Those paths are still judged and listed.

### How a series is judged
The first third of the series is the *warm-up*. After it, the program follows each path's floor,
which is the bytes that no later snapshot gave back, and discounts one jump and one spike.

A *steady leak* raises its floor in the last third at least two thirds as fast as in the middle one.
It doesn't end in its longest pause, and it rises more consistently than chance would, by the
Mann-Kendall test. Leaks are ranked by their pace. Other growth that stands out is *unclear* or
*one-time*, and is listed below them without being accused.

A path may fit none of those, as when a cache spiked before it filled. It still "rose once" if it
gained at least 8 times `--min-growth`, and no size in the last third differs from the last by more
than a quarter of that gain.

Sizes *leak evenly* if they rise in every interval after the warm-up, by amounts within a factor of
1.5, and the smallest rise times the number of those intervals reaches `--min-growth`. Every even
leak is a steady leak.

**A spike** on a leak's path may last for up to a sixth of the snapshots, rounded down, if each holds
more than the snapshot after it. If a straight line across one spike, of any height, leaves sizes that
leak evenly, the path is accused at their pace. Otherwise the tallest spike is discounted in the same
way, if its peak stands above both of its neighbors by over twice what the floor gained.

**A jump** is looked for next. A path *jumped* if it has a rise, in one interval after the warm-up,
such that each earlier size differs from the rise's foot, and each later size from its top, by less
than half that rise.

If the path has fallen since, its two sides are judged as series of their own: up to the foot, and
from the top on. It can be accused only if a side is a steady leak. If neither is even unclear, it
"rose once". Any other accusation that's lost becomes unclear, "with setbacks". So does that of an
uneven path whose discounted spike lasts for several snapshots and has such a rise beneath it, unless
the sizes before or after the spike are a steady leak.

**A rise that keeps rising** hasn't leveled off. A finding that would say so is unclear instead if it
rose in every interval of the last third, by at least `--min-growth` in all. It's "slowing down" if it
gained less there than in the middle third. Such a path still counts as filled.

### Where the blame goes
The blame goes to a whole call path, down to the allocating line, if that path leaks by itself.
Otherwise it goes to a line whose paths leak together, and then to the nearest caller at which what's
left adds up to a leak. Bytes that have been blamed aren't passed on.

**One buffer** that several callers add to moves between their paths, since tracemalloc files all of
it under the last one that resized it. A line's *large* paths are those that hold at least
`--min-growth` bytes in some snapshot. They're one *buffer* if there are two or more, no two of them
hold that much in the same snapshot, and no path or sum at that line is accused already. Their sum is
then judged as a single path would be. If it's a steady leak or unclear, it's one finding at that line.

**Filled paths** are never part of an accusation, except as part of one buffer, and the other paths
at their line or caller are judged without them. A path is *filled* if by itself it would be listed
as "rose once", or if it ends higher than it began and either rose in at most two intervals or is
level for the last third. So is a path that jumped, unless it's accused by itself. Where filled paths
together climb like a steady leak, at one line or, if they're too small to list alone, beneath one
caller, their sum is one unclear finding. It's ranked by its last size less its first:

    2. decoder.py:353 rose by 38.0 MiB, on paths that each filled once

**With `--mine`,** each of these steps takes only what the earlier ones left. A sum is judged as a
single path would be.

1. Where a line has two or more large paths, and no two are large at once, its accusations or its
   buffer are kept as they are without `--mine`. So a buffer isn't split among your lines.
2. At each own line, the unfilled paths that change after the warm-up are one accusation if their sum
   is a steady leak. If not, the same is tried with just those that are steady leaks by themselves.
3. At each own line, all the filled paths are one finding, unless their sum is a spike or doesn't
   stand out. If it climbs like a steady leak, it's unclear, "on paths that each filled once".
4. Single paths are accused, and each allocating line's paths are summed.
5. At each own line, the unfilled paths that are each unclear are one finding if their sum is unclear.
6. Single paths are listed, and what's left is summed beneath callers.

## Limits

### What can be accused, though it doesn't leak
- Among thousands of noisy paths, a few can pass for leaks in a dozen snapshots, so take more. In
  simulations with fresh noise in each snapshot, pure noise passed for a leak under 3 times in 100
  with 6 to 8 snapshots, and at most 3 times in 1,000 with 9 to 60. So did a noisy cache that filled
  steadily from the first snapshot, and was full before the last third.
- A noisy cache that filled at once, near the middle of the series, passed at most 25 times in 1,000
  with 12 snapshots, and 3 with 24 to 96. The second figure also held for one that overshot tenfold
  after the warm-up, for between two snapshots and a sixth of them.
- A small service can be accused at tracemalloc's own line. Calling `gc.collect()` before each
  snapshot can stop that.
- A cache of fixed size is accused if it's refreshed through a second caller. One that turns over
  slowly is accused up to about 3 times in 100.
- A wobbling cache hasn't jumped if it filled in the warm-up or over several intervals, or wobbles by
  half its rise. Such caches can still be accused, alone or in a sum. So can one that jumped and hasn't
  fallen yet, as happens to about 1 in 20 that fill halfway through 6 snapshots.
- A cache that's still filling evenly counts as a leak. Caches that filled gradually, and only stopped
  during the last third, can add up to one too. Later snapshots will clear them.
- Caches with the same call path are one path, which is accused if it climbs in bursts. That happens
  when tracebacks are cut short, so give `tracemalloc.start` enough frames to tell the callers apart.
- Caches that were full in the first snapshot, were emptied and then refill in turn aren't filled
  paths unless they end higher than they began. At one line or caller they can add up to a leak.
- A rise of any size counts toward the three that a leak needs. So a path that once rose by a few
  bytes, and then jumped once in each later third, can be accused.
- Short-lived allocations at one line pass for a buffer, if each snapshot catches just one and they
  keep getting larger.

### What can be missed, or only be unclear
- One quiet last interval makes a long even leak unclear. A nightly leak "rose once" in 48 hourly
  snapshots.
- Over a single day, a leak that follows traffic is usually unclear. If it's accused, its pace can be
  far too low.
- A leak that had a busy spell is only unclear, and still "leveled off" if it didn't rise in even one
  interval of the last third. A full cache that keeps creeping up is unclear too.
- A leak can be in no finding, or be called a spike, if its path is empty in one late snapshot, or
  holds much more in every other snapshot or for the first half of them.
- A path that once fell by over a quarter of its growth, and hasn't settled in the last third, may be
  in no finding. It can hide small leaks at its line or beneath its callers. Look at the sum for
  "everywhere else".
- Only one spike is discounted. A second one, one that lasts for over a sixth of the snapshots or into
  the last, or a low one on an uneven leak can still make a leak unclear, or pass it off as one-time.
- A side of a jump needs 6 snapshots to show a trend. So in a short series, a leak that jumped and
  then dipped "rose once". And a side of 6 to 8 can pass for a leak by chance.
- Sizes can't tell caches that fill in turn from a leak that keeps taking new paths. So such a leak
  isn't accused. Look for it among the unclear findings, "on paths that each filled once".
- A buffer may still be missed if it's added to on several lines, or shares its line with other large
  allocations. Look for several large spikes.

### What can be labeled oddly
- The line across a spike is itself a smooth rise or fall. So a spike on a noisy path, or a cache that
  overshot as it filled, is sometimes unclear and not one-time.
- A cache that spiked first is listed as a spike if its peak is `--min-growth` above where it ends,
  and was only neared once. Its caption shows how much it kept.
- A traceback that was cut short may have lost your line, and then has no own line. If much changed
  on "call paths with no line of yours", give `tracemalloc.start` more frames.
- An own line can head more than one accusation, if step 1 kept one, or if a noisy path spoiled its
  sum in step 2. And a small leak that several of your lines share may lose a part to one line's
  accusation, and leave too little to list.

### The folder, and memory
- Snapshots are taken to be evenly spaced, and from one run. A restart isn't noticed, so use `--from`
  to begin after it. Nor is a copy of a snapshot noticed, unless the two come last.
- Each run of digits in a name is a number of its own, so 1.5.snap comes before both 1.25.snap and
  1.snap. If the names have fractions of different lengths, or don't count upward, use `--by-time`.
  The warning can't tell that from a folder that was copied, and needs times over 5 seconds apart.
- A link that leaves the folder stops the run, with advice about package.stet. Copy the file in
  instead.
- `--from` doesn't get past a link that leaves the folder or loops, or a skipped snapshot that has a
  hard link in the series. Those still stop the run.
- The program's memory use goes by all the paths ever seen, times the number of snapshots.
