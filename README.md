# leakrank

Reads a folder of Python `tracemalloc` snapshots, and ranks the call paths that keep growing. Steady
leaks come first, apart from caches that level off and one-time spikes.

**Use only your own snapshots.** Loading one unpickles it, which can run code.

## Running it
Build it with `stet build`, which needs Python 3.11 or later. That writes tmp/main, and
tmp/main.foreign, which has to stay beside it. To try it on a service with planted leaks:

    python3 test/leaky_service.py tmp/snapshots
    tmp/main tmp/snapshots

Each finding looks like this, but with whole file paths:

    2. leaky_service.py:20 leaks about 565 B per snapshot
       ▁▁▂▃▃▄▅▆▆▇██  589 B to 6.7 KiB
       It rose in 11 of 11 intervals, and never fell.
       What it never gave back kept climbing after the warm-up, and hasn't leveled off.
       Call path, outermost first:
         leaky_service.py:61
         leaky_service.py:56
         leaky_service.py:47
         leaky_service.py:41
         leaky_service.py:20

In your own service, call `tracemalloc.start(25)` once, and then
`tracemalloc.take_snapshot().dump(f"snapshots/{hour}.snap")` at even intervals. It takes 6 snapshots
to show a trend, and 9 or more to tell one well from noise.

| Option | |
|-|-|
| `--suffix TEXT` | Load only the files whose names end in this. |
| `--by-time` | Order by modification time. Otherwise it's by name, with 9 before 10. |
| `--top N` | Show this many findings of each kind (5). |
| `--min-growth BYTES` | Ignore less growth than this (1024). |

It exits with 0 after any report, even "too few snapshots", with 1 if a snapshot can't be loaded or
doesn't reconcile, and with 2 for a wrong option. Nearly all of its time goes to Python, which takes
1.5 to 2 seconds for a snapshot of 40,000 different 25-frame tracebacks.

## How it decides
**The trend.** The first third of the series is the warm-up. After it, the program follows each
path's floor, which is the bytes that no later snapshot gave back, and discounts one jump and one
spike. A *steady leak* raises its floor in the last third at least two thirds as fast as in the middle
one, doesn't end in its longest pause, and rises more consistently than chance would (by the
Mann-Kendall test). Leaks are ranked by pace. Other growth is *unclear* or *one-time*, and is listed
below them without being accused.

**The blame** goes to a whole call path, down to the allocating line, if that path leaks by itself.
Otherwise it goes to a line whose paths leak together, and then to the nearest caller at which what's
left adds up to a leak. Bytes that have been blamed aren't passed on.

**Filled paths** are never part of an accusation, and the other paths at their line or caller are
judged without them. A path is *filled* if by itself it would be listed as "rose once", or if it ends
higher than it began and either rose in at most two intervals or is level for the last third. Where
filled paths together climb like a steady leak, at one line or, if they're too small to list alone,
beneath one caller, their sum is one unclear finding. It's ranked by its last size less its first:

    2. decoder.py:353 rose by 38.0 MiB, on paths that each filled once

## Limits
- Sizes can't tell caches that fill in turn from a leak that keeps taking new paths. So such a leak
  isn't accused. Look for it among the unclear findings, "on paths that each filled once".
- Snapshots are taken to be evenly spaced, and from one run. A restart isn't noticed.
- A cache that's still filling evenly counts as a leak. Caches that filled gradually, and only stopped
  during the last third, can add up to one too. Later snapshots will clear them.
- Caches with the same call path are one path, which is accused if it climbs in bursts. That happens
  when tracebacks are cut short, so give `tracemalloc.start` enough frames to tell the callers apart.

## What's proved
- A snapshot is accepted exactly when each file's sizes by traceback add up to its total by file, no
  size is negative and the sum is at most 2^56.
- With fewer than 6 snapshots, there are no findings.
- The findings together never hold more of any snapshot than there was. Placing blame only moves
  bytes, so none is counted twice.
- A path that rises in every interval after the warm-up, by amounts within a factor of 1.5, is accused
  of exactly its own bytes, if its smallest rise times the number of those intervals reaches
  `--min-growth`.
- A finding that's level for the last third, or ends as low as it has ever been, or rose in at most
  two intervals, is never called a leak, and ranks below every leak whatever its size.
- The accusations together never hold more of any snapshot than there was outside the paths that end
  higher than they began, and either rose in at most two intervals or are level for the last third.
- Every accusation ranks above every other finding, such as a sum of filled paths.

## What's only tested
The Python side, the order of the files, which path each traceback is filed under, which line or
caller a spread leak is blamed on, that adding filled paths of any kind changes no accusation, which
filled paths are summed, the order within each kind, and the report's text and charts. So is every
series that's noisier than those above. In simulations, pure noise, or a noisy cache that was full
before the last third, passed for a leak under 3 times in 100 with 6 to 8 snapshots, and at most
3 times in 1,000 with more. test/planted.py checks real snapshots of the planted leaks, and
test/late_imports.py those of imports that come in turn.
