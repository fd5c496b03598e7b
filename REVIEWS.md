# Reviews

## 2027-01-06, at 349ff84
Tried, on the built program: real services with leaking dicts, sets, lists and library calls; 1,000
drawn series for each of several shapes and lengths; 300 drawn call trees, with and without `--mine`;
`--from` against a folder of just the series; cut, empty and oddly named files, links and a pipe; the
options' extremes; and the gaps that README.md names. Nothing panicked. 10,080 snapshots of 200 paths
took 29 s, and 6 snapshots of over a million allocations each took 14 s. There are two bugs.

### Bug 1: a cache that fills at once, and then churns, is accused and outranks a real leak
Run this, and then `tmp/main snaps`:

    import os, random, tracemalloc
    os.mkdir("snaps"); rng = random.Random(1); log, cache = [], []
    tracemalloc.start(25)
    for hour in range(96):
        log.append(bytearray(500))  # line 5, the leak
        if hour >= 48: cache = [bytearray(rng.randrange(10_000, 30_000)) for _ in range(500)]
        tracemalloc.take_snapshot().dump(f"snaps/{hour}.snap")

**The right answer:** line 5 comes first, and line 6 isn't accused. The cache has 500 entries from
hour 48 on, and wobbles by a few percent with no trend. SPEC.md says that a slow, steady leak must
outrank a cache that fills once and levels off, as do rules 1 and 2 in NOTES.md. README.md said that a
noisy cache that was full before the last third passes for a leak at most 3 times in 1,000.

**What it did** (shortened):

    1. svc.py:6 leaks about 14.1 KiB per snapshot
       ▁▁▁▁▁▁▁▁▁▁▁▁▁▁▁▁▁▁▁▁▁▁▁▁████████████████████████  0 B to 9.8 MiB, with a peak of 9.9 MiB
       What it never gave back kept climbing after the warm-up, and hasn't leveled off.
    2. svc.py:5 leaks about 566 B per snapshot

The cache came first for 13 of the seeds 1 to 20. Taking more snapshots makes it worse. I drew 1,000
paths for each length, which hold 0 until a snapshot in the middle third, and from then on 50 MB plus
up to 200 kB of fresh noise:

| Snapshots | 6 | 12 | 24 | 48 | 72 | 96 | 168 |
|-|-|-|-|-|-|-|-|
| Accused, of 1,000 | 90 | 13 | 50 | 69 | 301 | 440 | 587 |

### Bug 2: one spike that lasts two snapshots hides a steady leak on the same path
Run this, and then `tmp/main snaps`:

    import os, tracemalloc
    os.mkdir("snaps"); kept = []
    tracemalloc.start(25)
    for hour in range(12):
        for _ in range(301 if hour == 5 else 1): kept.append(bytearray(100_000))
        if hour == 7: del kept[-300:]
        tracemalloc.take_snapshot().dump(f"snaps/{hour}.snap")

**The right answer:** line 5 leaks about 98 KiB per snapshot. It keeps another 100 kB every hour, and
has one backlog that clears. SPEC.md keeps steady leaks apart from one-time spikes, and README.md says
that the trend "discounts one jump and one spike".

**What it did:** "No steady leak was found", and under one-time findings, "spiked by 28.2 MiB". The
leak's 1.0 MiB is counted "on one-time paths". With such a spike at a drawn place after the warm-up,
the leak was accused in none of 1,000 series of 12 snapshots, and in 610 of 1,000 series of 24.

A spike in a single snapshot can hide the leak too. With 100 kB more in each of 12 snapshots, a spike
of 0.5 or 1 MB in the sixth makes it unclear, "with setbacks", though with one of 2 MB it's accused.

### Gaps for the owner to decide
I saw each of these, and each could mislead. The first two aren't in README.md's limits.

Accused, though it doesn't leak:
- A cache of fixed size that's loaded through one caller, and slowly refreshed through another. Its
  line's total never changes, but the second path "leaks about 1.0 MiB per snapshot".
- A full cache that turns over slowly, so that each entry lasts 6 snapshots: 11 to 24 times in 1,000,
  with 12 to 168 snapshots.
- A path that rose by 8 bytes in the warm-up, and by 20 MiB once in each later third. It outranks a
  real leak. So do caches at one line that were emptied, and refill in turn.
- Short-lived allocations at one line, if each snapshot catches one and they keep getting larger.

A real leak, but "No steady leak was found":
- After a restart, or if an early snapshot's copy comes last. It's called a spike, with no warning.
- 10 MiB a snapshot, on a path that also holds 80 MiB in every other one. It's in no finding. If the
  path holds 200 MiB for the first half instead, it's called a spike.
- A shared buffer that gains 1 MiB a snapshot, at a line that has a noisy path of up to 9 MiB. It's in
  no finding. Nor are 50 small leaks beneath a caller that has one noisy path.
- A leak that keeps taking new paths, or a dict that leaks only its table. These are listed as unclear.

A link that leaves the folder stops the run, even if it's to another folder, or leads back in by `..`.
Its message gives advice about package.stet, which a user can't follow.

## 2027-01-06, again, at 1497fc6
Tried, on the built program, what the first review didn't: many caches at one line; leaks that follow
daily traffic, nightly jobs and random arrivals; sawtooths, waves and dips; a real asyncio service with
threads, with no leak and with leaked exceptions, tasks, loggers and list slots; odd and linked folder
names, nested folders, Python's environment variables and a full disk; and 100,000 findings, 1,000-frame
recursion and paths that are new in each snapshot. Nothing panicked, and those large runs took at most
20 s. The asyncio service was accused just when it leaked. There are two more bugs.

### Bug 3: caches that each fill once, and wobble, are summed into an accusation above a real leak
Run this, and then `tmp/main snaps`:

    import os, random, tracemalloc
    os.mkdir("snaps"); rng = random.Random(1); log, caches = [], {}
    def load(): return [bytearray(rng.randrange(10_000, 30_000)) for _ in range(10)]
    loaders = [eval(compile("lambda: load()", f"feature{n}.py", "eval")) for n in range(24)]
    tracemalloc.start(25)
    for hour in range(24):
        log.append(bytearray(500))  # line 7, the leak
        for n in range(hour): caches[n] = loaders[n]()
        tracemalloc.take_snapshot().dump(f"snaps/{hour}.snap")

**The right answer:** line 7 comes first, and line 3 isn't accused. Each cache has a call path of its
own, fills in one interval, and from then on is refreshed with the same number of entries. Rule 1 in
NOTES.md says that a slow leak outranks caches that each fill once, "however many, however large, and
whatever line or caller they share".

**What it did** (shortened), with or without a `--mine` for the script's folder:

    1. svc.py:3 leaks about 119.6 KiB per snapshot
       It's the sum of 12 call paths.
    2. svc.py:7 leaks about 565 B per snapshot

This isn't bug 1: given alone, none of these 23 caches is accused. Such a sum came first for 6 of the
seeds 1 to 20. With 30 entries in each cache, which wobble by about 5%, it did for 14, and with 100 for
none.

### Bug 4: a leak that had a busy spell "rose once" and "leveled off", though it's still climbing
Run this, and then `tmp/main snaps`:

    import os, tracemalloc
    os.mkdir("snaps"); kept = []
    tracemalloc.start(25)
    for hour in range(3, 27):
        requests = 1000 if 9 <= hour % 24 < 17 else 100
        for _ in range(requests): kept.append(bytearray(1000))  # line 6, the leak
        tracemalloc.take_snapshot().dump(f"snaps/{hour}.snap")

**The right answer:** line 6 is accused, or at least unclear. It leaks on every request, and never
gains less than 100 KiB in an hour. NOTES.md says that growth that's slowing is unclear. Nor has it
leveled off: with `--from 17.snap`, the program itself says "leaks about 103.2 KiB per snapshot".

**What it did:** "No steady leak was found", and under one-time findings:

    1. svc.py:6 rose once, by 9.7 MiB
       It rose in 23 of 23 intervals, and never fell.
       It was within a tenth of that by 17.snap, and then leveled off.

Of the 24 hours at which such a day could begin, 6 give "rose once", 14 unclear, and 4 an accusation.
An even leak of 100 kB an hour gets the same words if a 20 MB cache on its path fills in hours 10 and
11, as when both call `json.loads` under a plain `tracemalloc.start()`.

### More gaps for the owner to decide
I saw each of these, and none is in README.md's limits.
- A small service that leaks nothing is accused of taking its snapshots: "tracemalloc.py:558 leaks
  about 72 B per snapshot", with 24 to 168 of them. Calling `gc.collect()` before each one stops it.
- One quiet interval at the end undoes any amount of evidence. After 166 rises of 1 MB and a last one
  of 200 kB, "No steady leak was found", and the path is unclear.
- A nightly job that leaks about 10 MB "rose once" in 48 hourly snapshots. With 96 it's "slowing down"
  for 325 of 1,000 drawn series, and with 168 for 151.
- The pace of a leak that follows traffic can be far out. For a day that begins at 9, bug 4's service
  "leaks about 104.3 KiB per snapshot", which is a quarter of its average.
- A path that gains 1 MB a snapshot, but is empty in one of them after the warm-up, is in no finding
  for 257 of 1,000 series of 12, and 134 of 24.
- Memory goes by all the paths ever seen, times the snapshots. 1,000 snapshots that each had just 200
  paths, all new, took 7 GiB.
