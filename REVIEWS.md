# Reviews

## 2027-01-06, at 349ff84
Tried, on the built program: real services with leaking dicts, sets, lists and library calls; 1,000
drawn series for each of several shapes and lengths; 300 drawn call trees, with and without `--mine`;
`--from` against a folder of just the series; cut, empty and oddly named files, links and a pipe; the
options' extremes; and the gaps that README.md names. Nothing panicked. 10,080 snapshots of 200 paths
took 29 s, and 6 snapshots of over a million allocations each took 14 s. There are two bugs.

### Bug 1: a cache that fills at once, and then churns, is accused and outranks a real leak
Run this, and then `tmp/main snaps`:

    import os, random, tracemalloc
    os.mkdir("snaps"); rng = random.Random(1); log, cache = [], []
    tracemalloc.start(25)
    for hour in range(96):
        log.append(bytearray(500))  # line 5, the leak
        if hour >= 48: cache = [bytearray(rng.randrange(10_000, 30_000)) for _ in range(500)]
        tracemalloc.take_snapshot().dump(f"snaps/{hour}.snap")

**The right answer:** line 5 comes first, and line 6 isn't accused. The cache has 500 entries from
hour 48 on, and wobbles by a few percent with no trend. SPEC.md says that a slow, steady leak must
outrank a cache that fills once and levels off, as do rules 1 and 2 in NOTES.md. README.md said that a
noisy cache that was full before the last third passes for a leak at most 3 times in 1,000.

**What it did** (shortened):

    1. svc.py:6 leaks about 14.1 KiB per snapshot
       ▁▁▁▁▁▁▁▁▁▁▁▁▁▁▁▁▁▁▁▁▁▁▁▁████████████████████████  0 B to 9.8 MiB, with a peak of 9.9 MiB
       What it never gave back kept climbing after the warm-up, and hasn't leveled off.
    2. svc.py:5 leaks about 566 B per snapshot

The cache came first for 13 of the seeds 1 to 20. Taking more snapshots makes it worse. I drew 1,000
paths for each length, which hold 0 until a snapshot in the middle third, and from then on 50 MB plus
up to 200 kB of fresh noise:

| Snapshots | 6 | 12 | 24 | 48 | 72 | 96 | 168 |
|-|-|-|-|-|-|-|-|
| Accused, of 1,000 | 90 | 13 | 50 | 69 | 301 | 440 | 587 |

### Bug 2: one spike that lasts two snapshots hides a steady leak on the same path
Run this, and then `tmp/main snaps`:

    import os, tracemalloc
    os.mkdir("snaps"); kept = []
    tracemalloc.start(25)
    for hour in range(12):
        for _ in range(301 if hour == 5 else 1): kept.append(bytearray(100_000))
        if hour == 7: del kept[-300:]
        tracemalloc.take_snapshot().dump(f"snaps/{hour}.snap")

**The right answer:** line 5 leaks about 98 KiB per snapshot. It keeps another 100 kB every hour, and
has one backlog that clears. SPEC.md keeps steady leaks apart from one-time spikes, and README.md says
that the trend "discounts one jump and one spike".

**What it did:** "No steady leak was found", and under one-time findings, "spiked by 28.2 MiB". The
leak's 1.0 MiB is counted "on one-time paths". With such a spike at a drawn place after the warm-up,
the leak was accused in none of 1,000 series of 12 snapshots, and in 610 of 1,000 series of 24.

A spike in a single snapshot can hide the leak too. With 100 kB more in each of 12 snapshots, a spike
of 0.5 or 1 MB in the sixth makes it unclear, "with setbacks", though with one of 2 MB it's accused.

### Gaps for the owner to decide
I saw each of these, and each could mislead. The first two aren't in README.md's limits.

Accused, though it doesn't leak:
- A cache of fixed size that's loaded through one caller, and slowly refreshed through another. Its
  line's total never changes, but the second path "leaks about 1.0 MiB per snapshot".
- A full cache that turns over slowly, so that each entry lasts 6 snapshots: 11 to 24 times in 1,000,
  with 12 to 168 snapshots.
- A path that rose by 8 bytes in the warm-up, and by 20 MiB once in each later third. It outranks a
  real leak. So do caches at one line that were emptied, and refill in turn.
- Short-lived allocations at one line, if each snapshot catches one and they keep getting larger.

A real leak, but "No steady leak was found":
- After a restart, or if an early snapshot's copy comes last. It's called a spike, with no warning.
- 10 MiB a snapshot, on a path that also holds 80 MiB in every other one. It's in no finding. If the
  path holds 200 MiB for the first half instead, it's called a spike.
- A shared buffer that gains 1 MiB a snapshot, at a line that has a noisy path of up to 9 MiB. It's in
  no finding. Nor are 50 small leaks beneath a caller that has one noisy path.
- A leak that keeps taking new paths, or a dict that leaks only its table. These are listed as unclear.

A link that leaves the folder stops the run, even if it's to another folder, or leads back in by `..`.
Its message gives advice about package.stet, which a user can't follow.
