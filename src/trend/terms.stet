// The terms that the claims about a series use. None of this is built into the program.
part of trend

// The series is cut in three from its end, and what's over goes to the warm-up. This is the
// position of the snapshot with which the warm-up ends, and the middle third begins.
pub spec fn warm_up_end(snapshots: Int) -> Int {
  snapshots - 1 - intervals_after_warm_up(snapshots)
}

pub spec fn intervals_after_warm_up(snapshots: Int) -> Int { snapshots / 3 * 2 }

spec fn last_third_start(snapshots: Int) -> Int { snapshots - 1 - snapshots / 3 }

pub spec fn rise(sizes: [Size], at: Int) -> Int {
  if 0 <= at < sizes.size - 1 { sizes[at + 1] - sizes[at] } else { 0 }
}

spec fn never_falls_from(sizes: [Size], start: Int) -> Bool {
  every at in start..sizes.size - 1 { rise(sizes, at) >= 0 }
}

// A cache: it didn't change at all in the last third of the series.
pub spec fn has_leveled_off(sizes: [Size]) -> Bool {
  every at in 0..sizes.size {
    if at >= last_third_start(sizes.size) { sizes[at] == sizes[sizes.size - 1] }
  }
}

// A spike: it ends as low as it has ever been.
pub spec fn was_given_back(sizes: [Size]) -> Bool {
  every size in sizes { size >= sizes[sizes.size - 1] }
}

// One burst, which a snapshot may have cut in half: it rose in at most two intervals.
pub spec fn seldom_rose(sizes: [Size]) -> Bool {
  range_list(0, sizes.size - 1).count(at => rise(sizes, at) > 0) <= 2
}

pub spec fn is_innocent(sizes: [Size]) -> Bool {
  has_leveled_off(sizes) or was_given_back(sizes) or seldom_rose(sizes)
}

// This is what README.md calls "filled", and what `is_filled` works out. There are three ways: it
// ends higher than it began, but has leveled off or seldom rose; it rose once, even if it's still
// rising; or it jumped, and isn't accused by itself.
pub spec fn counts_as_filled(sizes: [Size], min_growth: MinGrowth) -> Bool {
  opaque

  spec ends_higher = sizes.size > 0 and sizes[sizes.size - 1] > sizes[0]
  (ends_higher and (has_leveled_off(sizes) or seldom_rose(sizes)))
    or judge(sizes, min_growth)?.shape.is_one_rise == true
    or (has_jumped(sizes) and judge(sizes, min_growth)?.shape.tier != :leak)
}

// Growth that nobody would want to miss, whatever its shape: it ends far higher than it began, and
// never fell by more than a quarter of that.
spec fn grew_and_held(sizes: [Size], min_growth: Int) -> Bool {
  opaque

  sizes.size >= 6
    and sizes[sizes.size - 1] - sizes[0] >= min_growth * 8
    and falls_at_most(sizes, (sizes[sizes.size - 1] - sizes[0]) / 4)
}

spec fn falls_at_most(sizes: [Size], bytes: Int) -> Bool {
  every at, size in sizes {
    every earlier in sizes[..at] { earlier - size <= bytes }
  }
}

// The same, whatever it did before: it ends far higher than it began, and for the last third it
// stayed within a quarter of that gain of where it ends.
spec fn grew_and_stayed(sizes: [Size], min_growth: Int) -> Bool {
  opaque

  last = sizes.last() else return false
  sizes.size >= 6
    and last - sizes[0] >= min_growth * 8
    and every at in last_third_start(sizes.size)..sizes.size {
      (sizes[at] - last).abs() * 4 <= last - sizes[0]
    }
}

pub spec fn grew_for_good(sizes: [Size], min_growth: Int) -> Bool {
  opaque

  grew_and_held(sizes, min_growth) or grew_and_stayed(sizes, min_growth)
}

// It rose in every interval of the last third, by `min_growth` or more in all.
spec fn keeps_rising(sizes: [Size], min_growth: Int) -> Bool {
  spec start = last_third_start(sizes.size)
  sizes.size >= 6
    and sizes[sizes.size - 1] - sizes[start] >= min_growth
    and every at in start..sizes.size - 1 { rise(sizes, at) > 0 }
}

// In every interval after the warm-up, it rose by `pace`, or up to half as much again.
pub spec fn climbs_at(sizes: [Size], pace: Int) -> Bool {
  sizes.size >= 6
    and pace > 0
    and every at in warm_up_end(sizes.size)..sizes.size - 1 { is_near(rise(sizes, at), pace) }
}

pub spec fn is_near(gain: Int, pace: Int) -> Bool { pace <= gain and gain * 2 <= pace * 3 }

spec fn are_near(gains: [Size], pace: Int) -> Bool {
  every gain in gains { is_near(gain, pace) }
}

// This is what README.md calls "leaks evenly". Its "steady leak" is wider: that's whatever `judge`
// gives the shape `steady`.
pub spec fn leaks_evenly_at(sizes: [Size], pace: Int, min_growth: Int) -> Bool {
  climbs_at(sizes, pace) and pace * intervals_after_warm_up(sizes.size) >= min_growth
}

// It leaks evenly, or would but for one spike.
pub spec fn is_leaking(sizes: [Size], min_growth: Int) -> Bool {
  opaque

  any pace: Int {
    leaks_evenly_at(sizes, pace, min_growth) or leaks_beneath_spike(sizes, pace, min_growth)
  }
}

// If the series climbs evenly, `bytes` is about what it gained after the warm-up.
pub spec fn is_measured(sizes: [Size], bytes: Int) -> Bool {
  every pace: Int {
    if climbs_at(sizes, pace) { is_near(bytes, pace * intervals_after_warm_up(sizes.size)) }
  }
}
