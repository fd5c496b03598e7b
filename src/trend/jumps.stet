// Tells a cache that filled at once, and then wobbled, from a leak. Taken whole, it seems to climb,
// since every size after its jump is above every size before it.
part of trend

// It rose in the interval after `foot`, past the warm-up. Each earlier size differs from the foot,
// and each later one from the top, by less than half of that rise.
spec fn jumps_at(sizes: [Size], foot: Int) -> Bool {
  sizes.size - 1 - sizes.size / 3 * 2 <= foot < sizes.size - 1 and every at, size in sizes {
    (size - sizes[if at <= foot { foot } else { foot + 1 }]).abs() * 2 < rise(sizes, foot)
  }
}

pub spec fn has_jumped(sizes: [Size]) -> Bool {
  opaque

  any foot in 0..sizes.size { jumps_at(sizes, foot) }
}

spec fn falls_after_jump(sizes: [Size], foot: Int) -> Bool {
  jumps_at(sizes, foot) and not never_falls_from(sizes, foot + 1)
}

// Returns the position of the jump's foot. Only the largest rise can be a jump.
fn find_jump(sizes: [Size]) -> Int? {
  claim every foot: Int { (result == foot) == jumps_at(sizes, foot) }

  if sizes.size < 2 { return none }

  var foot = 0
  for at in 1..sizes.size - 1 {
    invariant 0 <= foot < at
    invariant every earlier in 0..at { rise(sizes, earlier) <= rise(sizes, foot) }

    if sizes[at + 1] - sizes[at] > sizes[foot + 1] - sizes[foot] { foot = at }
  }

  prove every other: Int {
    if jumps_at(sizes, other) { other == foot }
  }

  is_jump = foot >= warm_up(sizes.size) and dwarfs_its_sides(sizes, foot, foot + 1)
  prove is_jump == jumps_at(sizes, foot)
  if is_jump { foot } else { none }
}

// Returns true if the sizes up to `foot`, and those from `top` on, stay within less than half of
// the rise between the two.
fn dwarfs_its_sides(sizes: [Size], foot: Int, top: Int) -> Bool {
  height = sizes[top] - sizes[foot]
  sizes[..foot + 1].all(size => (size - sizes[foot]).abs() * 2 < height)
    and sizes[top..].all(size => (size - sizes[top]).abs() * 2 < height)
}

// Returns the spike that's discounted, if it lasts for several snapshots and has a jump beneath it.
// The line across it spreads that jump out, so that a cache that overshot seems to climb.
fn spike_over_jump(sizes: [Size]) -> Spike? {
  require sizes.size >= min_snapshots

  claim result is none or not never_falls_from(sizes, warm_up(sizes.size))

  spike = try discounted_spike(sizes)
  is_long = spike.end - spike.start > 1
  if is_long and dwarfs_its_sides(sizes, spike.start - 1, spike.end) { spike } else { none }
}

// Judges a series that jumped and has fallen since. `whole` is what it seems to be when it's taken
// whole, and `sides` has what each side of the jump is by itself.
fn judge_by_sides(
  sizes: [Size],
  whole: Trend?,
  sides: [Tier?; 2],
  min_growth: MinGrowth,
) -> Trend? {
  require sizes.size >= min_snapshots

  if sides.has(:leak) { return whole }

  growth = sizes[sizes.size - 1] - sizes[0]
  if not sides.has(:unclear) and growth >= min_growth {
    return Trend {
      shape: if whole?.shape == :refilled { :refilled } else { :rose_once },
      bytes: growth,
    }
  }

  found = try whole
  if found.shape.tier == :leak { Trend { ..found, shape: :noisy } } else { found }
}
