// Tells a cache that filled at once, and then wobbled, from a leak. Taken whole, it seems to climb,
// since every size after its jump is above every size before it.
part of trend

// It rose in the interval after `foot`, past the warm-up. Each earlier size differs from the foot,
// and each later one from the top, by less than half of that rise.
spec fn jumps_at(sizes: [Size], foot: Int) -> Bool {
  warm_up_end(sizes.size) <= foot < sizes.size - 1 and every at, size in sizes {
    (size - sizes[if at <= foot { foot } else { foot + 1 }]).abs() * 2 < rise(sizes, foot)
  }
}

pub spec fn has_jumped(sizes: [Size]) -> Bool {
  opaque

  any foot in 0..sizes.size { jumps_at(sizes, foot) }
}

spec fn falls_after_jump(sizes: [Size], foot: Int) -> Bool {
  jumps_at(sizes, foot) and not never_falls_from(sizes, foot + 1)
}

// One side of a jump runs up to its foot, and the other from its top on.
data Jump { foot: Int, top: Int }

// Corrects `whole`, which is what the series seems to be when it's taken whole. If it has a jump
// that could mislead, an accusation only stands if a side of that jump leaks.
fn judge_by_sides(sizes: [Size], whole: Trend?, min_growth: MinGrowth) -> Trend? {
  require sizes.size >= min_snapshots

  if jump_before_fall(sizes) is some(jump) {
    sides = Sides.of(sizes, jump, min_growth)
    growth = change(sizes)
    if sides == :quiet and growth >= min_growth {
      shape: Shape = if whole?.shape == :refilled { :refilled } else { :rose_once }
      return Trend { shape, bytes: growth }
    }

    if sides != :leaking { return unaccused(try whole) }
  }

  found = try whole
  if found.shape.tier == :leak
      and jump_beneath_spike(sizes) is some(jump)
      and Sides.of(sizes, jump, min_growth) != :leaking {
    return unaccused(found)
  }

  found
}

// What the worse of a jump's two sides is. A quiet side has only one-time growth, or none.
type Sides = leaking | unclear | quiet

// Judges each side as a series of its own.
fn Sides.of(sizes: [Size], jump: Jump, min_growth: MinGrowth) -> Sides {
  before = judge(sizes[..jump.foot + 1], min_growth)?.shape.tier
  if before == :leak { return :leaking }

  after = judge(sizes[jump.top..], min_growth)?.shape.tier
  if after == :leak { return :leaking }
  if before == :unclear or after == :unclear { :unclear } else { :quiet }
}

// Returns the series' jump, if it has fallen since.
fn jump_before_fall(sizes: [Size]) -> Jump? {
  claim result is none or not never_falls_from(sizes, warm_up_end(sizes.size))

  foot = try find_jump(sizes)
  if find_last_fall(sizes, foot + 1) is none { none } else { Jump { foot, top: foot + 1 } }
}

// Returns the position of the jump's foot. Only the largest rise can be a jump.
fn find_jump(sizes: [Size]) -> Int? {
  claim every foot: Int { (result == foot) == jumps_at(sizes, foot) }

  if sizes.size < 2 { return none }

  var foot = 0
  for at in 1..sizes.size - 1 {
    invariant 0 <= foot < at
    invariant every earlier in 0..at { rise(sizes, earlier) <= rise(sizes, foot) }

    if sizes[at + 1] - sizes[at] > sizes[foot + 1] - sizes[foot] { foot = at }
  }

  prove every other: Int {
    if jumps_at(sizes, other) { other == foot }
  }

  is_jump = foot >= warm_up(sizes.size) and dwarfs_its_sides(sizes, Jump { foot, top: foot + 1 })
  prove is_jump == jumps_at(sizes, foot)
  if is_jump { foot } else { none }
}

// Returns true if each side stays within less than half of the rise between the two.
fn dwarfs_its_sides(sizes: [Size], jump: Jump) -> Bool {
  height = sizes[jump.top] - sizes[jump.foot]
  sizes[..jump.foot + 1].all(size => (size - sizes[jump.foot]).abs() * 2 < height)
    and sizes[jump.top..].all(size => (size - sizes[jump.top]).abs() * 2 < height)
}

// Returns the jump beneath the spike that's discounted, if that lasts for several snapshots. The
// line across it spreads the jump out, so that a cache that overshot seems to climb.
fn jump_beneath_spike(sizes: [Size]) -> Jump? {
  require sizes.size >= min_snapshots

  claim result is none or not never_falls_from(sizes, warm_up_end(sizes.size))

  spike = try discounted_spike(sizes)
  jump = Jump { foot: spike.start - 1, top: spike.end }
  is_long = spike.end - spike.start > 1
  if is_long and dwarfs_its_sides(sizes, jump) { jump } else { none }
}
