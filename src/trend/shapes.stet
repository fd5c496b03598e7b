// Finds the shape that a series has when it's taken whole.
part of trend

fn judge_by_floor(sizes: [Size], min_growth: MinGrowth) -> Trend? {
  require sizes.size >= min_snapshots

  claim if sizes.all(size => size == 0) { result is none }
  claim if result is some(found) and is_innocent(sizes) { found.shape.tier != :leak }
  claim every pace: Int {
    if is_steady_leak(sizes, pace, min_growth) { result is some(found) and found.shape == :steady }
  }

  claim if result is some(found) and found.shape.tier == :leak { is_measured(sizes, found.bytes) }
  claim if grew_and_held(sizes, min_growth) { result is some(found) and found.shape != :spike }
  claim if grew_for_good(sizes, min_growth) { result is not none }

  climb = Climb.of(sizes)
  is_growing = has_repeated(sizes) and climb.kept() >= min_growth and climb.late * 4 >= climb.middle
  pairs = if is_growing { Pairs.of(climb.sizes) } else { Pairs {} }
  if is_growing and pairs.is_beyond_chance(climb.sizes.size) {
    return Trend { shape: climb.shape(), bytes: climb.kept() }
  }

  growth = sizes[sizes.size - 1] - sizes[0]
  has_ended = not has_repeated(sizes) or climb.late * 8 <= growth
  has_held = growth >= min_growth and largest_fall(sizes) * 4 <= growth
  if has_held and has_ended {
    shape: Shape = if may_step_again(floor_gains(sizes), growth) { :stepped } else { :rose_once }
    return Trend { shape, bytes: growth }
  }

  if is_growing and pairs.is_suggestive(climb.sizes.size) {
    return Trend { shape: :noisy, bytes: climb.kept() }
  }

  // It's still rising, but is too uneven to accuse.
  if has_held and climb.kept() >= min_growth {
    shape = climb.shape()
    return Trend { shape: if shape == :steady { :noisy } else { shape }, bytes: climb.kept() }
  }

  height = spike_height(sizes)
  if height >= min_growth { return Trend { shape: :spike, bytes: height } }

  last = sizes[sizes.size - 1]
  has_stayed = last_third(sizes).all(size => (size - last).abs() * 4 <= growth)
  if growth / 8 >= min_growth and has_stayed {
    Trend { shape: :refilled, bytes: growth }
  } else {
    none
  }
}

// Returns the most that the series ever stood below an earlier size.
fn largest_fall(sizes: [Size]) -> Int {
  claim every bytes: Int {
    if bytes >= 0 and falls_at_most(sizes, bytes) { result <= bytes }
  }

  var peak = 0, fall = 0
  for at, size in sizes {
    invariant peak == 0 or any earlier in sizes[..at] { earlier == peak }

    peak = max(peak, size)
    fall = max(fall, peak - size)
  }

  fall
}

// Returns how far the peak stands above both ends, or 0 if the series climbs halfway there more
// than once, as memory that's in regular use does.
fn spike_height(sizes: [Size]) -> Int {
  require sizes.size > 0

  peak = sizes.max() else panic("the series isn't empty")
  height = peak - max(sizes[0], sizes[sizes.size - 1])
  halfway = peak - height / 2
  var climbs = 0
  for at in 1..sizes.size {
    if sizes[at - 1] < halfway <= sizes[at] { climbs += 1 }
  }

  if climbs == 1 { height } else { 0 }
}

// Turns an accusation into unclear growth "with setbacks", and leaves any other verdict alone.
fn unaccused(found: Trend) -> Trend {
  if found.shape.tier == :leak { Trend { ..found, shape: :noisy } } else { found }
}
