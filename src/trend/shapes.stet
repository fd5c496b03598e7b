// Finds the shape that a series has when it's taken whole.
part of trend

// Returns the first reading that fits the series.
fn judge_by_floor(sizes: [Size], min_growth: MinGrowth) -> Trend? {
  require sizes.size >= min_snapshots

  claim if sizes.all(size => size == 0) { result is none }
  claim if result is some(found) and is_innocent(sizes) { found.shape.tier != :leak }
  claim every pace: Int {
    if leaks_evenly_at(sizes, pace, min_growth) { result is some(found) and found.shape == :steady }
  }

  claim if result is some(found) and found.shape.tier == :leak { is_measured(sizes, found.bytes) }
  claim if grew_and_held(sizes, min_growth) { result is some(found) and found.shape != :spike }
  claim if grew_for_good(sizes, min_growth) { result is not none }

  series = Measures.of(sizes, min_growth)
  series.as_clear_climb()
    else series.as_finished_rise(sizes)
    else series.as_doubtful_climb(min_growth)
    else as_lone_peak(sizes, min_growth)
    else as_refill(sizes, min_growth)
}

// The measures that several of the shapes go by.
data Measures {
  climb: Climb,
  // How sure it is that the floor is still climbing.
  evidence: Evidence,
  // The last size less the first.
  growth: Int,
  // It grew by `min_growth` or more, and never gave much of that back.
  has_held: Bool,
  // Whatever growth it had is over.
  has_ended: Bool,
}

fn Measures.of(sizes: [Size], min_growth: MinGrowth) -> Measures {
  require sizes.size >= min_snapshots

  climb = Climb.of(sizes)
  growth = change(sizes)
  is_repeated = has_repeated(sizes)
  is_climbing = is_repeated and climb.kept() >= min_growth and not climb.has_faded()
  Measures {
    evidence: if is_climbing { evidence_of_rise(climb.sizes) } else { :weak },
    growth,
    has_held: growth >= min_growth and is_wobble(largest_fall(sizes), growth),
    has_ended: not is_repeated or is_creep(climb.late, growth),
    climb,
  }
}

// A full cache still moves as its entries come and go. Up to a quarter of its growth counts as
// that, and not as memory that's given back.
fn is_wobble(bytes: Int, growth: Int) -> Bool { bytes * 4 <= growth }

// A leak gains about a third of its growth in the last third. An eighth is far less, as when a full
// cache still creeps up.
fn is_creep(late_gain: Int, growth: Int) -> Bool { late_gain * 8 <= growth }

// The floor is still climbing, beyond chance. No other reading can be a leak.
fn Measures.as_clear_climb(self) -> Trend? {
  if @evidence == :strong { Trend { shape: @climb.shape(), bytes: @climb.kept() } } else { none }
}

// It grew and then stopped, for good or until its next step.
fn Measures.as_finished_rise(self, sizes: [Size]) -> Trend? {
  if not (@has_held and @has_ended) { return none }

  shape: Shape = if may_step_again(floor_gains(sizes), @growth) { :stepped } else { :rose_once }
  Trend { shape, bytes: @growth }
}

// It's still rising, but is too uneven to accuse.
fn Measures.as_doubtful_climb(self, min_growth: MinGrowth) -> Trend? {
  bytes = @climb.kept()
  if @evidence == :suggestive { return Trend { shape: :noisy, bytes } }
  if not @has_held or bytes < min_growth { return none }

  unaccused(Trend { shape: @climb.shape(), bytes })
}

// The whole series is one spike, of any length.
fn as_lone_peak(sizes: [Size], min_growth: MinGrowth) -> Trend? {
  height = lone_peak_height(sizes)
  if height >= min_growth { Trend { shape: :spike, bytes: height } } else { none }
}

// A series that fell a long way may just be noise that happens to end high. So it has to gain this
// many times `min_growth` to be listed.
const refill_margin = 8

// Whatever it did before, it ends far higher than it began, and only wobbled in the last third.
fn as_refill(sizes: [Size], min_growth: MinGrowth) -> Trend? {
  growth = change(sizes)
  last = sizes[sizes.size - 1]
  has_stayed = last_third(sizes).all(size => is_wobble((size - last).abs(), growth))
  if growth / refill_margin >= min_growth and has_stayed {
    Trend { shape: :refilled, bytes: growth }
  } else {
    none
  }
}

// Returns the most that the series ever stood below an earlier size.
fn largest_fall(sizes: [Size]) -> Int {
  claim every bytes: Int {
    if bytes >= 0 and falls_at_most(sizes, bytes) { result <= bytes }
  }

  var peak = 0, fall = 0
  for at, size in sizes {
    invariant peak == 0 or any earlier in sizes[..at] { earlier == peak }

    peak = max(peak, size)
    fall = max(fall, peak - size)
  }

  fall
}

// Returns how far the peak stands above both ends, or 0 if the series climbs halfway there more
// than once, as memory that's in regular use does.
fn lone_peak_height(sizes: [Size]) -> Int {
  require sizes.size > 0

  peak = sizes.max() else panic("the series isn't empty")
  height = peak - max(sizes[0], sizes[sizes.size - 1])
  halfway = peak - height / 2
  var climbs = 0
  for at in 1..sizes.size {
    if sizes[at - 1] < halfway <= sizes[at] { climbs += 1 }
  }

  if climbs == 1 { height } else { 0 }
}

// Turns an accusation into unclear growth "with setbacks", and leaves any other verdict alone.
fn unaccused(found: Trend) -> Trend {
  if found.shape.tier == :leak { Trend { ..found, shape: :noisy } } else { found }
}
