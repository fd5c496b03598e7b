// Decides how one series of sizes, with a size for each snapshot, behaved over time.
//
// The first third of a series is the warm-up, and says nothing about leaks. After it, the measure
// follows the floor: the bytes that no later snapshot gave back. A leak raises the floor in the
// last third about as fast as in the middle one, and neither a full cache nor a spike does.
part trend/spikes, trend/jumps, proofs/spikes

// This leaves five sizes after the warm-up. With fewer, noise would often rise all the way by
// chance.
pub const min_snapshots = 6

// Below this, one or two noisy series in a hundred pass for a leak.
pub const ample_snapshots = 9

pub type MinGrowth = Int where it >= 1

// In the order of their rank. Only a leak is an accusation.
pub type Tier = leak | unclear | one_time

// A path counts as filled if its shape `is_one_rise`.
pub table Shape  | tier: Tier | is_one_rise: Bool {
  steady         | :leak      | false
  stalled        | :unclear   | false
  slowing        | :unclear   | false
  recent         | :unclear   | false
  noisy          | :unclear   | false
  stepped        | :unclear   | false
  filled_in_turn | :unclear   | false
  tapering       | :unclear   | true  // It rose once, and is still rising more slowly.
  resumed        | :unclear   | true  // It rose once, and is rising again.
  rose_once      | :one_time  | true
  refilled       | :one_time  | true  // It rose once too, after a fall.
  spike          | :one_time  | false
}

pub data Trend {
  shape: Shape,
  // What ranks it within its tier: the height of its steps, rise or spike, and otherwise the bytes
  // that it kept after the warm-up.
  bytes: Int,
}

// A cache: it didn't change at all in the last third of the series.
pub spec fn has_leveled_off(sizes: [Size]) -> Bool {
  every at in 0..sizes.size {
    if at >= sizes.size - 1 - sizes.size / 3 { sizes[at] == sizes[sizes.size - 1] }
  }
}

// A spike: it ends as low as it has ever been.
pub spec fn was_given_back(sizes: [Size]) -> Bool {
  every size in sizes { size >= sizes[sizes.size - 1] }
}

// A jump: it rose in only one or two intervals.
pub spec fn seldom_rose(sizes: [Size]) -> Bool {
  range_list(0, sizes.size - 1).count(at => rise(sizes, at) > 0) <= 2
}

pub spec fn rise(sizes: [Size], at: Int) -> Int {
  if 0 <= at < sizes.size - 1 { sizes[at + 1] - sizes[at] } else { 0 }
}

pub spec fn is_innocent(sizes: [Size]) -> Bool {
  has_leveled_off(sizes) or was_given_back(sizes) or seldom_rose(sizes)
}

// A cache that filled once: it ends higher than it began, but has leveled off or only jumped.
pub spec fn filled_once(sizes: [Size]) -> Bool {
  sizes.size > 0
    and sizes[sizes.size - 1] > sizes[0]
    and (has_leveled_off(sizes) or seldom_rose(sizes))
}

// The owner's whole rule, which also takes in a path that rose once, even if it's still rising,
// and one that jumped and isn't accused by itself.
pub spec fn counts_as_filled(sizes: [Size], min_growth: MinGrowth) -> Bool {
  opaque

  filled_once(sizes)
    or judge(sizes, min_growth)?.shape.is_one_rise == true
    or (has_jumped(sizes) and judge(sizes, min_growth)?.shape.tier != :leak)
}

// Growth that nobody would want to miss, whatever its shape: it ends far higher than it began, and
// never fell by more than a quarter of that.
spec fn grew_and_held(sizes: [Size], min_growth: Int) -> Bool {
  opaque

  sizes.size >= 6
    and sizes[sizes.size - 1] - sizes[0] >= min_growth * 8
    and falls_at_most(sizes, (sizes[sizes.size - 1] - sizes[0]) / 4)
}

spec fn falls_at_most(sizes: [Size], bytes: Int) -> Bool {
  every at, size in sizes {
    every earlier in sizes[..at] { earlier - size <= bytes }
  }
}

// The same, whatever it did before: it ends far higher than it began, and for the last third it
// stayed within a quarter of that gain of where it ends.
spec fn grew_and_stayed(sizes: [Size], min_growth: Int) -> Bool {
  opaque

  last = sizes.last() else return false
  sizes.size >= 6
    and last - sizes[0] >= min_growth * 8
    and every at in sizes.size - 1 - sizes.size / 3..sizes.size {
      (sizes[at] - last).abs() * 4 <= last - sizes[0]
    }
}

pub spec fn grew_for_good(sizes: [Size], min_growth: Int) -> Bool {
  opaque

  grew_and_held(sizes, min_growth) or grew_and_stayed(sizes, min_growth)
}

// It rose in every interval of the last third, by `min_growth` or more in all.
spec fn keeps_rising(sizes: [Size], min_growth: Int) -> Bool {
  spec start = sizes.size - 1 - sizes.size / 3
  sizes.size >= 6
    and sizes[sizes.size - 1] - sizes[start] >= min_growth
    and every at in start..sizes.size - 1 { rise(sizes, at) > 0 }
}

// A steady leak: in every interval after the warm-up, it rose by `pace`, or up to half as much
// again.
pub spec fn climbs_at(sizes: [Size], pace: Int) -> Bool {
  sizes.size >= 6 and pace > 0 and every at in sizes.size - 1 - sizes.size / 3 * 2..sizes.size - 1 {
    is_near(rise(sizes, at), pace)
  }
}

pub spec fn is_near(gain: Int, pace: Int) -> Bool { pace <= gain and gain * 2 <= pace * 3 }

pub spec fn is_steady_leak(sizes: [Size], pace: Int, min_growth: Int) -> Bool {
  climbs_at(sizes, pace) and pace * (sizes.size / 3 * 2) >= min_growth
}

// It leaks evenly, or would but for one spike.
pub spec fn is_leaking(sizes: [Size], min_growth: Int) -> Bool {
  opaque

  any pace: Int {
    is_steady_leak(sizes, pace, min_growth) or leaks_beneath_spike(sizes, pace, min_growth)
  }
}

// If the series climbs evenly, `bytes` is about what it gained after the warm-up.
pub spec fn is_measured(sizes: [Size], bytes: Int) -> Bool {
  every pace: Int {
    if climbs_at(sizes, pace) { is_near(bytes, pace * (sizes.size / 3 * 2)) }
  }
}

spec fn are_near(gains: [Size], pace: Int) -> Bool {
  every gain in gains { is_near(gain, pace) }
}

// Returns none if nothing stands out, or if there are too few snapshots to tell.
pub fn judge(sizes: [Size], min_growth: MinGrowth) -> Trend? {
  claim if sizes.size < 6 or sizes.all(size => size == 0) { result is none }
  claim if result is some(found) and is_innocent(sizes) { found.shape.tier != :leak }
  claim every pace: Int {
    if is_steady_leak(sizes, pace, min_growth) { result is some(found) and found.shape == :steady }
  }

  // One spike changes neither that nor the pace.
  claim every pace: Int {
    if leaks_beneath_spike(sizes, pace, min_growth) {
      result is some(found)
        and found.shape == :steady
        and is_near(found.bytes, pace * (sizes.size / 3 * 2))
    }
  }

  claim if result is some(found) and found.shape.tier == :leak { is_measured(sizes, found.bytes) }
  claim if grew_and_held(sizes, min_growth) { result is some(found) and found.shape != :spike }
  claim if grew_for_good(sizes, min_growth) { result is not none }

  // If it jumped and has fallen since, it's only accused if a side is, or beneath a spike.
  claim every foot in 0..sizes.size {
    if falls_after_jump(sizes, foot) and result?.shape.tier == :leak {
      is_leaking(sizes, min_growth)
        or judge(sizes[..foot + 1], min_growth)?.shape.tier == :leak
        or judge(sizes[foot + 1..], min_growth)?.shape.tier == :leak
    }
  }

  // What keeps rising is never said to have leveled off.
  claim if result is some(found) and found.shape is :rose_once | :refilled {
    not keeps_rising(sizes, min_growth) or nearly_full_at(found.shape, sizes) == sizes.size - 1
  }

  if sizes.size < min_snapshots { return none }

  if even_leak_beneath_spike(sizes, min_growth) is some(beneath) {
    proof hidden_leak_is_not_innocent(sizes, min_growth)
    return Trend { shape: :steady, bytes: kept(beneath) }
  }

  var verdict = judge_by_floor(sizes, min_growth)
  if find_jump(sizes) is some(foot) and find_last_fall(sizes, foot + 1) is not none {
    before = judge(sizes[..foot + 1], min_growth)?.shape.tier
    after = judge(sizes[foot + 1..], min_growth)?.shape.tier
    verdict = judge_by_sides(sizes, verdict, [before, after], min_growth)
  }

  found = try verdict
  if found.shape.tier == :leak
      and spike_over_jump(sizes) is some(spike)
      and judge(sizes[..spike.start], min_growth)?.shape.tier != :leak
      and judge(sizes[spike.end..], min_growth)?.shape.tier != :leak {
    return Trend { ..found, shape: :noisy }
  }

  unless_still_rising(found, sizes, min_growth)
}

fn judge_by_floor(sizes: [Size], min_growth: MinGrowth) -> Trend? {
  require sizes.size >= min_snapshots

  claim if sizes.all(size => size == 0) { result is none }
  claim if result is some(found) and is_innocent(sizes) { found.shape.tier != :leak }
  claim every pace: Int {
    if is_steady_leak(sizes, pace, min_growth) { result is some(found) and found.shape == :steady }
  }

  claim if result is some(found) and found.shape.tier == :leak { is_measured(sizes, found.bytes) }
  claim if grew_and_held(sizes, min_growth) { result is some(found) and found.shape != :spike }
  claim if grew_for_good(sizes, min_growth) { result is not none }

  climb = Climb.of(sizes)
  is_growing = has_repeated(sizes) and climb.kept() >= min_growth and climb.late * 4 >= climb.middle
  pairs = if is_growing { Pairs.of(climb.sizes) } else { Pairs {} }
  if is_growing and pairs.is_beyond_chance(climb.sizes.size) {
    return Trend { shape: climb.shape(), bytes: climb.kept() }
  }

  growth = sizes[sizes.size - 1] - sizes[0]
  has_ended = not has_repeated(sizes) or climb.late * 8 <= growth
  has_held = growth >= min_growth and largest_fall(sizes) * 4 <= growth
  if has_held and has_ended {
    shape: Shape = if may_step_again(floor_gains(sizes), growth) { :stepped } else { :rose_once }
    return Trend { shape, bytes: growth }
  }

  if is_growing and pairs.is_suggestive(climb.sizes.size) {
    return Trend { shape: :noisy, bytes: climb.kept() }
  }

  // It's still rising, but is too uneven to accuse.
  if has_held and climb.kept() >= min_growth {
    shape = climb.shape()
    return Trend { shape: if shape == :steady { :noisy } else { shape }, bytes: climb.kept() }
  }

  height = spike_height(sizes)
  if height >= min_growth { return Trend { shape: :spike, bytes: height } }

  last = sizes[sizes.size - 1]
  has_stayed = last_third(sizes).all(size => (size - last).abs() * 4 <= growth)
  if growth / 8 >= min_growth and has_stayed {
    Trend { shape: :refilled, bytes: growth }
  } else {
    none
  }
}

// A rise that would be said to have leveled off is unclear instead, if it keeps rising.
fn unless_still_rising(found: Trend, sizes: [Size], min_growth: MinGrowth) -> Trend {
  require sizes.size >= min_snapshots

  last = sizes.size - 1
  if not found.shape.is_one_rise or nearly_full_at(found.shape, sizes) == last { return found }

  start = last - sizes.size / 3
  for at in start..last {
    if sizes[at + 1] <= sizes[at] { return found }
  }

  late = sizes[last] - sizes[start]
  if late < min_growth { return found }

  middle = sizes[start] - sizes[warm_up(sizes.size)]
  Trend { shape: if late < middle { :tapering } else { :resumed }, bytes: kept(sizes) }
}

// Returns true for a path that looks like a cache that filled once. It's never part of an
// accusation.
pub fn is_filled(sizes: [Size], min_growth: MinGrowth) -> Bool {
  claim result == counts_as_filled(sizes, min_growth)
  claim if is_leaking(sizes, min_growth) { not result }

  proof hidden_leak_is_not_innocent(sizes, min_growth)
  last = sizes.size - 1
  if sizes.is_empty() or sizes[last] <= sizes[0] { return false }

  is_level = last_third(sizes).all(size => size == sizes[last])
  if is_level or count_rises(sizes) <= 2 { return true }

  shape = judge(sizes, min_growth)?.shape
  shape?.is_one_rise == true or (find_jump(sizes) is not none and shape?.tier != :leak)
}

// Returns the position by which a series that rose once was within a tenth of its growth. It has
// leveled off unless that's the last.
pub fn nearly_full_at(shape: Shape, sizes: [Size]) -> Int {
  last = sizes[sizes.size - 1]
  nearly_full = last - (last - sizes[0]) / 10
  if shape == :refilled {
    // Its earlier spike may have reached the mark too.
    (sizes.find_last_where(size => size < nearly_full) else panic("the first size is smaller")) + 1
  } else {
    sizes.find_where(size => size >= nearly_full) else panic("the last size is that large")
  }
}

fn last_third(sizes: [Size]) -> [Size] { sizes[sizes.size - 1 - sizes.size / 3..] }

fn count_rises(sizes: [Size]) -> Int {
  require sizes.size > 0

  claim result == range_list(0, sizes.size - 1).count(at => rise(sizes, at) > 0)

  var rises = 0
  for at in 0..sizes.size - 1 {
    if sizes[at + 1] > sizes[at] { rises += 1 }
  }

  rises
}

// Returns the bytes that the series kept after the warm-up, whether or not they make a trend.
pub fn kept(sizes: [Size]) -> Int {
  require sizes.size >= min_snapshots

  Climb.of(sizes).kept()
}

// Returns how many snapshots come before the two thirds that are judged.
pub fn warm_up(snapshots: Size) -> Int { snapshots - 1 - judged_intervals(snapshots) }

pub fn judged_intervals(snapshots: Size) -> Int { snapshots / 3 * 2 }

// What the floor did after the warm-up. `middle` and `late` are its gains in each third.
data Climb { sizes: List<Size>, gains: List<Size>, middle: Int, late: Int }

fn Climb.of(sizes: [Size]) -> Climb {
  require sizes.size >= min_snapshots

  claim result.middle >= 0 and result.late >= 0
  claim if has_leveled_off(sizes) { result.late == 0 }
  claim result.gains.size == sizes.size / 3 * 2
  claim every pace: Int {
    if climbs_at(sizes, pace) {
      result.sizes.is_sorted()
        and are_near(result.gains, pace)
        and is_near(result.middle, pace * (sizes.size / 3))
        and is_near(result.late, pace * (sizes.size / 3))
    }
  }

  settled = settled_sizes(sizes)
  gains = without_largest_jump(floor_gains(settled))
  half = gains.size / 2

  prove if has_leveled_off(sizes) {
    every gain in gains[half..] { gain == 0 }
  }

  prove every pace: Int {
    if climbs_at(sizes, pace) {
      every at in 0..gains.size { is_near(rise(settled, at), pace) }
    }
  }

  prove every pace: Int {
    if are_near(gains, pace) {
      is_near(gains[..half].sum(), pace * half) and is_near(gains[half..].sum(), pace * half)
    }
  } by {
    // Each third adds up the same number of gains.
    sum_is_near(gains[..half], pace)
    sum_is_near(gains[half..], pace)
  }

  Climb { sizes: settled, middle: gains[..half].sum(), late: gains[half..].sum(), gains }
}

proof fn sum_is_near(gains: [Size], pace: Int) {
  claim if are_near(gains, pace) { is_near(gains.sum(), pace * gains.size) }

  if gains.size > 0 { sum_is_near(gains[..gains.size - 1], pace) }
}

fn Climb.kept(self) -> Int { @middle + @late }

fn Climb.shape(self) -> Shape {
  if has_stalled(@gains) { return :stalled }
  if @late * 3 < @middle * 2 { return :slowing }
  if @middle * 4 < @late { return :recent }
  :steady
}

// Two rises can be a single burst that a snapshot happened to cut in half, so this asks for three.
fn has_repeated(sizes: [Size]) -> Bool {
  require sizes.size > 0

  claim if was_given_back(sizes) or seldom_rose(sizes) { not result }
  claim every pace: Int {
    if climbs_at(sizes, pace) { result }
  }

  var rises = 0
  for at, gain in floor_gains(sizes) {
    invariant rises <= range_list(0, at).count(i => rise(sizes, i) > 0)
    invariant every pace: Int {
      if climbs_at(sizes, pace) { rises >= at - warm_up(sizes.size) }
    }

    if gain > 0 { rises += 1 }
  }

  rises >= 3
}

spec fn never_falls_from(sizes: [Size], start: Int) -> Bool {
  every at in start..sizes.size - 1 { rise(sizes, at) >= 0 }
}

// Returns the position of the last size, from `start` on, that's larger than the next one.
fn find_last_fall(sizes: [Size], start: Size) -> Int? {
  claim if result is some(at) {
    at >= start and rise(sizes, at) < 0 and never_falls_from(sizes, at + 1)
  } else {
    never_falls_from(sizes, start)
  }

  for at in reverse start..sizes.size - 1 {
    if sizes[at + 1] < sizes[at] { return at }
  }

  none
}

// Returns how far the floor rose in each interval between two snapshots.
fn floor_gains(sizes: [Size]) -> List<Size> {
  require sizes.size > 0

  claim every at, gain in result {
    if never_falls_from(sizes, at) { gain == rise(sizes, at) }
  }

  claim result.size == sizes.size - 1
  claim every at, gain in result {
    if gain > 0 { sizes[at] < sizes[at + 1] }
  }

  claim if was_given_back(sizes) {
    every gain in result { gain == 0 }
  }

  var gains = List<Size>.filled(sizes.size - 1, 0), floor = sizes[sizes.size - 1]
  for at in reverse 0..sizes.size - 1 {
    invariant if never_falls_from(sizes, at) { floor == sizes[at] }

    if sizes[at] < floor {
      gains[at] = floor - sizes[at]
      floor = sizes[at]
    }
  }

  gains
}

// Cuts the largest gain down to the second largest, so that one jump, such as a dict that doubled
// its table, neither makes a trend nor hides one.
fn without_largest_jump(gains: [Size]) -> List<Size> {
  claim result.size == gains.size
  claim every at, gain in result { gain <= gains[at] }
  claim every at, gain in result {
    gains.size < 2 or gain >= min(gains[at], min(gains[0], gains[1]))
  }

  var largest: Size = 0, second: Size = 0
  for at, gain in gains {
    invariant if at >= 1 { largest >= gains[0] }
    invariant if at >= 2 { second >= min(gains[0], gains[1]) }

    second = max(second, min(gain, largest))
    largest = max(largest, gain)
  }

  gains.map(gain => min(gain, second))
}

// Returns true if the series ends in a longer pause than any that it has resumed from. So a leak
// that comes in regular bursts hasn't stalled, and a cache that has only just filled has.
fn has_stalled(gains: [Size]) -> Bool {
  claim every pace: Int {
    if are_near(gains, pace) { not result }
  }

  quarter_of_average = gains.sum().ceil_div(4 * gains.size)
  pauses = Pauses.of(gains, quarter_of_average)
  pauses.current > pauses.longest
}

// A leaking dict doubles its table, and so waits twice as long for each step as for the last one.
// Returns true if there have been three steps, and a fourth of that kind isn't overdue.
fn may_step_again(gains: [Size], growth: Int) -> Bool {
  pauses = Pauses.of(gains, growth.ceil_div(32))
  pauses.ended >= 2 and pauses.current <= pauses.longest * 2 + 2
}

// A pause is a run of intervals that gain little, after one that gained enough. `longest` is among
// those that have ended.
data Pauses { ended: Int = 0, longest: Int = 0, current: Int = 0 }

fn Pauses.of(gains: [Size], enough: Int) -> Pauses {
  claim if gains.all(gain => gain >= enough) { result.current == 0 }
  claim result.longest >= 0

  var pauses = Pauses {}, has_begun = false
  for gain in gains {
    if gain >= enough {
      if pauses.current > 0 { pauses.ended += 1 }
      pauses.longest = max(pauses.longest, pauses.current)
      pauses.current = 0
      has_begun = true
    } else if has_begun {
      pauses.current += 1
    }
  }

  pauses
}

// Returns the sizes after the warm-up, with a straight line across one tall spike. Otherwise a busy
// spell could hide the leak beneath it.
fn settled_sizes(sizes: [Size]) -> List<Size> {
  require sizes.size >= min_snapshots

  claim result.size == judged_intervals(sizes.size) + 1

  // A size is only changed if there's a fall after it.
  claim every at in warm_up(sizes.size)..sizes.size {
    if never_falls_from(sizes, at) { result[at - warm_up(sizes.size)] == sizes[at] }
  }

  start = warm_up(sizes.size)
  spike = discounted_spike(sizes) else return sizes[start..]
  copy without_spike(sizes, spike)[start..]
}

// Among all pairs of snapshots, how often the later one is larger, and how often it's smaller.
data Pairs { rising: Int = 0, falling: Int = 0 }

fn Pairs.of(sizes: [Size]) -> Pairs {
  claim if sizes.is_sorted() { result.falling == 0 }

  var pairs = Pairs {}
  for at, size in sizes {
    pairs.rising += sizes[..at].count(earlier => earlier < size)
    pairs.falling += sizes[..at].count(earlier => earlier > size)
  }

  pairs
}

// The Mann-Kendall score: how many standard deviations the pairs are from what chance would give.
fn Pairs.score(self, snapshots: Int) -> F64 {
  n = F64(snapshots)
  F64(@rising - @falling) / (n * (n - 1.0) * (2.0 * n + 5.0) / 18.0).sqrt()
}

// A service has thousands of noisy paths, and a few of them reach a score of 3 by luck. So the bar
// is higher than that, except for a series that's too short to reach it and seldom or never falls.
fn Pairs.is_beyond_chance(self, snapshots: Int) -> Bool {
  score = @score(snapshots)
  @falling == 0 or score >= 4.5 or (score >= 3.0 and @rising >= @falling * 6)
}

fn Pairs.is_suggestive(self, snapshots: Int) -> Bool {
  @rising >= @falling * 3 or @score(snapshots) >= 3.0
}

// Returns the most that the series ever stood below an earlier size.
fn largest_fall(sizes: [Size]) -> Int {
  claim every bytes: Int {
    if bytes >= 0 and falls_at_most(sizes, bytes) { result <= bytes }
  }

  var peak = 0, fall = 0
  for at, size in sizes {
    invariant peak == 0 or any earlier in sizes[..at] { earlier == peak }

    peak = max(peak, size)
    fall = max(fall, peak - size)
  }

  fall
}

// Returns how far the peak stands above both ends, or 0 if the series climbs halfway there more
// than once, as memory that's in regular use does.
fn spike_height(sizes: [Size]) -> Int {
  require sizes.size > 0

  peak = sizes.max() else panic("the series isn't empty")
  height = peak - max(sizes[0], sizes[sizes.size - 1])
  halfway = peak - height / 2
  var climbs = 0
  for at in 1..sizes.size {
    if sizes[at - 1] < halfway <= sizes[at] { climbs += 1 }
  }

  if climbs == 1 { height } else { 0 }
}
