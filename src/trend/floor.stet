// Measures the floor of a series: the bytes that no later snapshot gave back. A leak raises the
// floor in the last third about as fast as in the middle one, and neither a full cache nor a spike
// does.
part of trend

// Returns the bytes that the series kept after the warm-up, whether or not they make a trend.
pub fn kept(sizes: [Size]) -> Int {
  require sizes.size >= min_snapshots

  Climb.of(sizes).kept()
}

// What the floor did after the warm-up. `middle` and `late` are its gains in each third.
data Climb { sizes: List<Size>, gains: List<Size>, middle: Int, late: Int }

fn Climb.of(sizes: [Size]) -> Climb {
  require sizes.size >= min_snapshots

  claim result.middle >= 0 and result.late >= 0
  claim if has_leveled_off(sizes) { result.late == 0 }
  claim result.gains.size == intervals_after_warm_up(sizes.size)
  claim every pace: Int {
    if climbs_at(sizes, pace) {
      result.sizes.is_sorted()
        and are_near(result.gains, pace)
        and is_near(result.middle, pace * (sizes.size / 3))
        and is_near(result.late, pace * (sizes.size / 3))
    }
  }

  settled = settled_sizes(sizes)
  gains = without_largest_jump(floor_gains(settled))
  half = gains.size / 2

  prove if has_leveled_off(sizes) {
    every gain in gains[half..] { gain == 0 }
  }

  prove every pace: Int {
    if climbs_at(sizes, pace) {
      every at in 0..gains.size { is_near(rise(settled, at), pace) }
    }
  }

  prove every pace: Int {
    if are_near(gains, pace) {
      is_near(gains[..half].sum(), pace * half) and is_near(gains[half..].sum(), pace * half)
    }
  } by {
    // Each third adds up the same number of gains.
    sum_is_near(gains[..half], pace)
    sum_is_near(gains[half..], pace)
  }

  Climb { sizes: settled, middle: gains[..half].sum(), late: gains[half..].sum(), gains }
}

proof fn sum_is_near(gains: [Size], pace: Int) {
  claim if are_near(gains, pace) { is_near(gains.sum(), pace * gains.size) }

  if gains.size > 0 { sum_is_near(gains[..gains.size - 1], pace) }
}

fn Climb.kept(self) -> Int { @middle + @late }

fn Climb.shape(self) -> Shape {
  if has_stalled(@gains) { return :stalled }
  if @is_slowing() { return :slowing }
  if @is_recent() { return :recent }
  :steady
}

// An even leak's rises are within a factor of 1.5, so its last third gains at least two thirds of
// what its middle one did.
fn Climb.is_slowing(self) -> Bool { @late * 3 < @middle * 2 }

// A leak may speed up. But if one third gained over four times what the other did, the climb is in
// just that third: it has either only begun, or is all but over.
const lopsided = 4

fn Climb.is_recent(self) -> Bool { @late > @middle * lopsided }

fn Climb.has_faded(self) -> Bool { @middle > @late * lopsided }

// Two rises can be a single burst that a snapshot happened to cut in half, so this asks for three.
fn has_repeated(sizes: [Size]) -> Bool {
  require sizes.size > 0

  claim if was_given_back(sizes) or seldom_rose(sizes) { not result }
  claim every pace: Int {
    if climbs_at(sizes, pace) { result }
  }

  var rises = 0
  for at, gain in floor_gains(sizes) {
    invariant rises <= range_list(0, at).count(i => rise(sizes, i) > 0)
    invariant every pace: Int {
      if climbs_at(sizes, pace) { rises >= at - warm_up_end(sizes.size) }
    }

    if gain > 0 { rises += 1 }
  }

  rises >= 3
}

// Returns how far the floor rose in each interval between two snapshots.
fn floor_gains(sizes: [Size]) -> List<Size> {
  require sizes.size > 0

  claim every at, gain in result {
    if never_falls_from(sizes, at) { gain == rise(sizes, at) }
  }

  claim result.size == sizes.size - 1
  claim every at, gain in result {
    if gain > 0 { sizes[at] < sizes[at + 1] }
  }

  claim if was_given_back(sizes) {
    every gain in result { gain == 0 }
  }

  var gains = List<Size>.filled(sizes.size - 1, 0), floor = sizes[sizes.size - 1]
  for at in reverse 0..sizes.size - 1 {
    invariant if never_falls_from(sizes, at) { floor == sizes[at] }

    if sizes[at] < floor {
      gains[at] = floor - sizes[at]
      floor = sizes[at]
    }
  }

  gains
}

// Cuts the largest gain down to the second largest, so that one jump, such as a dict that doubled
// its table, neither makes a trend nor hides one.
fn without_largest_jump(gains: [Size]) -> List<Size> {
  claim result.size == gains.size
  claim every at, gain in result { gain <= gains[at] }
  claim every at, gain in result {
    gains.size < 2 or gain >= min(gains[at], min(gains[0], gains[1]))
  }

  var largest: Size = 0, second: Size = 0
  for at, gain in gains {
    invariant if at >= 1 { largest >= gains[0] }
    invariant if at >= 2 { second >= min(gains[0], gains[1]) }

    second = max(second, min(gain, largest))
    largest = max(largest, gain)
  }

  gains.map(gain => min(gain, second))
}

// Returns true if the series ends in a longer pause than any that it has resumed from. So a leak
// that comes in regular bursts hasn't stalled, and a cache that has only just filled has.
fn has_stalled(gains: [Size]) -> Bool {
  claim every pace: Int {
    if are_near(gains, pace) { not result }
  }

  // A trickle doesn't end a pause, or a full cache that still creeps up would never be in one.
  quarter_of_average = gains.sum().ceil_div(4 * gains.size)
  pauses = Pauses.of(gains, quarter_of_average)
  pauses.current > pauses.longest
}

// A leaking dict doubles its table, and so waits twice as long for each step as for the last one.
// Returns true if there have been three steps, and a fourth of that kind isn't overdue.
fn may_step_again(gains: [Size], growth: Int) -> Bool {
  // This counts a table's last five doublings, and not the small entries between them.
  smallest_step = growth.ceil_div(32)
  pauses = Pauses.of(gains, smallest_step)
  pauses.ended >= 2 and pauses.current <= pauses.longest * 2 + 2
}

// A pause is a run of intervals that gain little, after one that gained enough. `longest` is among
// those that have ended.
data Pauses { ended: Int = 0, longest: Int = 0, current: Int = 0 }

fn Pauses.of(gains: [Size], enough: Int) -> Pauses {
  claim if gains.all(gain => gain >= enough) { result.current == 0 }
  claim result.longest >= 0

  var pauses = Pauses {}, has_begun = false
  for gain in gains {
    if gain >= enough {
      if pauses.current > 0 { pauses.ended += 1 }
      pauses.longest = max(pauses.longest, pauses.current)
      pauses.current = 0
      has_begun = true
    } else if has_begun {
      pauses.current += 1
    }
  }

  pauses
}
