// Decides how one series of sizes, with a size for each snapshot, behaved over time.
//
// The first third of a series is the warm-up, and says nothing about leaks. After it, the measure
// follows the floor: the bytes that no later snapshot gave back. A leak raises the floor in the
// last third about as fast as in the middle one, and neither a full cache nor a spike does.

// This leaves five sizes after the warm-up. With fewer, noise would often rise all the way by
// chance.
pub const min_snapshots = 6

pub type MinGrowth = Size where it >= 1, "must be at least 1"

// In the order of their rank. Only a leak is an accusation.
pub type Tier = leak | unclear | one_time

pub table Shape | tier: Tier {
  steady        | :leak
  stalled       | :unclear
  slowing       | :unclear
  recent        | :unclear
}

pub data Trend {
  shape: Shape,
  // What ranks it within its tier: the bytes that it kept after the warm-up.
  bytes: Int,
}

// Returns none if nothing stands out, or if there are too few snapshots to tell.
pub fn judge(sizes: [Size], min_growth: MinGrowth) -> Trend? {
  if sizes.size < min_snapshots { return none }

  settled = sizes[warm_up(sizes.size)..]
  gains = without_largest_jump(floor_gains(settled))
  middle = gains[..gains.size / 2].sum()
  late = gains[gains.size / 2..].sum()
  kept = middle + late

  // Two rises can be a single burst that a snapshot happened to cut in half.
  has_repeated = floor_gains(sizes).count(gain => gain > 0) >= 3
  is_growing = has_repeated and kept >= min_growth and late * 4 >= middle
  if not is_growing { return none }

  Trend { shape: shape_of_growth(gains, middle, late), bytes: kept }
}

// Returns how many snapshots come before the two thirds that are judged.
pub fn warm_up(snapshots: Size) -> Int { snapshots - 1 - judged_intervals(snapshots) }

pub fn judged_intervals(snapshots: Size) -> Int { snapshots / 3 * 2 }

fn shape_of_growth(gains: [Size], middle: Int, late: Int) -> Shape {
  if has_stalled(gains) { return :stalled }
  if late * 3 < middle * 2 { return :slowing }
  if middle * 4 < late { return :recent }
  :steady
}

// Returns how far the floor rose in each interval between two snapshots.
fn floor_gains(sizes: [Size]) -> List<Size> {
  require sizes.size > 0

  var gains = List<Size>.filled(sizes.size - 1, 0), floor = sizes[sizes.size - 1]
  for at in reverse 0..sizes.size - 1 {
    if sizes[at] < floor {
      gains[at] = floor - sizes[at]
      floor = sizes[at]
    }
  }

  gains
}

// Cuts the largest gain down to the second largest, so that one jump, such as a dict that doubled
// its table, neither makes a trend nor hides one.
fn without_largest_jump(gains: [Size]) -> List<Size> {
  var largest: Size = 0, second: Size = 0
  for gain in gains {
    second = max(second, min(gain, largest))
    largest = max(largest, gain)
  }

  gains.map(gain => min(gain, second))
}

// Returns true if the series ends in a longer pause than any that it has resumed from. So a leak
// that comes in regular bursts hasn't stalled, and a cache that has only just filled has.
fn has_stalled(gains: [Size]) -> Bool {
  // An interval is part of a pause if it gained less than a quarter of the average.
  least_gain = gains.sum().ceil_div(4 * gains.size)
  var pause = 0, longest_pause = 0, has_begun = false
  for gain in gains {
    if gain >= least_gain {
      longest_pause = max(longest_pause, pause)
      pause = 0
      has_begun = true
    } else if has_begun {
      pause += 1
    }
  }

  pause > longest_pause
}
