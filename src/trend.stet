// Decides how one series of sizes, with a size for each snapshot, behaved over time.
//
// The first third of a series is the warm-up, and says nothing about leaks. This file has the
// verdict, and each of its parts has one kind of evidence.
part trend/terms, trend/shapes, trend/floor, trend/mann_kendall
part trend/spikes, trend/jumps, trend/rises, proofs/spikes

// This leaves five sizes after the warm-up. With fewer, noise would often rise all the way by
// chance.
pub const min_snapshots = 6

// Below this, one or two noisy series in a hundred pass for a leak.
pub const ample_snapshots = 9

pub type MinGrowth = Int where it >= 1

// In the order of their rank. Only a leak is an accusation.
pub type Tier = leak | unclear | one_time

// A path counts as filled if its shape `is_one_rise`. The two shapes that come "after a rise" are
// for a path that rose once and keeps rising. The report words them like `slowing` and `recent`,
// but such a path is still filled, and so is kept out of the sums that can be accused.
pub table Shape      | tier: Tier | is_one_rise: Bool {
  steady             | :leak      | false
  stalled            | :unclear   | false
  slowing            | :unclear   | false
  recent             | :unclear   | false
  noisy              | :unclear   | false
  stepped            | :unclear   | false
  filled_in_turn     | :unclear   | false  // Only a sum of filled paths has this shape.
  slowing_after_rise | :unclear   | true
  recent_after_rise  | :unclear   | true
  rose_once          | :one_time  | true
  refilled           | :one_time  | true  // It rose once too, after a fall.
  spike              | :one_time  | false
}

pub data Trend {
  shape: Shape,
  // What ranks it within its tier: the height of its steps, rise or spike, and otherwise the bytes
  // that it kept after the warm-up.
  bytes: Int,
}

// Returns none if nothing stands out, or if there are too few snapshots to tell.
//
// An even leak beneath a spike is beyond doubt, so that comes first. Any other series gets the
// shape that it has when it's taken whole, which is then corrected in two ways: a jump can make a
// cache look like a leak, and a busy spell can make a leak look like a cache.
pub fn judge(sizes: [Size], min_growth: MinGrowth) -> Trend? {
  claim if sizes.size < 6 or sizes.all(size => size == 0) { result is none }
  claim if result is some(found) and is_innocent(sizes) { found.shape.tier != :leak }
  claim every pace: Int {
    if leaks_evenly_at(sizes, pace, min_growth) { result is some(found) and found.shape == :steady }
  }

  // One spike changes neither that nor the pace.
  claim every pace: Int {
    if leaks_beneath_spike(sizes, pace, min_growth) {
      result is some(found)
        and found.shape == :steady
        and is_near(found.bytes, pace * intervals_after_warm_up(sizes.size))
    }
  }

  claim if result is some(found) and found.shape.tier == :leak { is_measured(sizes, found.bytes) }
  claim if grew_and_held(sizes, min_growth) { result is some(found) and found.shape != :spike }
  claim if grew_for_good(sizes, min_growth) { result is not none }

  // If it jumped and has fallen since, it's only accused if a side is, or beneath a spike.
  claim every foot in 0..sizes.size {
    if falls_after_jump(sizes, foot) and result?.shape.tier == :leak {
      is_leaking(sizes, min_growth)
        or judge(sizes[..foot + 1], min_growth)?.shape.tier == :leak
        or judge(sizes[foot + 1..], min_growth)?.shape.tier == :leak
    }
  }

  // What keeps rising is never said to have leveled off.
  claim if result is some(found) and found.shape is :rose_once | :refilled {
    not keeps_rising(sizes, min_growth) or nearly_full_at(found.shape, sizes) == sizes.size - 1
  }

  if sizes.size < min_snapshots { return none }

  if even_leak_beneath_spike(sizes, min_growth) is some(beneath) {
    proof hidden_leak_is_not_innocent(sizes, min_growth)
    return Trend { shape: :steady, bytes: kept(beneath) }
  }

  whole = judge_by_floor(sizes, min_growth)
  found = try judge_by_sides(sizes, whole, min_growth)
  unless_still_rising(found, sizes, min_growth)
}

// Returns true for a path that looks like a cache that filled once. It's never part of an
// accusation, except as part of one buffer.
pub fn is_filled(sizes: [Size], min_growth: MinGrowth) -> Bool {
  claim result == counts_as_filled(sizes, min_growth)
  claim if is_leaking(sizes, min_growth) { not result }

  proof hidden_leak_is_not_innocent(sizes, min_growth)
  last = sizes.size - 1
  if sizes.is_empty() or sizes[last] <= sizes[0] { return false }

  is_level = last_third(sizes).all(size => size == sizes[last])
  if is_level or count_rises(sizes) <= 2 { return true }

  shape = judge(sizes, min_growth)?.shape
  shape?.is_one_rise == true or (find_jump(sizes) is not none and shape?.tier != :leak)
}

// Returns the last size less the first.
pub fn change(sizes: [Size]) -> Int { sizes[sizes.size - 1] - sizes[0] }

fn last_third(sizes: [Size]) -> [Size] { sizes[sizes.size - 1 - sizes.size / 3..] }

fn count_rises(sizes: [Size]) -> Int {
  require sizes.size > 0

  claim result == range_list(0, sizes.size - 1).count(at => rise(sizes, at) > 0)

  var rises = 0
  for at in 0..sizes.size - 1 {
    if sizes[at + 1] > sizes[at] { rises += 1 }
  }

  rises
}

// Returns how many snapshots come before the two thirds that are judged.
pub fn warm_up(snapshots: Size) -> Int { snapshots - 1 - judged_intervals(snapshots) }

pub fn judged_intervals(snapshots: Size) -> Int { snapshots / 3 * 2 }

// Returns the position of the last size, from `start` on, that's larger than the next one.
fn find_last_fall(sizes: [Size], start: Size) -> Int? {
  claim if result is some(at) {
    at >= start and rise(sizes, at) < 0 and never_falls_from(sizes, at + 1)
  } else {
    never_falls_from(sizes, start)
  }

  for at in reverse start..sizes.size - 1 {
    if sizes[at + 1] < sizes[at] { return at }
  }

  none
}
