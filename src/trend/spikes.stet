// Looks beneath a spike, so that one busy spell doesn't hide a leak. There are two searches:
// - An even leak shows through a spike of any height. It never falls, so only the spike that ends
//   with the last fall can hide one, and `spike_at_last_fall` finds that.
// - Any other series may have many small ups and downs. So before its floor is measured, only its
//   `tallest_spike` is discounted, and only if that dwarfs what the floor gained.
//
// Neither makes a finding of the shape `spike`. That's for a series that's nothing but one peak,
// and goes by `lone_peak_height`.
part of trend

// The snapshots from `start` until just before `end` are at most a sixth of the series, and each
// holds more than the one at `end`.
spec fn is_spike(sizes: [Size], start: Int, end: Int) -> Bool {
  0 < start < end < sizes.size
    and end - start <= sizes.size / 6
    and every at in start..end { sizes[at] > sizes[end] }
}

// The size at this position, once a straight line joins the spike's two neighbors.
spec fn size_beneath(sizes: [Size], start: Int, end: Int, at: Int) -> Int {
  if 0 < start <= at < end < sizes.size {
    before = sizes[start - 1]
    before + ((sizes[end] - before) * (at - start + 1)).floor_div(end - start + 1)
  } else {
    sizes.get(at) else 0
  }
}

spec fn climbs_beneath(sizes: [Size], start: Int, end: Int, pace: Int) -> Bool {
  is_spike(sizes, start, end) and pace > 0 and every at in warm_up_end(sizes.size)..sizes.size - 1 {
    is_near(size_beneath(sizes, start, end, at + 1) - size_beneath(sizes, start, end, at), pace)
  }
}

// It would leak evenly at this pace, but for one spike of any height.
pub spec fn leaks_beneath_spike(sizes: [Size], pace: Int, min_growth: Int) -> Bool {
  opaque

  pace * intervals_after_warm_up(sizes.size) >= min_growth and any start in 0..sizes.size {
    any end in 0..sizes.size { climbs_beneath(sizes, start, end, pace) }
  }
}

// `end` is the position of the snapshot after it.
data Spike { start: Int, end: Int } where 0 < start < end

// Returns the sizes with a straight line across the spike.
fn without_spike(sizes: [Size], spike: Spike) -> List<Size> {
  require spike.end < sizes.size

  claim result.size == sizes.size
  claim every at, size in result { size == size_beneath(sizes, spike.start, spike.end, at) }

  before = sizes[spike.start - 1]
  change = sizes[spike.end] - before
  var beneath = copy sizes
  for at in spike.start..spike.end {
    invariant every i, size in beneath {
      size == if i < at { size_beneath(sizes, spike.start, spike.end, i) } else { sizes[i] }
    }

    share = change.mul_div(at - spike.start + 1, spike.end - spike.start + 1, :floor)
      else panic("a share of the change fits")
    beneath[at] = before + share
  }

  beneath
}

// If a straight line across one spike after the warm-up leaves sizes that leak evenly, returns
// those.
fn even_leak_beneath_spike(sizes: [Size], min_growth: MinGrowth) -> List<Size>? {
  require sizes.size >= min_snapshots

  claim every pace: Int {
    if leaks_beneath_spike(sizes, pace, min_growth) {
      if result is some(beneath) {
        climbs_at(beneath, pace)
      } else {
        leaks_evenly_at(sizes, pace, min_growth)
      }
    }
  }

  claim if result is some(beneath) {
    beneath.size == sizes.size
      and not never_falls_from(sizes, warm_up_end(sizes.size))
      and any pace: Int { leaks_beneath_spike(sizes, pace, min_growth) }
  }

  prove every pace: Int {
    every start in 0..sizes.size {
      every end in warm_up_end(sizes.size) + 1..sizes.size {
        if climbs_beneath(sizes, start, end, pace) {
          sizes[start - 1] <= sizes[end] and never_falls_from(sizes, end)
        }
      }
    }
  }

  spike = try spike_at_last_fall(sizes)
  beneath = without_spike(sizes, spike)
  prove every pace: Int {
    climbs_at(beneath, pace) == climbs_beneath(sizes, spike.start, spike.end, pace)
  }

  if leaks_evenly(beneath, min_growth) { beneath } else { none }
}

// Returns the whole of the spike that ends with the last fall after the warm-up. No other can have
// an even leak beneath it.
fn spike_at_last_fall(sizes: [Size]) -> Spike? {
  require sizes.size >= min_snapshots

  claim if result is some(spike) {
    is_spike(sizes, spike.start, spike.end) and spike.end > warm_up_end(sizes.size)
  }

  claim every start in 0..sizes.size {
    every end in warm_up_end(sizes.size) + 1..sizes.size {
      if is_spike(sizes, start, end)
          and sizes[start - 1] <= sizes[end]
          and never_falls_from(sizes, end) {
        result is some(spike) and spike.start == start and spike.end == end
      }
    }
  }

  end = (try find_last_fall(sizes, warm_up(sizes.size))) + 1
  start = (try sizes[..end].find_last_where(size => size <= sizes[end])) + 1
  if end - start <= longest_spike(sizes.size) { Spike { start, end } } else { none }
}

fn longest_spike(snapshots: Size) -> Int { snapshots / 6 }

fn leaks_evenly(sizes: [Size], min_growth: MinGrowth) -> Bool {
  require sizes.size >= min_snapshots

  claim result == any pace: Int { leaks_evenly_at(sizes, pace, min_growth) }

  start = warm_up(sizes.size)
  var least = sizes[start + 1] - sizes[start], most = least
  for at in start + 1..sizes.size - 1 {
    invariant every i in start..at { least <= rise(sizes, i) <= most }
    invariant any i in start..at { rise(sizes, i) == least }
    invariant any i in start..at { rise(sizes, i) == most }

    gain = sizes[at + 1] - sizes[at]
    least = min(least, gain)
    most = max(most, gain)
  }

  is_even = most * 2 <= least * 3 and i128(least) * judged_intervals(sizes.size) >= min_growth
  prove is_even == leaks_evenly_at(sizes, least, min_growth)
  is_even
}

// Returns the tallest spike, if it's over twice what the floor gained after the warm-up.
fn discounted_spike(sizes: [Size]) -> Spike? {
  require sizes.size >= min_snapshots

  tallest_spike(sizes, floor_gains(sizes[warm_up(sizes.size)..]).sum() * 2)
}

spec fn ends_in_judged_fall(sizes: [Size], spike: Spike) -> Bool {
  warm_up_end(sizes.size) < spike.end < sizes.size and rise(sizes, spike.end - 1) < 0
}

// Returns the first of the tallest spikes that end after the warm-up, if it's over `min_height`.
// A spike's height is how far its peak stands above both of its neighbors.
fn tallest_spike(sizes: [Size], min_height: Int) -> Spike? {
  claim if result is some(spike) { ends_in_judged_fall(sizes, spike) }

  // These cover the snapshots so far, and no floor is below the one before it. So the spikes that
  // a size ends are made of the last few, and the whole search takes one pass.
  var stretches = List<Stretch>()
  var tallest: Spike? = none, height_to_beat = min_height
  for end, size in sizes {
    invariant every stretch in stretches { stretch.start < end }
    invariant if stretches.last() is some(stretch) { end > 0 and stretch.floor == sizes[end - 1] }
    invariant if tallest is some(spike) { ends_in_judged_fall(sizes, spike) }

    var start = end, peak = size
    while stretches.last() is some(stretch) and stretch.floor > size {
      invariant every each in stretches { each.start < end }
      invariant start <= end
      invariant rise(sizes, end - 1) < 0 or if stretches.last() is some(each) { each.floor <= size }
      invariant if tallest is some(spike) { ends_in_judged_fall(sizes, spike) }

      start = stretch.start
      peak = max(peak, stretch.peak)
      _ = stretches.pop()
      if end <= warm_up(sizes.size) or end - start > longest_spike(sizes.size) { continue }

      height = peak - max(sizes[start - 1], size)
      if height > height_to_beat {
        height_to_beat = height
        tallest = Spike { start, end }
      }
    }

    stretches.push(Stretch { start, peak, floor: size })
  }

  tallest
}

// Some snapshots in a row, of which the last has the smallest size, `floor`.
data Stretch { start: Int, peak: Size, floor: Size }

// Returns the sizes after the warm-up, with a straight line across one tall spike. Otherwise a busy
// spell could hide the leak beneath it.
fn settled_sizes(sizes: [Size]) -> List<Size> {
  require sizes.size >= min_snapshots

  claim result.size == intervals_after_warm_up(sizes.size) + 1

  // A size is only changed if there's a fall after it.
  claim every at in warm_up_end(sizes.size)..sizes.size {
    if never_falls_from(sizes, at) { result[at - warm_up_end(sizes.size)] == sizes[at] }
  }

  start = warm_up(sizes.size)
  spike = discounted_spike(sizes) else return sizes[start..]
  copy without_spike(sizes, spike)[start..]
}
