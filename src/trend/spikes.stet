// Looks beneath a spike, so that one busy spell doesn't hide a leak.
part of trend

// The snapshots from `start` until just before `end` are at most a sixth of the series, and each
// holds more than the one at `end`.
spec fn is_spike(sizes: [Size], start: Int, end: Int) -> Bool {
  0 < start < end < sizes.size
    and end - start <= sizes.size / 6
    and every at in start..end { sizes[at] > sizes[end] }
}

// The size at this position, once a straight line joins the spike's two neighbors.
spec fn size_beneath(sizes: [Size], start: Int, end: Int, at: Int) -> Int {
  if 0 < start <= at < end < sizes.size {
    before = sizes[start - 1]
    before + ((sizes[end] - before) * (at - start + 1)).floor_div(end - start + 1)
  } else {
    sizes.get(at) else 0
  }
}

spec fn climbs_beneath(sizes: [Size], start: Int, end: Int, pace: Int) -> Bool {
  is_spike(sizes, start, end)
    and pace > 0
    and every at in sizes.size - 1 - sizes.size / 3 * 2..sizes.size - 1 {
      is_near(size_beneath(sizes, start, end, at + 1) - size_beneath(sizes, start, end, at), pace)
    }
}

// It would be a steady leak at this pace, but for one spike of any height.
pub spec fn leaks_beneath_spike(sizes: [Size], pace: Int, min_growth: Int) -> Bool {
  opaque

  pace * (sizes.size / 3 * 2) >= min_growth and any start in 0..sizes.size {
    any end in 0..sizes.size { climbs_beneath(sizes, start, end, pace) }
  }
}
