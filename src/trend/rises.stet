// Tells a rise that has leveled off from one that keeps rising.
part of trend

// A rise that would be said to have leveled off is unclear instead, if it keeps rising.
fn unless_still_rising(found: Trend, sizes: [Size], min_growth: MinGrowth) -> Trend {
  require sizes.size >= min_snapshots

  last = sizes.size - 1
  if not found.shape.is_one_rise or nearly_full_at(found.shape, sizes) == last { return found }

  start = last - sizes.size / 3
  for at in start..last {
    if sizes[at + 1] <= sizes[at] { return found }
  }

  late = sizes[last] - sizes[start]
  if late < min_growth { return found }

  middle = sizes[start] - sizes[warm_up(sizes.size)]
  Trend {
    shape: if late < middle { :slowing_after_rise } else { :recent_after_rise },
    bytes: kept(sizes),
  }
}

// Returns the position by which a series that rose once was within a tenth of its growth. It has
// leveled off unless that's the last.
pub fn nearly_full_at(shape: Shape, sizes: [Size]) -> Int {
  last = sizes[sizes.size - 1]
  nearly_full = last - (last - sizes[0]) / 10
  if shape == :refilled {
    // Its earlier spike may have reached the mark too.
    (sizes.find_last_where(size => size < nearly_full) else panic("the first size is smaller")) + 1
  } else {
    sizes.find_where(size => size >= nearly_full) else panic("the last size is that large")
  }
}
