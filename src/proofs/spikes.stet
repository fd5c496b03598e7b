// Why a leak beneath a spike is never mistaken for a cache, a spike or a jump.
part of trend

proof fn hidden_leak_is_not_innocent(sizes: [Size], min_growth: Int) {
  claim every pace: Int {
    if leaks_beneath_spike(sizes, pace, min_growth) { not is_innocent(sizes) }
  }

  prove every pace: Int {
    every start in 0..sizes.size {
      every end in 0..sizes.size {
        if climbs_beneath(sizes, start, end, pace) { not is_innocent(sizes) }
      }
    }
  } by {
    // Two thirds of the intervals, less the spike's sixth, leave at least three rises.
    rises_add_up(sizes, start, end, sizes.size - 1)
  }
}

// After the warm-up, it rises from each snapshot that's outside the spike.
spec fn rises_around(sizes: [Size], start: Int, end: Int) -> Bool {
  every at in warm_up_end(sizes.size)..sizes.size - 1 { start <= at < end or rise(sizes, at) > 0 }
}

proof fn rises_add_up(sizes: [Size], start: Int, end: Int, done: Int) {
  require rises_around(sizes, start, end), 0 <= start <= end, 0 <= done < sizes.size

  claim range_list(0, done).count(at => rise(sizes, at) > 0)
    >= done - warm_up_end(sizes.size) - (min(done, end) - min(done, start))

  if done > 0 { rises_add_up(sizes, start, end, done - 1) }
}
