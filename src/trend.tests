import random

fn shape(sizes: [Size]) -> Shape? { judge(sizes, 10)?.shape }

fn is_accused(sizes: [Size]) -> Bool { shape(sizes)?.tier == :leak }

// Returns how many series are accused, when up to `noise` bytes are added to each size.
fn accused_with_noise(count: Int, noise: Int, size_at: fn(Int) -> Int, series: Int = 1000) -> Int {
  var rng = random.new(count), accused = 0
  for _ in 0..series {
    if is_accused(List<Size>.filled_by(count, at => size_at(at) + rng.below(noise))) {
      accused += 1
    }
  }

  accused
}

// Returns 12 sizes from `before`, a jump of about a megabyte, and 12 sizes from `after`.
fn around_jump(before: fn(Int) -> Int, after: fn(Int) -> Int) -> List<Size> {
  List<Size>.filled_by(24, at => if at < 12 { before(at) } else { 1_000_000 + after(at - 12) })
}

const wobble = [29, 135, 70, 173, 115, 263, 390, 23, 172, 297, 396, 250]

// Leaks
// -----

test "a leak is steady at any length, and is ranked by what it kept after the warm-up" {
  count = each(6..40)
  sizes = List<Size>.filled_by(count, at => 5000 + 100 * at)
  expect judge(sizes, 10) == Trend { shape: :steady, bytes: 100 * (count / 3 * 2) }
}

test "too few snapshots show no trend" {
  expect shape(List<Size>.filled_by(each(0..6), at => 1000 * at)) is none
}

test "growth below the minimum is left out" {
  expect judge([0, 10, 20, 30, 40, 50], 40) is not none
  expect judge([0, 10, 20, 30, 40, 50], 41) is none
}

test "a leak is found behind a warm-up, in bursts, across a jump and as it speeds up" {
  expect judge([0, 90_000, 90_010, 90_020, 90_030, 90_040, 90_050], 10)
    == Trend { shape: :steady, bytes: 40 }
  expect shape([0, 0, 50, 50, 100, 100, 150, 150, 200, 200, 250, 250]) == :steady
  expect judge([0, 10, 20, 30, 9040, 9050, 9060], 10) == Trend { shape: :steady, bytes: 40 }
  expect shape([0, 10, 40, 90, 160, 250, 360, 490, 640]) == :steady
}

test "the largest sizes don't overflow" {
  top = 1 << 56
  expect shape(List<Size>.filled_by(9, at => top / 8 * at)) == :steady
  expect not is_accused([0, top, 0, top, 0, top])
}

// Unclear growth
// --------------

test "growth that may be ending, or has only begun, is unclear" {
  expect shape([0, 100, 200, 300, 400, 500, 600, 700, 800, 800]) == :stalled
  expect shape([0, 300, 540, 730, 880, 1000, 1090, 1160, 1210, 1250]) == :slowing
  expect shape([0, 0, 0, 0, 0, 0, 0, 100, 200, 300]) == :recent
}

test "a cache that's nearly full is unclear, even if it dips at the end" {
  filling: List<Size> = [0, 0, 0, 0, 2000, 4000, 6000, 8000, 8500, 8900, 9200]
  expect shape(filling + [9500]) == :slowing
  expect shape(filling[..10] + [9500, 9480]) == :stalled
}

test "a late climb on a path that wobbled until then is recent" {
  sizes = List<Size>.filled_by(24, at => 5000 - at % 8 + max(at - 20, 0) * 30_000)
  expect shape(sizes) == :recent
}

test "a short series that climbs with setbacks is unclear, unless it's even but for one" {
  expect shape([0, 100, 200, 420, 400, 500, 660]) == :noisy
  expect shape([0, 100, 200, 420, 400, 500, 600]) == :steady
}

test "a table that keeps doubling isn't dismissed as one-time, until it stops" {
  doubling = List<Size>
    .filled_by(40, at => [2, 4, 8, 16].count(step => at >= step))
    .map(steps => Size(1000 << steps))
  expect judge(doubling[..28], 10) == Trend { shape: :stepped, bytes: 15_000 }
  expect shape(doubling) == :rose_once
}

test "a rise that goes on is slowing only if the last third gained less than the middle one" {
  (last, expected) =
    each((9018, Shape.rose_once), (9019, Shape.slowing_after_rise), (9020, Shape.recent_after_rise))
  sizes: List<Size> = [0, 9000, 9000, 8990, 9010, 9015, last]
  expect judge(sizes, 9)?.shape == expected and is_filled(sizes, 9)
}

test "a rise still rose once if it paused in the last third, or ran into the last snapshot" {
  expect shape([0, 0, 0, 4000, 8000, 8001, 8100]) == :slowing_after_rise
  expect shape([0, 0, 0, 4000, 8000, 8000, 8100]) == :rose_once
  expect shape([0, 0, 0, 0, 0, 1, 8000]) == :rose_once
}

// One-time growth, or none
// ------------------------

test "a cache that levels off isn't accused, whenever it starts and however late it's full" {
  count = each(6..20)
  start = each(0..count - 2)
  full = each(start + 1..count - 1)
  expect not is_accused(List<Size>.filled_by(count, at => (at.clamp(start, full) - start) << 20))
}

test "a jump or a spike isn't accused, wherever it comes" {
  count = each(6..14)
  start = each(0..count)
  end = each(start..count)
  expect not is_accused(List<Size>.filled_by(count, at => if start <= at <= end {
    9000
  } else {
    7
  }))
}

test "a cache, a jump and a spike are each one-time, and ranked by their height" {
  expect judge([0, 400, 800, 1000, 1000, 1000, 1000], 10)
    == Trend { shape: :rose_once, bytes: 1000 }
  expect judge([5, 5, 5, 5, 5, 905], 10) == Trend { shape: :rose_once, bytes: 900 }
  expect judge([5, 5, 705, 650, 5, 5], 10) == Trend { shape: :spike, bytes: 700 }
}

test "a rise after a fall takes 8 times the minimum, and a last third within a quarter of its gain" {
  (sizes, is_listed): (List<Size>, Bool) = each(
    ([1000, 1080, 1000, 1080, 1080, 1080, 1080], true),
    ([1000, 1079, 1000, 1079, 1079, 1079, 1079], false),
    ([1000, 1080, 1000, 1000, 1060, 1080, 1080], true),
    ([1000, 1080, 1000, 1000, 1059, 1080, 1080], false),
    ([1000, 1100, 1000, 1000, 1100, 1080, 1080], true),
    ([1000, 1101, 1000, 1000, 1101, 1080, 1080], false),
  )

  found = judge(sizes, 10)
  expect if is_listed {
    found?.shape.tier == :one_time and found?.bytes == 80
  } else {
    found is none
  }
}

test "memory that's level, shrinking or in regular use isn't reported" {
  expect shape([9000, 9000, 9000, 9000, 9000, 9000]) is none
  expect shape([900, 800, 700, 600, 500, 400]) is none
  expect shape([0, 900, 0, 900, 0, 900, 0, 900]) is none
}

// Beneath a spike
// ---------------

test "a spike doesn't hide the leak beneath it" {
  count = each(6..16)
  busy = each(0..count)
  sizes = List<Size>.filled_by(count, at => 100 * at + if at == busy { 90_000 } else { 0 })
  expect shape(sizes) == :steady
}

test "a tall spike of any shape doesn't hide an uneven leak, or change its pace much" (seed: u32) {
  var rng = random.new(seed), sizes: List<Size> = [0]
  count = 6 + rng.below(60)
  for at in 1..count {
    sizes.push(sizes[at - 1] + if at % 2 == 0 { 1000 } else { 1501 })
  }

  length = 1 + rng.below(count / 6)
  start = 1 + rng.below(count - length - 1)
  for at in start..start + length { sizes[at] += 20_000 << rng.below(8) }
  sizes[start + rng.below(length)] += 1_000_000

  judged = judged_intervals(count)
  expect judge(sizes, 10) is some(found)
    and found.shape == :steady
    and 1000 * judged <= found.bytes <= 1501 * judged
}

test "a spike lasts for at most a sixth of the snapshots, rounded down" {
  count = each(6..26)
  length = count / 6 + each(0, 1)
  sizes = List<Size>.filled_by(
    count,
    at => 100 * at + if count - 2 - length <= at < count - 2 { 90_000 } else { 0 },
  )

  expect (even_leak_beneath_spike(sizes, 10) is not none) == (length == count / 6)
  expect (tallest_spike(sizes, 1000) is not none) == (length == count / 6)
}

test "beneath a low spike, the leak has to be even and reach the minimum" {
  expect judge([0, 100, 200, 401, 400, 500, 650], 400) == Trend { shape: :steady, bytes: 400 }
  expect judge([0, 100, 200, 401, 400, 500, 650], 401)?.shape != :steady
  expect shape([0, 100, 200, 401, 400, 500, 651]) == :noisy
}

test "the tallest spike is the one that trying them all finds" (seed: u32) {
  var rng = random.new(seed)
  range = 2 + rng.below(30)
  sizes = List<Size>.filled_by(6 + rng.below(40), _ => rng.below(range))
  min_height = rng.below(range)

  var tallest: Spike? = none, best = min_height
  for end in warm_up(sizes.size) + 1..sizes.size {
    for start in reverse end - sizes.size / 6..end {
      peak = sizes[start..end].max() else panic("it has a snapshot")
      height = peak - max(sizes[start - 1], sizes[end])
      if sizes[start..end].all(size => size > sizes[end]) and height > best {
        best = height
        tallest = Spike { start, end }
      }
    }
  }

  expect tallest_spike(sizes, min_height) == tallest
}

// Jumps
// -----

test "a jump comes after the warm-up, and the other sizes stay within less than half of it" {
  expect find_jump([100, 100, 100, 200, 200, 200, 200]) == 2
  expect find_jump([100, 100, 200, 200, 200, 200, 200]) is none
  expect find_jump([100, 100, 100, 100, 100, 100, 200]) == 5

  var sizes: List<Size> = [100, 100, 100, 200, 200, 200, 200]
  offset = each(-50, -49, 49, 50)
  sizes[each(0, 1, 4, 5, 6)] += offset
  expect (find_jump(sizes) == 2) == (offset.abs() < 50)
}

test "a path that jumped and has fallen since is accused only if a side is a steady leak" {
  (rises, expected) = each((11, Shape.steady), (10, Shape.noisy), (5, Shape.rose_once))
  sizes = around_jump(at => min(at, rises) * 10, at => wobble[at])
  expect judge_by_floor(sizes, 10)?.shape == :steady and shape(sizes) == expected
  expect judge(sizes, 10)?.bytes == if expected == :rose_once { 1_000_250 } else { kept(sizes) }
}

test "a side that leaks doesn't make an accusation by itself" {
  expect shape(around_jump(at => at * 1000, at => at % 2)) == :rose_once
}

test "a path that jumped and never fell is judged whole, though its sides are too short" {
  expect shape([0, 10, 20, 30, 9040, 9050, 9060, 9070]) == :steady
}

test "a side is judged by its own jump too" {
  side = around_jump(_ => 0, at => wobble[at])
  expect shape(List<Size>.filled(24, 0) + side.map(size => Size(size + 9_000_000))) == :rose_once
}

test "an even leak beneath a spike comes before the rule for jumps" {
  sizes: List<Size> = [10, 10, 45, 30, 40, 50]
  expect find_jump(sizes) == 1 and judge(sizes, 10) == Trend { shape: :steady, bytes: 40 }
}

test "a jump that has fallen rose once, and isn't a spike, if its growth reaches the minimum" {
  sizes: List<Size> = [0, 0, 0, 1000, 1400, 600, 900]
  expect judge(sizes, each(10, 900)) == Trend { shape: :rose_once, bytes: 900 }
  expect judge(sizes, 901) is none
}

test "a jump beneath a long spike isn't accused, unless a side of it leaks" {
  (pace, expected) = each((0, Shape.noisy), (10_000, Shape.steady))
  sizes = List<Size>.filled_by(48, at => {
    cached = if at < 28 { 0 } else if at < 35 { 10_000_000 } else { 1_000_000 }
    cached + at % 3 * 9000 + at * pace
  })

  expect shape(sizes) == expected
}

// Filled paths
// ------------

test "a path is filled if it rose once, or ends higher and seldom rose or is level" {
  expect is_filled([0, 300, 600, 900, 901, 902, 903], 100)
  expect not is_filled([0, 300, 600, 900, 901, 902, 903], 1000)
  expect is_filled([0, 0, 0, 0, 0, 1, 2], 1000)
  expect not is_filled([0, 0, 0, 0, 1, 2, 3], 1000)
  expect is_filled([0, 1, 2, 3, 4, 4, 4], 1000)
  expect not is_filled([0, 1, 2, 3, 4, 5, 5], 1000)
  expect not is_filled([5, 0, 0, 5, 5, 5, 5], 1)
}

test "a path that rose once after a fall is filled" {
  sizes: List<Size> = [0, 900, 0, 1000, 1001, 1002, 1003, 1004, 1005]
  expect is_filled(sizes, 100) and not is_filled(sizes, 200)
}

test "a path that jumped is filled, whether or not it has fallen, unless it's accused" {
  expect is_filled([0, 10, 20, 30, 840, 850, each(845, 860)], 1000)
  expect not is_filled([0, 10, 20, 30, 840, 850, 860], 10)

  unclear = around_jump(at => min(at, 10) * 10, at => wobble[at])
  expect shape(unclear) == :noisy and is_filled(unclear, 10)
}

// Noise
// -----

test "a leak is usually accused through noise" {
  (count, noise) = each((6, 500), (12, 1000), (24, 2000), (60, 5000))
  expect accused_with_noise(count, noise, at => at * 1000) >= 850
}

test "noise is seldom taken for a leak, alone or on top of a full cache" {
  (count, allowed) = each((6, 15), (7, 25), (8, 25), (9, 3), (12, 3), (24, 3), (60, 3))
  full = each(0, count / 4, count / 2, count * 2 / 3)
  expect accused_with_noise(count, 20_000, at => min(at, full) * 1_000_000) <= allowed
}

test "noise is seldom taken for a leak on a cache that filled at once, however long the series" {
  // A side of 6 to 8 snapshots can pass for a leak by chance.
  (count, allowed) = each((12, 25), (24, 3), (48, 3), (96, 3))
  full = each(count * 5 / 12, count / 2, count * 7 / 12)
  expect accused_with_noise(count, 200_000, at => if at >= full { 50_000_000 } else { 0 })
    <= allowed
}

test "in 6 snapshots, such a cache is only accused if it hasn't fallen since it filled" {
  var rng = random.new(6)
  full = each(2, 3)
  for _ in 0..1000 {
    sizes =
      List<Size>.filled_by(6, at => rng.below(200_000) + if at >= full { 50_000_000 } else { 0 })
    expect sizes[full..].is_sorted() or not is_accused(sizes)
  }
}

test "a noisy cache that overshot as it filled is seldom accused, wherever and however long" {
  count = each(24, 48, 96)
  var accused = 0, series = 0
  for length in 2..=count / 6 {
    for start in count / 3..count - length {
      series += 10
      accused += accused_with_noise(count, 20_000, series: 10, size_at: at => {
        if at < start { 0 } else if at < start + length { 10_000_000 } else { 1_000_000 }
      })
    }
  }

  expect accused * 1000 <= series * 3
}

test "among thousands of noisy paths in a long series, none is accused" {
  set_time_limit(120s)
  expect accused_with_noise(each(24, 48), 5000, _ => 0, series: 10_000) == 0
}
