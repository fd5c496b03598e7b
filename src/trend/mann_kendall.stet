// The Mann-Kendall test, which asks whether sizes rise more consistently than chance would.
part of trend

// Strong evidence is enough for an accusation, and suggestive evidence for an unclear finding.
type Evidence = weak | suggestive | strong

fn evidence_of_rise(sizes: [Size]) -> Evidence {
  pairs = Pairs.of(sizes)
  if pairs.is_beyond_chance(sizes.size) { return :strong }
  if pairs.is_suggestive(sizes.size) { :suggestive } else { :weak }
}

// Among all pairs of snapshots, how often the later one is larger, and how often it's smaller.
data Pairs { rising: Int = 0, falling: Int = 0 }

fn Pairs.of(sizes: [Size]) -> Pairs {
  claim if sizes.is_sorted() { result.falling == 0 }

  var pairs = Pairs {}
  for at, size in sizes {
    pairs.rising += sizes[..at].count(earlier => earlier < size)
    pairs.falling += sizes[..at].count(earlier => earlier > size)
  }

  pairs
}

// The Mann-Kendall score: how many standard deviations the pairs are from what chance would give.
fn Pairs.score(self, snapshots: Int) -> F64 {
  n = F64(snapshots)
  F64(@rising - @falling) / (n * (n - 1.0) * (2.0 * n + 5.0) / 18.0).sqrt()
}

// A service has thousands of noisy paths, and a few of them reach a score of 3 by luck. So the bar
// is higher than that, except for a series that's too short to reach it and seldom or never falls.
fn Pairs.is_beyond_chance(self, snapshots: Int) -> Bool {
  score = @score(snapshots)
  @falling == 0 or score >= 4.5 or (score >= 3.0 and @rising >= @falling * 6)
}

fn Pairs.is_suggestive(self, snapshots: Int) -> Bool {
  @rising >= @falling * 3 or @score(snapshots) >= 3.0
}
