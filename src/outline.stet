// Decides what the report shows, and in which order. report.stet has the words.
import ./blame { is_ranked }
import ./ledger { Finding }
import ./trend { Tier }

pub type Top = Int where it >= 1

pub type Block =
  | too_few
  | overview
  | no_leak
  | title(Tier)
  | finding(Int)     // Its position in the ranked list.
  | more(Tier, Int)  // How many of that kind aren't shown.

// `ranked` has every finding. The report shows the first `top` of each tier.
pub fn of(snapshots: Size, ranked: [Finding], top: Top) -> List<Block> {
  proved require is_ranked(ranked)

  // It says "too few snapshots" just when there are, and then says nothing else.
  claim if snapshots < 6 {
    result == [:too_few]
  } else {
    result.first() == :overview and not result.has(:too_few)
  }

  // It shows the first `top` findings of each kind, once each, in the order of their rank.
  claim if snapshots >= 6 {
    shown_in(result) == range_list(0, ranked.size).filter(at => is_in_top(ranked, at, top))
  }

  // A finding follows the title of its own kind, or another finding of that kind.
  claim are_titled(result, ranked)

  // It says that it found no leak just when there's none, and counts the findings that it hides.
  claim if snapshots >= 6 { result.has(:no_leak) == (count_of(ranked, :leak) == 0) }
  claim every tier: Tier {
    every hidden: Int {
      result.has(:more(tier, hidden))
        == (snapshots >= 6 and 0 < hidden == count_of(ranked, tier) - top)
    }
  }

  if snapshots < trend.min_snapshots { return [:too_few] }

  leaks = section(:leak, ranked, top)
  unclear = section(:unclear, ranked, top)
  one_time = section(:one_time, ranked, top)
  proof tiers_come_in_turn(ranked, top, ranked.size)
  [Block.overview] + leaks + unclear + one_time
}

spec fn shown_in(blocks: [Block]) -> [Int] {
  blocks.flat_map(block => if block is :finding(at) { [at] } else { [] })
}

spec fn tier_at(ranked: [Finding], at: Int) -> Tier? { ranked.get(at)?.trend.shape.tier }

spec fn count_of(findings: [Finding], tier: Tier) -> Int {
  findings.count(finding => finding.trend.shape.tier == tier)
}

spec fn is_in_top(ranked: [Finding], at: Int, top: Int) -> Bool {
  tier_at(ranked, at) is some(tier) and count_of(ranked[..at], tier) < top
}

spec fn are_titled(blocks: [Block], ranked: [Finding]) -> Bool {
  every i, block in blocks {
    if block is :finding(at) {
      tier_at(ranked, at) is some(tier) and i > 0 and opens(blocks[i - 1], tier, ranked)
    }
  }
}

spec fn opens(block: Block, tier: Tier, ranked: [Finding]) -> Bool {
  block == :title(tier) or (block is :finding(at) and tier_at(ranked, at) == tier)
}

fn section(tier: Tier, ranked: [Finding], top: Top) -> List<Block> {
  claim shown_in(result) == top_of(tier, ranked, top, ranked.size)
  claim are_titled(result, ranked) and not result.has(:too_few)
  claim result.has(:no_leak) == (tier == :leak and count_of(ranked, tier) == 0)
  claim every other: Tier {
    every hidden: Int {
      result.has(:more(other, hidden))
        == (other == tier and 0 < hidden == count_of(ranked, tier) - top)
    }
  }

  var blocks: List<Block> = [:title(tier)], count = 0
  for at, finding in ranked {
    invariant count == count_of(ranked[..at], tier)
    invariant shown_in(blocks) == top_of(tier, ranked, top, at)
    invariant every block in blocks { opens(block, tier, ranked) }

    if finding.trend.shape.tier != tier { continue }
    if count < top { blocks.push(:finding(at)) }
    count += 1
  }

  if count == 0 {
    return if tier == :leak { [:no_leak] } else { [] }
  }

  if count > top { blocks.push(:more(tier, count - top)) }
  blocks
}

// The positions below `end` that a tier shows.
spec fn top_of(tier: Tier, ranked: [Finding], top: Int, end: Int) -> [Int] {
  decreases end

  if end <= 0 { return [] }
  is_shown = tier_at(ranked, end - 1) == tier and is_in_top(ranked, end - 1, top)
  top_of(tier, ranked, top, end - 1) + if is_shown { [end - 1] } else { [] }
}

proof fn tiers_come_in_turn(ranked: [Finding], top: Int, end: Int) {
  require is_ranked(ranked), 0 <= end <= ranked.size
  decreases end

  claim range_list(0, end).filter(at => is_in_top(ranked, at, top))
    == top_of(:leak, ranked, top, end)
      + top_of(:unclear, ranked, top, end)
      + top_of(:one_time, ranked, top, end)
  claim if end == 0 or tier_at(ranked, end - 1) == :leak {
    top_of(:unclear, ranked, top, end).is_empty()
  }

  claim if end == 0 or tier_at(ranked, end - 1) != :one_time {
    top_of(:one_time, ranked, top, end).is_empty()
  }

  if end > 0 {
    tiers_come_in_turn(ranked, top, end - 1)
    prove if end > 1 {
      Int(ranked[end - 2].trend.shape.tier) <= Int(ranked[end - 1].trend.shape.tier)
    }
  }
}
