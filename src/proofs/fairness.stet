// Why a proposal that improves on the fairest is as fair, and why shares needn't be kept as
// fractions.
part of fairness

pub proof fn improvements_stay_fairest(
  better: Outcome,
  worse: Outcome,
  outcomes: [Outcome],
  terms: Terms,
) {
  require is_improvement(better, worse), is_fairest(worse, outcomes, terms)
  require not outcomes.is_empty(), worse.prospects.size == outcomes[0].prospects.size

  claim is_fairest(better, outcomes, terms)

  improvements_are_as_fair(better, worse, best_catches(outcomes, terms))
}

proof fn improvements_are_as_fair(better: Outcome, worse: Outcome, bests: [AverageTons]) {
  require is_improvement(better, worse), bests.size == worse.prospects.size

  claim shares_of_best(worse, bests) <= shares_of_best(better, bests)

  (lows, highs) = (shares_by_country(worse, bests), shares_by_country(better, bests))
  (low_ranks, high_ranks) = (shares_of_best(worse, bests), shares_of_best(better, bests))
  prove every rank in 0..bests.size { low_ranks[rank] <= high_ranks[rank] } by {
    sorting_keeps_the_lead(lows, highs, low_ranks, high_ranks, rank)
  }
}

// Up to any level, there are at least as many of the lower shares as of the higher ones.
proof fn sorting_keeps_the_lead(
  lows: [i128],
  highs: [i128],
  low_ranks: [i128],
  high_ranks: [i128],
  rank: Int,
) {
  require lows.size == highs.size, every i in 0..lows.size { lows[i] <= highs[i] }
  require is_permutation(low_ranks, lows), low_ranks.is_sorted()
  require is_permutation(high_ranks, highs), high_ranks.is_sorted()
  require 0 <= rank < lows.size

  claim low_ranks[rank] <= high_ranks[rank]

  level = high_ranks[rank]
  more_are_low(lows, highs, level)
  rank_is_within_count(low_ranks, rank, level)
  rank_is_within_count(high_ranks, rank, level)
}

proof fn more_are_low(lows: [i128], highs: [i128], level: i128) {
  require lows.size == highs.size, every i in 0..lows.size { lows[i] <= highs[i] }

  claim lows.count(share => share <= level) >= highs.count(share => share <= level)

  if lows.size > 0 {
    more_are_low(lows[..lows.size - 1], highs[..lows.size - 1], level)
  }
}

proof fn rank_is_within_count(ranks: [i128], rank: Int, level: i128) {
  require ranks.is_sorted(), 0 <= rank < ranks.size

  claim (ranks[rank] <= level) == (rank < ranks.count(share => share <= level))

  // The shares up to this rank and those after it are counted apart.
  count_join(ranks[..rank + 1], ranks[rank + 1..], share => share <= level)
}

proof fn parts_keep_order(
  a: AverageTons,
  a_best: AverageTons,
  b: AverageTons,
  b_best: AverageTons,
) {
  require a_best > 0, b_best > 0

  spec low = share_of(a, a_best)
  spec high = share_of(b, b_best)
  claim if a * b_best <= b * a_best { low <= high }
  claim if a * b_best < b * a_best { low < high }

  both = a_best * b_best
  prove low * both <= a * b_best * full_share
  prove (high + 1) * both > b * a_best * full_share
}
