// Allows for luck in the futures that were drawn. A failure here is a future that collapsed, or one
// that wasn't rebuilt, and the same bound is used for both.
part proofs/luck

import ./treaty { AgreedChance, AgreedRisk, FutureCount }
import ./units { Hundredths, whole }

// A risk in basis points.
type RiskPoints = Int where 1 <= it <= whole

// How high the risk of collapse could be, in percent. The briefing calls this "Could be".
pub fn highest_risk(futures: FutureCount, collapses: Size) -> Hundredths {
  require collapses <= futures

  claim is_least_bound(futures, collapses, result.units)

  Hundredths.units(least_bound(futures, collapses))
}

// How low the chance of rebuilding could be, in percent. The briefing calls this "At least".
pub fn lowest_chance(futures: FutureCount, rebuilt: Size) -> Hundredths {
  require rebuilt <= futures

  claim is_least_bound(futures, futures - rebuilt, 10_000 - result.units)

  Hundredths.units(whole - least_bound(futures, futures - rebuilt))
}

// These two say whether those figures are within what was agreed. Each takes one comparison, where
// finding the figure takes a search.
pub fn shows_within(futures: FutureCount, collapses: Size, max_risk: AgreedRisk) -> Bool {
  require collapses <= futures

  claim result == is_shown_within(futures, collapses, max_risk.units)

  proof within_just_if_bounded(futures, collapses, max_risk.units)
  is_upper_bound(futures, collapses, max_risk.units)
}

pub fn shows_likely(futures: FutureCount, rebuilt: Size, min_chance: AgreedChance) -> Bool {
  require rebuilt <= futures

  claim result == is_shown_likely(futures, rebuilt, min_chance)

  (missed, most_missed) = (futures - rebuilt, whole - min_chance.units)
  proof within_just_if_bounded(futures, missed, most_missed)
  is_upper_bound(futures, missed, most_missed)
}

// The earliest year that, as the deadline, would be shown to have the agreed chance.
pub fn first_year(futures: FutureCount, on_target: [Size], min_chance: AgreedChance) -> Int? {
  claim if result is some(year) {
    1 <= year <= on_target.size and is_shown_likely(futures, on_target[year - 1], min_chance)
  }

  claim every index, count in on_target {
    if is_shown_likely(futures, count, min_chance) { result is some(year) and year <= index + 1 }
  }

  for index, count in on_target {
    if shows_likely(futures, count, min_chance) { return index + 1 }
  }

  none
}

// How high the risk of some failure could be, given how many of the futures had it.
fn least_bound(futures: FutureCount, failures: Size) -> RiskPoints {
  require failures <= futures

  claim is_least_bound(futures, failures, result)

  var too_low = 0, enough = whole
  while enough - too_low > 1 {
    invariant 0 <= too_low < enough <= whole and allows_for_luck(futures, failures, enough)

    // Halving works because no risk is a bound if a higher one isn't.
    invariant every lower in 1..=too_low { not allows_for_luck(futures, failures, lower) }

    middle = (too_low + enough) / 2
    proof within_just_if_bounded(futures, failures, middle)
    if is_upper_bound(futures, failures, middle) { enough = middle } else { too_low = middle }
  }

  enough
}

// Returns true if this risk would be expected to give at least three standard deviations more
// failures than were seen. Both sides are squared, to be exact.
fn is_upper_bound(futures: FutureCount, failures: Size, points: RiskPoints) -> Bool {
  require failures <= futures

  claim result == allows_for_luck(futures, failures, points)

  expected = i128(futures * points)
  spare = expected - failures * whole
  spare >= 0 and spare * spare >= 9 * expected * (whole - points)
}

// This is N·u − C ≥ 3·√(N·u·(1 − u)), for C failures in N futures and a risk u in basis points.
spec fn allows_for_luck(futures: Int, failures: Int, points: Int) -> Bool {
  spare = futures * points - failures * 10_000
  spare >= 0 and spare * spare >= 9 * futures * points * (10_000 - points)
}

spec fn is_least_bound(futures: Int, failures: Int, points: Int) -> Bool {
  1 <= points <= 10_000
    and allows_for_luck(futures, failures, points)
    and every lower in 1..points { not allows_for_luck(futures, failures, lower) }
}

// Some risk up to `most` would be expected to give far more failures than were seen.
pub spec fn is_shown_within(futures: Int, failures: Int, most: Int) -> Bool {
  any points in 1..=most { allows_for_luck(futures, failures, points) }
}

pub spec fn is_shown_likely(futures: Int, rebuilt: Int, min_chance: AgreedChance) -> Bool {
  is_shown_within(futures, futures - rebuilt, 10_000 - min_chance.units)
}

pub proof fn more_rebuilt_never_looks_worse(futures: FutureCount, fewer: Size, more: Size) {
  require fewer <= more <= futures

  claim lowest_chance(futures, fewer) <= lowest_chance(futures, more)

  points = whole - lowest_chance(futures, fewer).units
  fewer_failures_are_as_safe(futures, futures - more, futures - fewer, points)
}

pub proof fn more_collapses_never_look_safer(futures: FutureCount, fewer: Size, more: Size) {
  require fewer <= more <= futures

  claim highest_risk(futures, fewer) <= highest_risk(futures, more)

  fewer_failures_are_as_safe(futures, fewer, more, highest_risk(futures, more).units)
}
