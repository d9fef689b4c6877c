// Compares the proposals' outcomes. A proposal is known here by its position in the treaty.
part proofs/luck

import ./outcome { Outcome }
import ./treaty { AgreedRisk, FutureCount }
import ./units { Hundredths, whole }

pub type Standing = acceptable | uncertain | too_risky

pub fn standing(tried: Outcome, max_risk: AgreedRisk) -> Standing {
  claim (result is :acceptable) == is_shown_safe(tried, max_risk)
  claim (result is :too_risky) == is_too_risky(tried, max_risk)

  proof within_just_if_bounded(tried.futures, tried.collapses, max_risk.units)
  if tried.collapses * whole > max_risk.units * tried.futures { return :too_risky }
  if is_upper_bound(tried.futures, tried.collapses, max_risk.units) {
    :acceptable
  } else {
    :uncertain
  }
}

// How high the risk could be, in percent, if the futures drawn were lucky.
pub fn could_be(tried: Outcome) -> Hundredths {
  claim is_least_bound(tried.futures, tried.collapses, result.units)

  Hundredths.units(least_bound(tried.futures, tried.collapses))
}

pub proof fn acceptable_just_if_could_be_is_within(tried: Outcome, max_risk: AgreedRisk) {
  claim (standing(tried, max_risk) is :acceptable) == (could_be(tried) <= max_risk)
}

pub proof fn more_collapses_never_look_safer(fewer: Outcome, more: Outcome) {
  require fewer.futures == more.futures, fewer.collapses <= more.collapses

  claim could_be(fewer) <= could_be(more)

  fewer_failures_are_as_safe(more.futures, fewer.collapses, more.collapses, could_be(more).units)
}

// However few collapse, an agreed risk of r percent takes at least 900 / r − 9 futures.
pub proof fn needs_enough_futures(tried: Outcome, max_risk: AgreedRisk) {
  spec are_enough = (tried.futures + 9) * max_risk.units >= 90_000
  claim if standing(tried, max_risk) is :acceptable { are_enough }
  claim if are_enough and tried.collapses == 0 { standing(tried, max_risk) is :acceptable }
}

// A risk in basis points.
type RiskPoints = Int where 1 <= it <= whole

// How high the risk of some failure could be, given how many of the futures had it.
fn least_bound(futures: FutureCount, failures: Size) -> RiskPoints {
  require failures <= futures

  claim is_least_bound(futures, failures, result)

  var too_low = 0, enough = whole
  while enough - too_low > 1 {
    invariant 0 <= too_low < enough <= whole and allows_for_luck(futures, failures, enough)

    // Halving works because no risk is a bound if a higher one isn't.
    invariant every lower in 1..=too_low { not allows_for_luck(futures, failures, lower) }

    middle = (too_low + enough) / 2
    proof within_just_if_bounded(futures, failures, middle)
    if is_upper_bound(futures, failures, middle) { enough = middle } else { too_low = middle }
  }

  enough
}

// Returns true if this risk would be expected to give at least three standard deviations more
// failures than were seen. Both sides are squared, to be exact.
fn is_upper_bound(futures: FutureCount, failures: Size, points: RiskPoints) -> Bool {
  require failures <= futures

  claim result == allows_for_luck(futures, failures, points)

  expected = i128(futures * points)
  spare = expected - failures * whole
  spare >= 0 and spare * spare >= 9 * expected * (whole - points)
}

// Counts of collapses can only be compared if they're out of the same number of futures.
pub fn are_comparable(a: Outcome, b: Outcome) -> Bool {
  a.futures == b.futures and a.prospects.size == b.prospects.size
}

// Returns true if nobody is worse off under `a` than under `b`, and somebody is better off.
pub fn improves_on(a: Outcome, b: Outcome) -> Bool {
  require are_comparable(a, b)

  claim result == is_improvement(a, b)

  is_no_worse(a, b) and not is_no_worse(b, a)
}

fn is_no_worse(a: Outcome, b: Outcome) -> Bool {
  require are_comparable(a, b)

  claim result == nobody_loses(a, b)

  for country, offered in a.prospects {
    other = b.prospects[country]
    if offered.average_tons < other.average_tons { return false }
    if offered.lean_years > other.lean_years { return false }
  }

  a.collapses <= b.collapses
}

pub fn recommend(outcomes: [Outcome], max_risk: AgreedRisk) -> Int? {
  require every tried in outcomes { are_comparable(tried, outcomes[0]) }

  // It's never over the agreed risk, and no other proposal improves on it.
  claim if result is some(chosen) {
    0 <= chosen < outcomes.size and not is_too_risky(outcomes[chosen], max_risk)
  }

  claim if result is some(chosen) {
    every other in outcomes { not is_improvement(other, outcomes[chosen]) }
  }

  // Nor could it be over the agreed risk, and only look safe by luck.
  claim if result is some(chosen) { is_shown_safe(outcomes[chosen], max_risk) }

  // There's a recommendation if any proposal is shown to be safe.
  claim if result is none {
    every tried in outcomes { not is_shown_safe(tried, max_risk) }
  }

  // Several may be equally fair, and then one of them may still improve on another.
  var chosen = try fairest(outcomes, max_risk)
  for index, other in outcomes {
    // An improvement is never riskier, so the choice stays acceptable.
    invariant 0 <= chosen < outcomes.size and is_shown_safe(outcomes[chosen], max_risk)

    // One pass is enough, since whatever improves on a new choice improved on the old one too.
    invariant every done in 0..index { not is_improvement(outcomes[done], outcomes[chosen]) }

    if improves_on(other, outcomes[chosen]) {
      proof improvements_stay_acceptable(other, outcomes[chosen], max_risk)
      chosen = index
    }
  }

  chosen
}

// Finds the acceptable proposal that's kindest to the country that gives up most for it.
fn fairest(outcomes: [Outcome], max_risk: AgreedRisk) -> Int? {
  claim match result {
    some(index) => 0 <= index < outcomes.size and is_shown_safe(outcomes[index], max_risk)
    none => every tried in outcomes { not is_shown_safe(tried, max_risk) }
  }

  rivals = only_acceptable(outcomes, max_risk)
  var best: Int? = none, best_points = 0
  for index, tried in outcomes {
    if standing(tried, max_risk) is not :acceptable { continue }
    points = least_points_of_best(tried, rivals)
    if best is none or points > best_points { (best, best_points) = (index, points) }
  }

  best
}

pub fn only_acceptable(outcomes: [Outcome], max_risk: AgreedRisk) -> List<Outcome> {
  outcomes.filter(tried => standing(tried, max_risk) is :acceptable)
}

// Compares each country's catch under `tried` with the most that any of `rivals` gives it, and
// returns the smallest of those shares, in basis points.
pub fn least_points_of_best(tried: Outcome, rivals: [Outcome]) -> Int {
  var least = whole
  for other in rivals {
    for country, prospect in tried.prospects {
      elsewhere = other.prospects[country].average_tons
      if elsewhere > 0 {
        least = min(least, prospect.average_tons * whole / elsewhere)
      }
    }
  }

  least
}

pub spec fn is_too_risky(tried: Outcome, max_risk: AgreedRisk) -> Bool {
  tried.collapses > tried.futures * max_risk.units / 10_000
}

pub spec fn is_shown_safe(tried: Outcome, max_risk: AgreedRisk) -> Bool {
  is_shown_within(tried.futures, tried.collapses, max_risk.units)
}

// Some risk up to `most` would be expected to give far more failures than were seen.
spec fn is_shown_within(futures: Int, failures: Int, most: Int) -> Bool {
  any points in 1..=most { allows_for_luck(futures, failures, points) }
}

spec fn is_least_bound(futures: Int, failures: Int, points: Int) -> Bool {
  1 <= points <= 10_000
    and allows_for_luck(futures, failures, points)
    and every lower in 1..points { not allows_for_luck(futures, failures, lower) }
}

// This is N·u − C ≥ 3·√(N·u·(1 − u)), for C failures in N futures and a risk u in basis points.
spec fn allows_for_luck(futures: Int, failures: Int, points: Int) -> Bool {
  spare = futures * points - failures * 10_000
  spare >= 0 and spare * spare >= 9 * futures * points * (10_000 - points)
}

spec fn nobody_loses(a: Outcome, b: Outcome) -> Bool {
  a.prospects.size == b.prospects.size
    and a.collapses <= b.collapses
    and every i in 0..a.prospects.size {
      a.prospects[i].average_tons >= b.prospects[i].average_tons
        and a.prospects[i].lean_years <= b.prospects[i].lean_years
    }
}

pub spec fn is_improvement(a: Outcome, b: Outcome) -> Bool {
  nobody_loses(a, b) and not nobody_loses(b, a)
}
