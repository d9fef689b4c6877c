// Compares the proposals' outcomes. A proposal is known here by its position in the treaty.
part proofs/fairness, proofs/luck

import ./outcome { AverageTons, Outcome }
import ./treaty { AgreedChance, AgreedRisk, FutureCount, Terms }
import ./units { Hundredths, whole }

pub type Standing = acceptable | uncertain | too_slow | too_risky

pub fn standing(tried: Outcome, terms: Terms) -> Standing {
  claim (result is :acceptable) == is_acceptable(tried, terms)
  claim (result is :too_risky) == is_too_risky(tried, terms.max_risk_percent)
  claim (result is :too_slow)
    == (is_too_slow(tried, terms) and not is_too_risky(tried, terms.max_risk_percent))

  max_risk = terms.max_risk_percent
  proof within_just_if_bounded(tried.futures, tried.collapses, max_risk.units)
  if tried.collapses * whole > max_risk.units * tried.futures { return :too_risky }
  if terms.rebuilding is some(plan) {
    rebuilt = tried.under_plan().rebuilt()
    if rebuilt * whole < plan.min_chance_percent.units * tried.futures { return :too_slow }
    if at_least(tried.futures, rebuilt) < plan.min_chance_percent { return :uncertain }
  }

  if is_upper_bound(tried.futures, tried.collapses, max_risk.units) {
    :acceptable
  } else {
    :uncertain
  }
}

// How high the risk could be, in percent, if the futures drawn were lucky.
pub fn could_be(tried: Outcome) -> Hundredths {
  claim is_least_bound(tried.futures, tried.collapses, result.units)

  Hundredths.units(least_bound(tried.futures, tried.collapses))
}

// How low the chance of rebuilding could be, in percent, if the futures drawn were lucky.
pub fn at_least(futures: FutureCount, rebuilt: Size) -> Hundredths {
  require rebuilt <= futures

  claim is_least_bound(futures, futures - rebuilt, 10_000 - result.units)

  Hundredths.units(whole - least_bound(futures, futures - rebuilt))
}

// The earliest year that, as the deadline, would be shown to have the agreed chance.
pub fn first_year(futures: FutureCount, on_target: [Size], min_chance: AgreedChance) -> Int? {
  claim if result is some(year) {
    1 <= year <= on_target.size and is_shown_likely(futures, on_target[year - 1], min_chance)
  }

  claim every index, count in on_target {
    if is_shown_likely(futures, count, min_chance) { result is some(year) and year <= index + 1 }
  }

  for index, count in on_target {
    if at_least(futures, count) >= min_chance { return index + 1 }
  }

  none
}

pub proof fn acceptable_just_if_both_figures_are_within(tried: Outcome, terms: Terms) {
  require terms.rebuilding is none or tried.recovery is not none

  spec meets_plan = if terms.rebuilding is some(plan) {
    tried.recovery is some(recovery)
      and at_least(tried.futures, recovery.rebuilt()) >= plan.min_chance_percent
  }

  claim (standing(tried, terms) is :acceptable)
    == (could_be(tried) <= terms.max_risk_percent and meets_plan)
}

pub proof fn more_rebuilt_never_looks_worse(futures: FutureCount, fewer: Size, more: Size) {
  require fewer <= more <= futures

  claim at_least(futures, fewer) <= at_least(futures, more)

  points = whole - at_least(futures, fewer).units
  fewer_failures_are_as_safe(futures, futures - more, futures - fewer, points)
}

pub proof fn more_collapses_never_look_safer(fewer: Outcome, more: Outcome) {
  require fewer.futures == more.futures, fewer.collapses <= more.collapses

  claim could_be(fewer) <= could_be(more)

  fewer_failures_are_as_safe(more.futures, fewer.collapses, more.collapses, could_be(more).units)
}

// However few collapse, an agreed risk of r percent takes at least 900 / r − 9 futures. However
// many are rebuilt, so does an agreed chance of 100 − r percent.
pub proof fn needs_enough_futures(tried: Outcome, terms: Terms) {
  require terms.rebuilding is none or tried.recovery is not none

  spec are_enough = (tried.futures + 9) * terms.max_risk_percent.units >= 90_000
    and if terms.rebuilding is some(plan) {
      (tried.futures + 9) * (10_000 - plan.min_chance_percent.units) >= 90_000
    }

  spec are_all_rebuilt = terms.rebuilding is none or tried.recovery?.rebuilt() == tried.futures
  claim if standing(tried, terms) is :acceptable { are_enough }
  claim if are_enough and tried.collapses == 0 and are_all_rebuilt {
    standing(tried, terms) is :acceptable
  }

  bounds_need_enough_futures(tried.futures, tried.collapses, terms.max_risk_percent.units)
  if terms.rebuilding is some(plan) and tried.recovery is some(recovery) {
    most_missed = whole - plan.min_chance_percent.units
    bounds_need_enough_futures(tried.futures, tried.futures - recovery.rebuilt(), most_missed)
  }
}

// A risk in basis points.
type RiskPoints = Int where 1 <= it <= whole

// How high the risk of some failure could be, given how many of the futures had it.
fn least_bound(futures: FutureCount, failures: Size) -> RiskPoints {
  require failures <= futures

  claim is_least_bound(futures, failures, result)

  var too_low = 0, enough = whole
  while enough - too_low > 1 {
    invariant 0 <= too_low < enough <= whole and allows_for_luck(futures, failures, enough)

    // Halving works because no risk is a bound if a higher one isn't.
    invariant every lower in 1..=too_low { not allows_for_luck(futures, failures, lower) }

    middle = (too_low + enough) / 2
    proof within_just_if_bounded(futures, failures, middle)
    if is_upper_bound(futures, failures, middle) { enough = middle } else { too_low = middle }
  }

  enough
}

// Returns true if this risk would be expected to give at least three standard deviations more
// failures than were seen. Both sides are squared, to be exact.
fn is_upper_bound(futures: FutureCount, failures: Size, points: RiskPoints) -> Bool {
  require failures <= futures

  claim result == allows_for_luck(futures, failures, points)

  expected = i128(futures * points)
  spare = expected - failures * whole
  spare >= 0 and spare * spare >= 9 * expected * (whole - points)
}

// Counts of futures can only be compared if they're out of the same number of futures.
pub fn are_comparable(a: Outcome, b: Outcome) -> Bool {
  a.futures == b.futures
    and a.prospects.size == b.prospects.size
    and a.recovery?.deadline == b.recovery?.deadline
}

// Returns true if nobody is worse off under `a` than under `b`, and somebody is better off.
pub fn improves_on(a: Outcome, b: Outcome) -> Bool {
  require are_comparable(a, b)

  claim result == is_improvement(a, b)

  is_no_worse(a, b) and not is_no_worse(b, a)
}

fn is_no_worse(a: Outcome, b: Outcome) -> Bool {
  require are_comparable(a, b)

  claim result == nobody_loses(a, b)

  for country, offered in a.prospects {
    other = b.prospects[country]
    if offered.average_tons < other.average_tons { return false }
    if offered.lean_years > other.lean_years { return false }
  }

  if a.recovery is some(offered) and b.recovery is some(other) {
    if offered.rebuilt() < other.rebuilt() { return false }
    for country, tons in offered.early_tons {
      if tons < other.early_tons[country] { return false }
    }
  }

  a.collapses <= b.collapses
}

pub fn recommend(outcomes: [Outcome], terms: Terms) -> Int? {
  require every tried in outcomes { are_comparable(tried, outcomes[0]) }

  // It's never over the agreed risk or too slow, and no other proposal improves on it.
  claim if result is some(chosen) {
    0 <= chosen < outcomes.size
      and not is_too_risky(outcomes[chosen], terms.max_risk_percent)
      and not is_too_slow(outcomes[chosen], terms)
  }

  claim if result is some(chosen) {
    every other in outcomes { not is_improvement(other, outcomes[chosen]) }
  }

  // Nor could it be over the agreed risk or short of the plan, and only pass by luck.
  claim if result is some(chosen) { is_acceptable(outcomes[chosen], terms) }

  // No acceptable proposal is fairer, wherever it's listed.
  claim if result is some(chosen) { is_fairest(outcomes[chosen], outcomes, terms) }

  // There's a recommendation if any proposal is shown to be within both.
  claim if result is none {
    every tried in outcomes { not is_acceptable(tried, terms) }
  }

  // Several may be equally fair, and then one of them may still improve on another.
  var chosen = try fairest(outcomes, terms)
  for index, other in outcomes {
    // An improvement is never riskier, slower or less fair.
    invariant 0 <= chosen < outcomes.size and is_acceptable(outcomes[chosen], terms)
    invariant is_fairest(outcomes[chosen], outcomes, terms)

    // One pass is enough, since whatever improves on a new choice improved on the old one too.
    invariant every done in 0..index { not is_improvement(outcomes[done], outcomes[chosen]) }

    if improves_on(other, outcomes[chosen]) {
      proof improvements_stay_acceptable(other, outcomes[chosen], terms)
      proof improvements_are_as_fair(other, outcomes[chosen], best_catches(outcomes, terms))
      chosen = index
    }
  }

  chosen
}

// Finds the acceptable proposal that's kindest to the country that gives up most for it, then to
// the next, and so on.
fn fairest(outcomes: [Outcome], terms: Terms) -> Int? {
  claim match result {
    some(index) => 0 <= index < outcomes.size and is_acceptable(outcomes[index], terms)
    none => every tried in outcomes { not is_acceptable(tried, terms) }
  }

  claim if result is some(index) { is_fairest(outcomes[index], outcomes, terms) }

  bests = best_catches(outcomes, terms)
  var chosen: Int? = none, chosen_shares = List<i128>()
  for index, tried in outcomes {
    invariant if chosen is some(at) {
      0 <= at < index and chosen_shares == shares_of_best(outcomes[at], bests)
    }

    invariant every done in 0..index {
      if is_acceptable(outcomes[done], terms) {
        chosen is not none and shares_of_best(outcomes[done], bests) <= chosen_shares
      }
    }

    if standing(tried, terms) is not :acceptable { continue }
    shares = shares_of_best(tried, bests)
    if chosen is none or shares > chosen_shares { (chosen, chosen_shares) = (index, shares) }
  }

  chosen
}

// The smallest share of its best catch that `tried` gives any country, in percent rounded down.
pub fn least_percent_of_best(tried: Outcome, outcomes: [Outcome], terms: Terms) -> Int {
  least = shares_of_best(tried, best_catches(outcomes, terms)).first() else full_share
  Int(least * 100 / full_share)
}

// Each country's largest average catch under any acceptable proposal.
fn best_catches(outcomes: [Outcome], terms: Terms) -> List<AverageTons> {
  claim outcomes.is_empty() or result.size == outcomes[0].prospects.size
  claim every country, best in result { is_best_catch(best, country, outcomes, terms) }

  var bests = List.filled(outcomes.first()?.prospects.size else 0, AverageTons(0))
  for tried in outcomes {
    if standing(tried, terms) is not :acceptable { continue }
    for country, edit best in bests { best = max(best, tried.prospects[country].average_tons) }
  }

  bests
}

// The countries' catches as shares of their best, smallest first. Lists compare by their first
// items, then their second and so on, so the fairer proposal has the greater list.
fn shares_of_best(tried: Outcome, bests: [AverageTons]) -> List<i128> {
  claim result.is_sorted() and is_permutation(result, shares_by_country(tried, bests))

  shares_by_country(tried, bests).sorted()
}

fn shares_by_country(tried: Outcome, bests: [AverageTons]) -> List<i128> {
  require bests.size <= tried.prospects.size

  claim result.size == bests.size and every country, best in bests {
    result[country] == share_of(tried.prospects[country].average_tons, best)
  }

  List.filled_by(bests.size, i => share_of(tried.prospects[i].average_tons, bests[i]))
}

// A share is counted in this many parts. Two fractions of up to a billion tons are equal or at
// least a part apart, so they compare just as their counts do.
const full_share: i128 = 1_000_000_000_000_000_000

fn share_of(tons: AverageTons, best: AverageTons) -> i128 {
  if best == 0 { full_share } else { tons * full_share / best }
}

spec fn is_best_catch(best: Int, country: Size, outcomes: [Outcome], terms: Terms) -> Bool {
  (every tried in outcomes {
    if is_acceptable(tried, terms) {
      tried.prospects.get(country) is some(prospect) and prospect.average_tons <= best
    }
  })
    and (best == 0 or any tried in outcomes {
      is_acceptable(tried, terms) and tried.prospects.get(country)?.average_tons == best
    })
}

// No rounding makes two shares tie, or puts them in the wrong order. With a best of 0, the share
// is 1.
pub proof fn shares_compare_exactly(
  a: AverageTons,
  a_best: AverageTons,
  b: AverageTons,
  b_best: AverageTons,
) {
  require a_best > 0, b_best > 0

  claim (share_of(a, a_best) < share_of(b, b_best)) == (a * b_best < b * a_best)
  claim share_of(a, 0) == share_of(b_best, b_best)

  parts_keep_order(a, a_best, b, b_best)
  parts_keep_order(b, b_best, a, a_best)
}

pub spec fn is_fairest(tried: Outcome, outcomes: [Outcome], terms: Terms) -> Bool {
  bests = best_catches(outcomes, terms)
  every other in outcomes {
    if is_acceptable(other, terms) { shares_of_best(other, bests) <= shares_of_best(tried, bests) }
  }
}

pub spec fn is_too_risky(tried: Outcome, max_risk: AgreedRisk) -> Bool {
  tried.collapses > tried.futures * max_risk.units / 10_000
}

pub spec fn is_too_slow(tried: Outcome, terms: Terms) -> Bool {
  terms.rebuilding is some(plan)
    and tried.recovery is some(recovery)
    and recovery.rebuilt() * 10_000 / tried.futures < plan.min_chance_percent.units
}

pub spec fn is_acceptable(tried: Outcome, terms: Terms) -> Bool {
  is_shown_within(tried.futures, tried.collapses, terms.max_risk_percent.units)
    and if terms.rebuilding is some(plan) {
      tried.recovery is some(recovery)
        and is_shown_likely(tried.futures, recovery.rebuilt(), plan.min_chance_percent)
    }
}

spec fn is_shown_likely(futures: Int, rebuilt: Int, min_chance: AgreedChance) -> Bool {
  is_shown_within(futures, futures - rebuilt, 10_000 - min_chance.units)
}

// Some risk up to `most` would be expected to give far more failures than were seen.
spec fn is_shown_within(futures: Int, failures: Int, most: Int) -> Bool {
  any points in 1..=most { allows_for_luck(futures, failures, points) }
}

spec fn is_least_bound(futures: Int, failures: Int, points: Int) -> Bool {
  1 <= points <= 10_000
    and allows_for_luck(futures, failures, points)
    and every lower in 1..points { not allows_for_luck(futures, failures, lower) }
}

// This is N·u − C ≥ 3·√(N·u·(1 − u)), for C failures in N futures and a risk u in basis points.
spec fn allows_for_luck(futures: Int, failures: Int, points: Int) -> Bool {
  spare = futures * points - failures * 10_000
  spare >= 0 and spare * spare >= 9 * futures * points * (10_000 - points)
}

spec fn nobody_loses(a: Outcome, b: Outcome) -> Bool {
  a.prospects.size == b.prospects.size
    and a.collapses <= b.collapses
    and nobody_loses_by_plan(a, b)
    and every i in 0..a.prospects.size {
      a.prospects[i].average_tons >= b.prospects[i].average_tons
        and a.prospects[i].lean_years <= b.prospects[i].lean_years
    }
}

spec fn nobody_loses_by_plan(a: Outcome, b: Outcome) -> Bool {
  offered = a.recovery else return b.recovery is none
  b.recovery is some(other)
    and offered.rebuilt() >= other.rebuilt()
    and offered.early_tons.size == other.early_tons.size
    and every i in 0..offered.early_tons.size { offered.early_tons[i] >= other.early_tons[i] }
}

pub spec fn is_improvement(a: Outcome, b: Outcome) -> Bool {
  nobody_loses(a, b) and not nobody_loses(b, a)
}
