// Compares the proposals' outcomes. A proposal is known here by its position in the treaty.
part proofs/fairness

import ./luck
import ./outcome { AverageTons, Outcome }
import ./treaty { AgreedRisk, Terms }
import ./units { whole }

pub type Standing = acceptable | uncertain | too_slow | too_risky

pub fn standing(tried: Outcome, terms: Terms) -> Standing {
  claim (result is :acceptable) == is_acceptable(tried, terms)
  claim (result is :too_risky) == is_too_risky(tried, terms.max_risk_percent)
  claim (result is :too_slow)
    == (is_too_slow(tried, terms) and not is_too_risky(tried, terms.max_risk_percent))

  Outcome { futures, collapses, .. } = tried
  if collapses * whole > terms.max_risk_percent.units * futures { return :too_risky }
  if terms.rebuilding is some(plan) {
    rebuilt = tried.under_plan().rebuilt()
    if rebuilt * whole < plan.min_chance_percent.units * futures { return :too_slow }
    if not luck.shows_likely(futures, rebuilt, plan.min_chance_percent) { return :uncertain }
  }

  if not luck.shows_within(futures, collapses, terms.max_risk_percent) { return :uncertain }
  :acceptable
}

pub proof fn acceptable_just_if_both_figures_are_within(tried: Outcome, terms: Terms) {
  require terms.rebuilding is none or tried.recovery is not none

  spec meets_plan = if terms.rebuilding is some(plan) {
    tried.recovery is some(recovery)
      and luck.lowest_chance(tried.futures, recovery.rebuilt()) >= plan.min_chance_percent
  }

  claim (standing(tried, terms) is :acceptable)
    == (luck.highest_risk(tried.futures, tried.collapses) <= terms.max_risk_percent and meets_plan)
}

// However few collapse, an agreed risk of r percent takes at least 900 / r − 9 futures. However
// many are rebuilt, so does an agreed chance of 100 − r percent.
pub proof fn needs_enough_futures(tried: Outcome, terms: Terms) {
  require terms.rebuilding is none or tried.recovery is not none

  spec are_enough = (tried.futures + 9) * terms.max_risk_percent.units >= 90_000
    and if terms.rebuilding is some(plan) {
      (tried.futures + 9) * (10_000 - plan.min_chance_percent.units) >= 90_000
    }

  spec are_all_rebuilt = terms.rebuilding is none or tried.recovery?.rebuilt() == tried.futures
  claim if standing(tried, terms) is :acceptable { are_enough }
  claim if are_enough and tried.collapses == 0 and are_all_rebuilt {
    standing(tried, terms) is :acceptable
  }

  luck.bounds_need_enough_futures(tried.futures, tried.collapses, terms.max_risk_percent.units)
  if terms.rebuilding is some(plan) and tried.recovery is some(recovery) {
    most_missed = whole - plan.min_chance_percent.units
    luck.bounds_need_enough_futures(tried.futures, tried.futures - recovery.rebuilt(), most_missed)
  }
}

// Counts of futures can only be compared if they're out of the same number of futures.
pub fn are_comparable(a: Outcome, b: Outcome) -> Bool {
  a.futures == b.futures
    and a.prospects.size == b.prospects.size
    and a.recovery?.deadline == b.recovery?.deadline
}

// Returns true if nobody is worse off under `a` than under `b`, and somebody is better off.
pub fn improves_on(a: Outcome, b: Outcome) -> Bool {
  require are_comparable(a, b)

  claim result == is_improvement(a, b)

  is_no_worse(a, b) and not is_no_worse(b, a)
}

fn is_no_worse(a: Outcome, b: Outcome) -> Bool {
  require are_comparable(a, b)

  claim result == nobody_loses(a, b)

  for country, offered in a.prospects {
    other = b.prospects[country]
    if offered.average_tons < other.average_tons { return false }
    if offered.lean_years > other.lean_years { return false }
  }

  if a.recovery is some(offered) and b.recovery is some(other) {
    if offered.rebuilt() < other.rebuilt() { return false }
    for country, tons in offered.early_tons {
      if tons < other.early_tons[country] { return false }
    }
  }

  a.collapses <= b.collapses
}

pub fn recommend(outcomes: [Outcome], terms: Terms) -> Int? {
  require every tried in outcomes { are_comparable(tried, outcomes[0]) }

  // It's never over the agreed risk or too slow, and no other proposal improves on it.
  claim if result is some(chosen) {
    0 <= chosen < outcomes.size
      and not is_too_risky(outcomes[chosen], terms.max_risk_percent)
      and not is_too_slow(outcomes[chosen], terms)
  }

  claim if result is some(chosen) {
    every other in outcomes { not is_improvement(other, outcomes[chosen]) }
  }

  // Nor could it be over the agreed risk or short of the plan, and only pass by luck.
  claim if result is some(chosen) { is_acceptable(outcomes[chosen], terms) }

  // No acceptable proposal is fairer, wherever it's listed.
  claim if result is some(chosen) { is_fairest(outcomes[chosen], outcomes, terms) }

  // There's a recommendation if any proposal is shown to be within both.
  claim if result is none {
    every tried in outcomes { not is_acceptable(tried, terms) }
  }

  // Several may be equally fair, and then one of them may still improve on another.
  var chosen = try fairest(outcomes, terms)
  for index, other in outcomes {
    // An improvement is never riskier, slower or less fair.
    invariant 0 <= chosen < outcomes.size and is_acceptable(outcomes[chosen], terms)
    invariant is_fairest(outcomes[chosen], outcomes, terms)

    // One pass is enough, since whatever improves on a new choice improved on the old one too.
    invariant every done in 0..index { not is_improvement(outcomes[done], outcomes[chosen]) }

    if improves_on(other, outcomes[chosen]) {
      proof improvements_stay_acceptable(other, outcomes[chosen], terms)
      proof improvements_are_as_fair(other, outcomes[chosen], best_catches(outcomes, terms))
      chosen = index
    }
  }

  chosen
}

// Finds the acceptable proposal that's kindest to the country that gives up most for it, then to
// the next, and so on.
fn fairest(outcomes: [Outcome], terms: Terms) -> Int? {
  claim match result {
    some(index) => 0 <= index < outcomes.size and is_acceptable(outcomes[index], terms)
    none => every tried in outcomes { not is_acceptable(tried, terms) }
  }

  claim if result is some(index) { is_fairest(outcomes[index], outcomes, terms) }

  bests = best_catches(outcomes, terms)
  var chosen: Int? = none, chosen_shares = List<i128>()
  for index, tried in outcomes {
    invariant if chosen is some(at) {
      0 <= at < index and chosen_shares == shares_of_best(outcomes[at], bests)
    }

    invariant every done in 0..index {
      if is_acceptable(outcomes[done], terms) {
        chosen is not none and shares_of_best(outcomes[done], bests) <= chosen_shares
      }
    }

    if standing(tried, terms) is not :acceptable { continue }
    shares = shares_of_best(tried, bests)
    if chosen is none or shares > chosen_shares { (chosen, chosen_shares) = (index, shares) }
  }

  chosen
}

// The smallest share of its best catch that `tried` gives any country, in percent rounded down.
pub fn least_percent_of_best(tried: Outcome, outcomes: [Outcome], terms: Terms) -> Int {
  least = shares_of_best(tried, best_catches(outcomes, terms)).first() else full_share
  Int(least * 100 / full_share)
}

// Each country's largest average catch under any acceptable proposal.
fn best_catches(outcomes: [Outcome], terms: Terms) -> List<AverageTons> {
  claim outcomes.is_empty() or result.size == outcomes[0].prospects.size
  claim every country, best in result { is_best_catch(best, country, outcomes, terms) }

  var bests = List.filled(outcomes.first()?.prospects.size else 0, AverageTons(0))
  for tried in outcomes {
    if standing(tried, terms) is not :acceptable { continue }
    for country, edit best in bests { best = max(best, tried.prospects[country].average_tons) }
  }

  bests
}

// The countries' catches as shares of their best, smallest first. Lists compare by their first
// items, then their second and so on, so the fairer proposal has the greater list.
fn shares_of_best(tried: Outcome, bests: [AverageTons]) -> List<i128> {
  claim result.is_sorted() and is_permutation(result, shares_by_country(tried, bests))

  shares_by_country(tried, bests).sorted()
}

fn shares_by_country(tried: Outcome, bests: [AverageTons]) -> List<i128> {
  require bests.size <= tried.prospects.size

  claim result.size == bests.size and every country, best in bests {
    result[country] == share_of(tried.prospects[country].average_tons, best)
  }

  List.filled_by(bests.size, i => share_of(tried.prospects[i].average_tons, bests[i]))
}

// A share is counted in this many parts. Two fractions of up to a billion tons are equal or at
// least a part apart, so they compare just as their counts do.
const full_share: i128 = 1_000_000_000_000_000_000

fn share_of(tons: AverageTons, best: AverageTons) -> i128 {
  if best == 0 { full_share } else { tons * full_share / best }
}

spec fn is_best_catch(best: Int, country: Size, outcomes: [Outcome], terms: Terms) -> Bool {
  (every tried in outcomes {
    if is_acceptable(tried, terms) {
      tried.prospects.get(country) is some(prospect) and prospect.average_tons <= best
    }
  })
    and (best == 0 or any tried in outcomes {
      is_acceptable(tried, terms) and tried.prospects.get(country)?.average_tons == best
    })
}

// No rounding makes two shares tie, or puts them in the wrong order. With a best of 0, the share
// is 1.
pub proof fn shares_compare_exactly(
  a: AverageTons,
  a_best: AverageTons,
  b: AverageTons,
  b_best: AverageTons,
) {
  require a_best > 0, b_best > 0

  claim (share_of(a, a_best) < share_of(b, b_best)) == (a * b_best < b * a_best)
  claim share_of(a, 0) == share_of(b_best, b_best)

  parts_keep_order(a, a_best, b, b_best)
  parts_keep_order(b, b_best, a, a_best)
}

pub spec fn is_fairest(tried: Outcome, outcomes: [Outcome], terms: Terms) -> Bool {
  bests = best_catches(outcomes, terms)
  every other in outcomes {
    if is_acceptable(other, terms) { shares_of_best(other, bests) <= shares_of_best(tried, bests) }
  }
}

pub spec fn is_too_risky(tried: Outcome, max_risk: AgreedRisk) -> Bool {
  tried.collapses > tried.futures * max_risk.units / 10_000
}

pub spec fn is_too_slow(tried: Outcome, terms: Terms) -> Bool {
  terms.rebuilding is some(plan)
    and tried.recovery is some(recovery)
    and recovery.rebuilt() * 10_000 / tried.futures < plan.min_chance_percent.units
}

pub spec fn is_acceptable(tried: Outcome, terms: Terms) -> Bool {
  luck.is_shown_within(tried.futures, tried.collapses, terms.max_risk_percent.units)
    and if terms.rebuilding is some(plan) {
      tried.recovery is some(recovery)
        and luck.is_shown_likely(tried.futures, recovery.rebuilt(), plan.min_chance_percent)
    }
}

spec fn nobody_loses(a: Outcome, b: Outcome) -> Bool {
  a.prospects.size == b.prospects.size
    and a.collapses <= b.collapses
    and nobody_loses_by_plan(a, b)
    and every i in 0..a.prospects.size {
      a.prospects[i].average_tons >= b.prospects[i].average_tons
        and a.prospects[i].lean_years <= b.prospects[i].lean_years
    }
}

spec fn nobody_loses_by_plan(a: Outcome, b: Outcome) -> Bool {
  offered = a.recovery else return b.recovery is none
  b.recovery is some(other)
    and offered.rebuilt() >= other.rebuilt()
    and offered.early_tons.size == other.early_tons.size
    and every i in 0..offered.early_tons.size { offered.early_tons[i] >= other.early_tons[i] }
}

pub spec fn is_improvement(a: Outcome, b: Outcome) -> Bool {
  nobody_loses(a, b) and not nobody_loses(b, a)
}

proof fn improvements_stay_acceptable(better: Outcome, worse: Outcome, terms: Terms) {
  require better.futures == worse.futures, is_improvement(better, worse)

  claim if is_acceptable(worse, terms) { is_acceptable(better, terms) }

  (n, most) = (worse.futures, terms.max_risk_percent.units)
  luck.within_just_if_bounded(n, worse.collapses, most)
  luck.fewer_failures_are_as_safe(n, better.collapses, worse.collapses, most)
  if terms.rebuilding is some(plan) and better.recovery is some(a) and worse.recovery is some(b) {
    most_missed = whole - plan.min_chance_percent.units
    luck.fewer_failures_are_as_safe(n, n - a.rebuilt(), n - b.rebuilt(), most_missed)
  }
}
