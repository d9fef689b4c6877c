// Says whether one proposal improves on another for everyone.
import ./luck
import ./outcome { Outcome }
import ./standings { is_acceptable }
import ./treaty { Terms }
import ./units { whole }

// Counts of futures can only be compared if they're out of the same number of futures.
pub fn are_comparable(a: Outcome, b: Outcome) -> Bool {
  a.futures == b.futures
    and a.prospects.size == b.prospects.size
    and a.recovery?.deadline == b.recovery?.deadline
}

// Returns true if nobody is worse off under `a` than under `b`, and somebody is better off.
pub fn improves_on(a: Outcome, b: Outcome) -> Bool {
  require are_comparable(a, b)

  claim result == is_improvement(a, b)

  is_no_worse(a, b) and not is_no_worse(b, a)
}

inline fn is_no_worse(a: Outcome, b: Outcome) -> Bool {
  proved require are_comparable(a, b)

  claim result == nobody_loses(a, b)

  if a.collapses > b.collapses { return false }
  for country, offered in a.prospects {
    other = b.prospects[country]
    if offered.average_tons < other.average_tons { return false }
    if offered.lean_years > other.lean_years { return false }
  }

  if a.recovery is some(offered) and b.recovery is some(other) {
    if offered.rebuilt() < other.rebuilt() { return false }
    for country, tons in offered.early_tons {
      if tons < other.early_tons[country] { return false }
    }
  }

  true
}

pub spec fn is_improvement(a: Outcome, b: Outcome) -> Bool {
  nobody_loses(a, b) and not nobody_loses(b, a)
}

spec fn nobody_loses(a: Outcome, b: Outcome) -> Bool {
  a.prospects.size == b.prospects.size
    and a.collapses <= b.collapses
    and nobody_loses_by_plan(a, b)
    and every i in 0..a.prospects.size {
      a.prospects[i].average_tons >= b.prospects[i].average_tons
        and a.prospects[i].lean_years <= b.prospects[i].lean_years
    }
}

spec fn nobody_loses_by_plan(a: Outcome, b: Outcome) -> Bool {
  offered = a.recovery else return b.recovery is none
  b.recovery is some(other)
    and offered.rebuilt() >= other.rebuilt()
    and offered.early_tons.size == other.early_tons.size
    and every i in 0..offered.early_tons.size { offered.early_tons[i] >= other.early_tons[i] }
}

pub proof fn improvements_stay_acceptable(better: Outcome, worse: Outcome, terms: Terms) {
  require better.futures == worse.futures, is_improvement(better, worse)

  claim if is_acceptable(worse, terms) { is_acceptable(better, terms) }

  (n, most) = (worse.futures, terms.max_risk_percent.units)
  luck.within_just_if_bounded(n, worse.collapses, most)
  luck.fewer_failures_are_as_safe(n, better.collapses, worse.collapses, most)
  if terms.rebuilding is some(plan) and better.recovery is some(a) and worse.recovery is some(b) {
    most_missed = whole - plan.min_chance_percent.units
    luck.fewer_failures_are_as_safe(n, n - a.rebuilt(), n - b.rebuilt(), most_missed)
  }
}
