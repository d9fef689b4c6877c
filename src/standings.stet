// Judges one proposal's outcome against the agreed risk, and against the plan if there is one.
import ./luck
import ./outcome { Outcome }
import ./treaty { AgreedRisk, Terms }
import ./units { whole }

pub type Standing = acceptable | uncertain | too_slow | too_risky

pub fn standing(tried: Outcome, terms: Terms) -> Standing {
  claim (result is :acceptable) == is_acceptable(tried, terms)
  claim (result is :too_risky) == is_too_risky(tried, terms.max_risk_percent)
  claim (result is :too_slow)
    == (is_too_slow(tried, terms) and not is_too_risky(tried, terms.max_risk_percent))

  Outcome { futures, collapses, .. } = tried
  if collapses * whole > terms.max_risk_percent.units * futures { return :too_risky }
  if terms.rebuilding is some(plan) {
    rebuilt = tried.under_plan().rebuilt()
    if rebuilt * whole < plan.min_chance_percent.units * futures { return :too_slow }
    if not luck.shows_likely(futures, rebuilt, plan.min_chance_percent) { return :uncertain }
  }

  if not luck.shows_within(futures, collapses, terms.max_risk_percent) { return :uncertain }
  :acceptable
}

pub spec fn is_too_risky(tried: Outcome, max_risk: AgreedRisk) -> Bool {
  tried.collapses > tried.futures * max_risk.units / 10_000
}

pub spec fn is_too_slow(tried: Outcome, terms: Terms) -> Bool {
  terms.rebuilding is some(plan)
    and tried.recovery is some(recovery)
    and recovery.rebuilt() * 10_000 / tried.futures < plan.min_chance_percent.units
}

pub spec fn is_acceptable(tried: Outcome, terms: Terms) -> Bool {
  luck.is_shown_within(tried.futures, tried.collapses, terms.max_risk_percent.units)
    and if terms.rebuilding is some(plan) {
      tried.recovery is some(recovery)
        and luck.is_shown_likely(tried.futures, recovery.rebuilt(), plan.min_chance_percent)
    }
}

pub proof fn acceptable_just_if_both_figures_are_within(tried: Outcome, terms: Terms) {
  require terms.rebuilding is none or tried.recovery is not none

  spec meets_plan = if terms.rebuilding is some(plan) {
    tried.recovery is some(recovery)
      and luck.lowest_chance(tried.futures, recovery.rebuilt()) >= plan.min_chance_percent
  }

  claim (standing(tried, terms) is :acceptable)
    == (luck.highest_risk(tried.futures, tried.collapses) <= terms.max_risk_percent and meets_plan)
}

// However few collapse, an agreed risk of r percent takes at least 900 / r − 9 futures. However
// many are rebuilt, so does an agreed chance of 100 − r percent.
pub proof fn needs_enough_futures(tried: Outcome, terms: Terms) {
  require terms.rebuilding is none or tried.recovery is not none

  spec are_enough = (tried.futures + 9) * terms.max_risk_percent.units >= 90_000
    and if terms.rebuilding is some(plan) {
      (tried.futures + 9) * (10_000 - plan.min_chance_percent.units) >= 90_000
    }

  spec are_all_rebuilt = terms.rebuilding is none or tried.recovery?.rebuilt() == tried.futures
  claim if standing(tried, terms) is :acceptable { are_enough }
  claim if are_enough and tried.collapses == 0 and are_all_rebuilt {
    standing(tried, terms) is :acceptable
  }

  luck.bounds_need_enough_futures(tried.futures, tried.collapses, terms.max_risk_percent.units)
  if terms.rebuilding is some(plan) and tried.recovery is some(recovery) {
    most_missed = whole - plan.min_chance_percent.units
    luck.bounds_need_enough_futures(tried.futures, tried.futures - recovery.rebuilt(), most_missed)
  }
}
