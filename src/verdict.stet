// Chooses the proposal to recommend, which is known here by its position in the treaty.
import ./fairness { fairest, improvements_stay_fairest, is_fairest }
import ./improvements { are_comparable, improvements_stay_acceptable, improves_on, is_improvement }
import ./outcome { Outcome }
import ./standings { is_acceptable, is_too_risky, is_too_slow }
import ./treaty { Terms }

pub fn recommend(outcomes: [Outcome], terms: Terms) -> Int? {
  require every tried in outcomes { are_comparable(tried, outcomes[0]) }

  // It's never over the agreed risk or too slow, and no other proposal improves on it.
  claim if result is some(chosen) {
    0 <= chosen < outcomes.size
      and not is_too_risky(outcomes[chosen], terms.max_risk_percent)
      and not is_too_slow(outcomes[chosen], terms)
  }

  claim if result is some(chosen) {
    every other in outcomes { not is_improvement(other, outcomes[chosen]) }
  }

  // Nor could it be over the agreed risk or short of the plan, and only pass by luck.
  claim if result is some(chosen) { is_acceptable(outcomes[chosen], terms) }

  // No acceptable proposal is fairer, wherever it's listed.
  claim if result is some(chosen) { is_fairest(outcomes[chosen], outcomes, terms) }

  // There's a recommendation if any proposal is shown to be within both.
  claim if result is none {
    every tried in outcomes { not is_acceptable(tried, terms) }
  }

  // Several may be equally fair, and then one of them may still improve on another.
  var chosen = try fairest(outcomes, terms)
  for index, other in outcomes {
    // An improvement is never riskier or slower.
    invariant 0 <= chosen < outcomes.size and is_acceptable(outcomes[chosen], terms)

    // Nor is it less fair.
    invariant is_fairest(outcomes[chosen], outcomes, terms)

    // One pass is enough, since whatever improves on a new choice improved on the old one too.
    invariant every done in 0..index { not is_improvement(outcomes[done], outcomes[chosen]) }

    if improves_on(other, outcomes[chosen]) {
      proof improvements_stay_acceptable(other, outcomes[chosen], terms)
      proof improvements_stay_fairest(other, outcomes[chosen], outcomes, terms)
      chosen = index
    }
  }

  chosen
}
