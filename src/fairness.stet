// Finds the fairest of the acceptable proposals, by each country's share of its best catch.
part proofs/fairness

import ./improvements { is_improvement }
import ./outcome { AverageTons, Outcome }
import ./standings { is_acceptable, standing }
import ./treaty { Terms }

// Finds the acceptable proposal that's kindest to the country that gives up most for it, then to
// the next, and so on.
pub fn fairest(outcomes: [Outcome], terms: Terms) -> Int? {
  claim match result {
    some(index) => 0 <= index < outcomes.size and is_acceptable(outcomes[index], terms)
    none => every tried in outcomes { not is_acceptable(tried, terms) }
  }

  claim if result is some(index) { is_fairest(outcomes[index], outcomes, terms) }

  bests = best_catches(outcomes, terms)
  var chosen: Int? = none, chosen_shares = List<i128>()
  for index, tried in outcomes {
    invariant if chosen is some(at) {
      0 <= at < index and chosen_shares == shares_of_best(outcomes[at], bests)
    }

    invariant every done in 0..index {
      if is_acceptable(outcomes[done], terms) {
        chosen is not none and shares_of_best(outcomes[done], bests) <= chosen_shares
      }
    }

    if standing(tried, terms) is not :acceptable { continue }
    shares = shares_of_best(tried, bests)
    if chosen is none or shares > chosen_shares { (chosen, chosen_shares) = (index, shares) }
  }

  chosen
}

pub spec fn is_fairest(tried: Outcome, outcomes: [Outcome], terms: Terms) -> Bool {
  bests = best_catches(outcomes, terms)
  every other in outcomes {
    if is_acceptable(other, terms) { shares_of_best(other, bests) <= shares_of_best(tried, bests) }
  }
}

// The smallest share of its best catch that `tried` gives any country, in percent rounded down.
pub fn least_percent_of_best(tried: Outcome, outcomes: [Outcome], terms: Terms) -> Int {
  least = shares_of_best(tried, best_catches(outcomes, terms)).first() else full_share
  Int(least * 100 / full_share)
}

// Each country's largest average catch under any acceptable proposal.
fn best_catches(outcomes: [Outcome], terms: Terms) -> List<AverageTons> {
  claim outcomes.is_empty() or result.size == outcomes[0].prospects.size
  claim every country, best in result { is_best_catch(best, country, outcomes, terms) }

  var bests = List.filled(outcomes.first()?.prospects.size else 0, AverageTons(0))
  for tried in outcomes {
    if standing(tried, terms) is not :acceptable { continue }
    for country, edit best in bests { best = max(best, tried.prospects[country].average_tons) }
  }

  bests
}

spec fn is_best_catch(best: Int, country: Size, outcomes: [Outcome], terms: Terms) -> Bool {
  (every tried in outcomes {
    if is_acceptable(tried, terms) {
      tried.prospects.get(country) is some(prospect) and prospect.average_tons <= best
    }
  })
    and (best == 0 or any tried in outcomes {
      is_acceptable(tried, terms) and tried.prospects.get(country)?.average_tons == best
    })
}

// The countries' catches as shares of their best, smallest first. Lists compare by their first
// items, then their second and so on, so the fairer proposal has the greater list.
fn shares_of_best(tried: Outcome, bests: [AverageTons]) -> List<i128> {
  claim result.is_sorted() and is_permutation(result, shares_by_country(tried, bests))

  shares_by_country(tried, bests).sorted()
}

fn shares_by_country(tried: Outcome, bests: [AverageTons]) -> List<i128> {
  require bests.size <= tried.prospects.size

  claim result.size == bests.size and every country, best in bests {
    result[country] == share_of(tried.prospects[country].average_tons, best)
  }

  List.filled_by(bests.size, i => share_of(tried.prospects[i].average_tons, bests[i]))
}

// A share is counted in this many parts. Two fractions of up to a billion tons are equal or at
// least a part apart, so they compare just as their counts do.
const full_share: i128 = 1_000_000_000_000_000_000

fn share_of(tons: AverageTons, best: AverageTons) -> i128 {
  if best == 0 { full_share } else { tons * full_share / best }
}

// No rounding makes two shares tie, or puts them in the wrong order. With a best of 0, the share
// is 1.
pub proof fn shares_compare_exactly(
  a: AverageTons,
  a_best: AverageTons,
  b: AverageTons,
  b_best: AverageTons,
) {
  require a_best > 0, b_best > 0

  claim (share_of(a, a_best) < share_of(b, b_best)) == (a * b_best < b * a_best)
  claim share_of(a, 0) == share_of(b_best, b_best)

  parts_keep_order(a, a_best, b, b_best)
  parts_keep_order(b, b_best, a, a_best)
}
