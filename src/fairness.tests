import sim
import server/scenarios
import ./main { expected, output_for }
import ./outcome { offer, planned_offer, with_rebuilt }
import ./samples { chance_of, fixed, herring_for, risk_of, sliding, small_depleted, with_shares }
import ./units { Hundredths }
import ./verdict { recommend }

test "a small country's loss counts as much as a large one's" {
  expect recommend([offer([1000, 2]), offer([800, 8]), offer([500, 10])], risk_of(5)) == 1
}

test "a proposal that's uncertain or too risky doesn't raise anyone's expectations" {
  doubtful = offer([1, 900], collapses: each(30, 999))
  expect recommend([offer([10, 9]), offer([8, 10]), doubtful], risk_of(5)) == 0
}

test "the fairest goes by average catch, however much another gives early" {
  sooner = with_rebuilt(offer([4]), 999, early_tons: [900])
  expect recommend([sooner, planned_offer(744, [5])], chance_of(70)) == 1
}

data Fraction { tons: Int, best: Int }

fn Fraction.is_below(self, other: Fraction) -> Bool { @tons * other.best < other.tons * @best }

// Each country's catch over its best under any of `safe`, smallest first.
fn fractions(tried: Outcome, safe: [Outcome]) -> List<Fraction> {
  var found = List<Fraction>()
  for country, prospect in tried.prospects {
    best = safe.map(other => other.prospects[country].average_tons).max() else 0
    found.push(
      if best == 0 {
        Fraction { tons: 1, best: 1 }
      } else {
        Fraction { tons: prospect.average_tons, best }
      }
    )
  }

  found.sort_with((a, b) => a.is_below(b))
  found
}

fn is_fairer(a: Outcome, b: Outcome, safe: [Outcome]) -> Bool {
  others = fractions(b, safe)
  for rank, fraction in fractions(a, safe) {
    if others[rank].is_below(fraction) { return true }
    if fraction.is_below(others[rank]) { return false }
  }

  false
}

// Draws proposals whose catches are among `tons`, and lists them in several orders.
fn expect_the_fairest(tons: [Int]) {
  countries = 1 + Sim.below(4)
  var outcomes = List.filled_by(2 + Sim.below(5), _ => {
    catches = List.filled_by(countries, _ => sim.one_of(tons))
    offer(catches, sim.one_of([0, 1, 29, 30]), Hundredths.units(Sim.below(2)))
  })

  safe = outcomes.filter(tried => tried.collapses < 30)
  for _ in 0..6 {
    outcomes.swap(0, Sim.below(outcomes.size))
    chosen = recommend(outcomes, risk_of(5))
    expect (chosen is none) == safe.is_empty()
    if chosen is some(index) {
      expect not safe.any(other => is_fairer(other, outcomes[index], safe))
    }
  }
}

test "no acceptable proposal is fairer than the recommended one, in any order" (_run: u8) {
  expect_the_fairest([0, 1, 2, 3, 6])

  // These are a few tons apart, at any size.
  most = 4 + Sim.below(sim.one_of([1_000_000_000, 100_000, 100]) - 3)
  expect_the_fairest([most, most - 1, most - 2, most - 3])
}

test "the smallest shares decide, even if they differ by a billionth of a billionth" {
  most: Int = units.max_tons
  fairer = offer([most - 1, most - 1])
  other = offer([most, most - 2])
  expect recommend([other, fairer], risk_of(5)) == 1
  expect recommend([fairer, other], risk_of(5)) == 0
}

test "closing the fishery isn't recommended for being listed first" with scenarios {
  var draft = small_depleted(years: 15, futures: 200)
  draft.proposals = [
    fixed("Closure", 0),
    with_shares(sliding("Mainland", 900, 1800), [50, 50, 0]),
    with_shares(sliding("North", 900, 1800), [80, 0, 20]),
  ]
  expect output_for(draft) == expected("closure")
}

// A's smallest share is 94.221%, and B's is 94.222%.
test "a near tie goes to the fairer proposal" with scenarios {
  var draft = herring_for(years: 5, futures: 200)
  draft.proposals = [fixed("A", 100_000), with_shares(fixed("B", 100_000), [42.4, 39.8, 17.8])]
  expect output_for(draft) == expected("near_tie")
}

test "of two that are equally fair to different countries, the first wins" with scenarios {
  var draft = herring_for(years: 5, futures: 200)
  draft.proposals = [
    with_shares(fixed("Westward", 100_000), [40, 45, 15]),
    with_shares(fixed("Northward", 100_000), [45, 40, 15]),
  ]
  expect output_for(draft, each("", "--plain")) == expected("equally_fair")
}

test "a proposal that can't win can change the winner, by raising a best catch" with scenarios {
  var draft = herring_for(years: 5, futures: 200)
  draft.proposals = [
    fixed("By shares", 100_000),
    with_shares(fixed("Island deal", 100_000), [43.5, 36.5, 20]),
  ]
  expect output_for(draft).contains("Recommended: Island deal\n")
  draft.proposals.push(with_shares(fixed("Northern claim", 100_000), [60, 30, 10]))
  expect output_for(draft) == expected("raised_best")
}
