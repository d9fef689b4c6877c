import sim
import ./outcome { Prospect, with_rebuilt }
import ./treaty { AgreedChance }
import ./units { Hundredths }

fn offer(catches: [Int], collapses: Size = 0, lean_years: Hundredths = 0) -> Outcome {
  prospects = catches.map(tons => Prospect {
    average_tons: tons,
    poor_tons: tons,
    good_tons: tons,
    lean_years,
  })

  Outcome { futures: 1000, collapses, prospects }
}

fn risk_of(max_risk_percent: AgreedRisk) -> Terms {
  Terms { collapse_below_percent: 15, max_risk_percent }
}

test "a risk at the limit is uncertain, and one more collapse is too risky" {
  expect standing(offer([], collapses: 50), risk_of(5)) == :uncertain
  expect standing(offer([], collapses: 51), risk_of(5)) == :too_risky
}

// A 5% risk gives 50 collapses in 1,000, and three standard deviations are 20.7.
test "a proposal is only recommended if luck can't explain its margin" {
  expect recommend([offer([1, 1]), offer([9, 9], collapses: 29)], risk_of(5)) == 1
  expect recommend([offer([1, 1]), offer([9, 9], collapses: each(30, 50, 51))], risk_of(5)) == 0
}

test "nothing is recommended if nothing is safe enough" {
  expect recommend([offer([9, 9], collapses: 1)], risk_of(0.01)) is none
  expect recommend([], risk_of(100)) is none
}

test "an improvement helps someone and hurts nobody" {
  base = offer([5, 5], collapses: 10, lean_years: 2)
  expect improves_on(offer([5, 6], collapses: 10, lean_years: 2), base)
  expect improves_on(offer([5, 5], collapses: 9, lean_years: 2), base)
  expect improves_on(offer([5, 5], collapses: 10, lean_years: 1.99), base)
  expect not improves_on(base, base)
  expect not improves_on(offer([900, 4]), base)
  expect not improves_on(offer([9, 9], collapses: 11), base)
  expect not improves_on(offer([9, 9], lean_years: 2.01), base)
}

test "a small country's loss counts as much as a large one's" {
  expect recommend([offer([1000, 2]), offer([800, 8]), offer([500, 10])], risk_of(5)) == 1
}

test "a proposal that's uncertain or too risky doesn't raise anyone's expectations" {
  doubtful = offer([1, 900], collapses: each(30, 999))
  expect recommend([offer([10, 9]), offer([8, 10]), doubtful], risk_of(5)) == 0
}

test "a tie goes to the proposal that improves on the other, and then to the first" {
  expect recommend([offer([5, 5], lean_years: 1), offer([5, 5]), offer([5, 5])], risk_of(5)) == 1
  expect recommend([offer([0, 0]), offer([0, 0])], risk_of(5)) == 0
}

test "in a tie, one that improves on the first takes its place, ahead of those between" {
  first = offer([5, 5], collapses: 9, lean_years: 1)
  between = offer([5, 5], lean_years: 2)
  better = offer([5, 5], collapses: 9)
  expect recommend([between, better], risk_of(5)) == 0
  expect recommend([first, between, better], risk_of(5)) == 2
}

// The exact chance that the futures drawn get a proposal recommended, by the binomial distribution.
fn chance_of_passing(true_risk: F64, futures: Int, agreed: AgreedRisk) -> F64 {
  var chance = 0.0, log_chance = F64(futures) * (1.0 - true_risk).ln()
  for collapses in 0..=futures {
    tried = Outcome { futures, collapses, prospects: [] }
    if recommend([tried], risk_of(agreed)) is not none { chance += log_chance.exp() }
    log_chance += (
      F64(futures - collapses) / F64(collapses + 1) * true_risk / (1.0 - true_risk)
    ).ln()
  }

  chance
}

test "few draws pass a proposal that's truly over an agreed risk of up to a half" (_run: u8) {
  futures = 1 + Sim.below(sim.one_of([20, 1000, 100_000]))
  agreed = Hundredths.units(sim.one_of([1, 500, 5000, 1 + Sim.below(5000)]))
  barely_over = F64(agreed.units) / 10_000.0 + 1e-9
  expect chance_of_passing(barely_over, futures, agreed) < 1.0 / 400.0
}

test "nearly all draws pass a proposal that's well within the agreed risk" {
  expect chance_of_passing(0.035, futures: 10_000, agreed: 5) > 0.999
}

fn chance_of(min_chance_percent: AgreedChance) -> Terms {
  plan = treaty.Plan { target_percent: 30, by_year: 10, min_chance_percent }
  Terms { ..risk_of(5), rebuilding: plan }
}

fn rebuilding(rebuilt: Size, catches: [Int] = [5], collapses: Size = 0) -> Outcome {
  with_rebuilt(offer(catches, collapses), rebuilt)
}

// A 70% chance gives 700 rebuilt in 1,000, and three standard deviations are 43.5.
test "with a plan, a standing is the first of too risky, too slow and uncertain that applies" {
  terms = chance_of(70)
  expect standing(rebuilding(each(0, 700, 1000), collapses: 51), terms) == :too_risky
  expect standing(rebuilding(each(0, 699), collapses: each(0, 50)), terms) == :too_slow
  expect standing(rebuilding(each(700, 743)), terms) == :uncertain
  expect standing(rebuilding(1000, collapses: 30), terms) == :uncertain
  expect standing(rebuilding(744, collapses: 29), terms) == :acceptable
}

test "a proposal that may be too slow isn't recommended, and doesn't raise expectations" {
  doubtful = rebuilding(each(0, 743), [1, 900])
  expect recommend([doubtful], chance_of(70)) is none
  expect recommend([rebuilding(744, [10, 9]), rebuilding(999, [8, 10]), doubtful], chance_of(70))
    == 0
}

test "an improvement rebuilds no fewer futures, and leaves nobody less before the deadline" {
  base = rebuilding(800, [5, 5])
  sooner = with_rebuilt(offer([5, 5]), 800, early_tons: [0, 1])
  expect improves_on(each(sooner, rebuilding(801, [5, 5])), base)
  expect not improves_on(rebuilding(799, [9, 9]), base)
  expect not improves_on(rebuilding(999, [9, 9]), sooner)
}

test "the fairest goes by average catch, however much another gives early" {
  sooner = with_rebuilt(offer([4]), 999, early_tons: [900])
  expect recommend([sooner, rebuilding(744, [5])], chance_of(70)) == 1
}

test "short years count towards no standing, improvement or recommendation" {
  paid = offer([5, 5])
  short = Outcome { ..paid, short_years: 40 }
  expect standing(short, risk_of(5)) == :acceptable
  expect not improves_on(paid, short) and not improves_on(short, paid)
  expect recommend(each([short, paid], [paid, short]), risk_of(5)) == 0
}

data Fraction { tons: Int, best: Int }

fn Fraction.is_below(self, other: Fraction) -> Bool { @tons * other.best < other.tons * @best }

// Each country's catch over its best under any of `safe`, smallest first.
fn fractions(tried: Outcome, safe: [Outcome]) -> List<Fraction> {
  var found = List<Fraction>()
  for country, prospect in tried.prospects {
    best = safe.map(other => other.prospects[country].average_tons).max() else 0
    found.push(
      if best == 0 {
        Fraction { tons: 1, best: 1 }
      } else {
        Fraction { tons: prospect.average_tons, best }
      }
    )
  }

  found.sort_with((a, b) => a.is_below(b))
  found
}

fn is_fairer(a: Outcome, b: Outcome, safe: [Outcome]) -> Bool {
  others = fractions(b, safe)
  for rank, fraction in fractions(a, safe) {
    if others[rank].is_below(fraction) { return true }
    if fraction.is_below(others[rank]) { return false }
  }

  false
}

// Draws proposals whose catches are among `tons`, and lists them in several orders.
fn expect_the_fairest(tons: [Int]) {
  countries = 1 + Sim.below(4)
  var outcomes = List.filled_by(2 + Sim.below(5), _ => {
    catches = List.filled_by(countries, _ => sim.one_of(tons))
    offer(catches, sim.one_of([0, 1, 29, 30]), Hundredths.units(Sim.below(2)))
  })

  safe = outcomes.filter(tried => tried.collapses < 30)
  for _ in 0..6 {
    outcomes.swap(0, Sim.below(outcomes.size))
    chosen = recommend(outcomes, risk_of(5))
    expect (chosen is none) == safe.is_empty()
    if chosen is some(index) {
      expect not safe.any(other => is_fairer(other, outcomes[index], safe))
    }
  }
}

test "no acceptable proposal is fairer than the recommended one, in any order" (_run: u8) {
  expect_the_fairest([0, 1, 2, 3, 6])

  // These are a few tons apart, at any size.
  most = 4 + Sim.below(sim.one_of([1_000_000_000, 100_000, 100]) - 3)
  expect_the_fairest([most, most - 1, most - 2, most - 3])
}

test "the smallest shares decide, even if they differ by a billionth of a billionth" {
  most: Int = units.max_tons
  fairer = offer([most - 1, most - 1])
  other = offer([most, most - 2])
  expect recommend([other, fairer], risk_of(5)) == 1
  expect recommend([fairer, other], risk_of(5)) == 0
}
