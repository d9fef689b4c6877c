import sim
import ./outcome { Prospect }

fn offer(catches: [Int], collapses: Size = 0, lean_years: Hundredths = 0) -> Outcome {
  prospects = catches.map(tons => Prospect {
    average_tons: tons,
    low_tons: tons,
    high_tons: tons,
    lean_years,
  })

  Outcome { futures: 1000, collapses, prospects }
}

test "a risk at the limit is uncertain, and one more collapse is too risky" {
  expect standing(offer([], collapses: 50), 5) == :uncertain
  expect standing(offer([], collapses: 51), 5) == :too_risky
}

// A 5% risk gives 50 collapses in 1,000, and three standard deviations are 20.7.
test "a proposal is only recommended if luck can't explain its margin" {
  expect recommend([offer([1, 1]), offer([9, 9], collapses: 29)], 5) == 1
  expect recommend([offer([1, 1]), offer([9, 9], collapses: each(30, 50, 51))], 5) == 0
}

test "nothing is recommended if nothing is safe enough" {
  expect recommend([offer([9, 9], collapses: 1)], 0.01) is none
  expect recommend([], 100) is none
}

test "an improvement helps someone and hurts nobody" {
  base = offer([5, 5], collapses: 10, lean_years: 2)
  expect improves_on(offer([5, 6], collapses: 10, lean_years: 2), base)
  expect improves_on(offer([5, 5], collapses: 9, lean_years: 2), base)
  expect improves_on(offer([5, 5], collapses: 10, lean_years: 1.99), base)
  expect not improves_on(base, base)
  expect not improves_on(offer([900, 4]), base)
  expect not improves_on(offer([9, 9], collapses: 11), base)
  expect not improves_on(offer([9, 9], lean_years: 2.01), base)
}

test "a small country's loss counts as much as a large one's" {
  expect recommend([offer([1000, 2]), offer([800, 8]), offer([500, 10])], 5) == 1
}

test "a proposal that's uncertain or too risky doesn't raise anyone's expectations" {
  doubtful = offer([1, 900], collapses: each(30, 999))
  expect recommend([offer([10, 9]), offer([8, 10]), doubtful], 5) == 0
}

test "a tie goes to the proposal that improves on the other, and then to the first" {
  expect recommend([offer([5, 5], lean_years: 1), offer([5, 5]), offer([5, 5])], 5) == 1
  expect recommend([offer([0, 0]), offer([0, 0])], 5) == 0
}

test "in a tie, one that improves on the first takes its place, ahead of those between" {
  first = offer([5, 5], collapses: 9, lean_years: 1)
  between = offer([5, 5], lean_years: 2)
  better = offer([5, 5], collapses: 9)
  expect recommend([between, better], 5) == 0
  expect recommend([first, between, better], 5) == 2
}

// The exact chance that the futures drawn get a proposal recommended, by the binomial distribution.
fn chance_of_passing(true_risk: F64, futures: Int, agreed: AgreedRisk) -> F64 {
  var chance = 0.0, log_chance = F64(futures) * (1.0 - true_risk).ln()
  for collapses in 0..=futures {
    tried = Outcome { futures, collapses, prospects: [] }
    if recommend([tried], agreed) is not none { chance += log_chance.exp() }
    log_chance += (
      F64(futures - collapses) / F64(collapses + 1) * true_risk / (1.0 - true_risk)
    ).ln()
  }

  chance
}

test "few draws pass a proposal that's truly over an agreed risk of up to a half" (_run: u8) {
  futures = 1 + Sim.below(sim.one_of([20, 1000, 100_000]))
  agreed = Hundredths.units(sim.one_of([1, 500, 5000, 1 + Sim.below(5000)]))
  barely_over = F64(agreed.units) / 10_000.0 + 1e-9
  expect chance_of_passing(barely_over, futures, agreed) < 1.0 / 400.0
}

test "nearly all draws pass a proposal that's well within the agreed risk" {
  expect chance_of_passing(0.035, futures: 10_000, agreed: 5) > 0.999
}

fn could_be_after(collapses: Size, futures: Int) -> Hundredths {
  could_be(Outcome { futures, collapses, prospects: [] })
}

test "how high a risk could be is exact, from one future to the most" {
  expect could_be_after(0, futures: 171) == 5.00
  expect could_be_after(0, futures: 170) == 5.03
  expect could_be_after(0, futures: 1) == 90
  expect could_be_after(1, futures: 1) == 100
  expect could_be_after(0, futures: 10_000_000) == 0.01
  expect could_be_after(5_000_000, futures: 10_000_000) == 50.05
  expect could_be_after(10_000_000, futures: 10_000_000) == 100
}
