import sim
import ./outcome { Outcome }
import ./samples { risk_of }
import ./verdict { recommend }

test "how high a risk could be is exact, from one future to the most" {
  expect highest_risk(171, collapses: 0) == 5.00
  expect highest_risk(170, collapses: 0) == 5.03
  expect highest_risk(1, collapses: 0) == 90
  expect highest_risk(1, collapses: 1) == 100
  expect highest_risk(10_000_000, collapses: 0) == 0.01
  expect highest_risk(10_000_000, collapses: 5_000_000) == 50.05
  expect highest_risk(10_000_000, collapses: 10_000_000) == 100
}

test "how low a chance could be is exact, from one future to the most" {
  expect lowest_chance(171, rebuilt: 171) == 95
  expect lowest_chance(170, rebuilt: 170) == 94.97
  expect lowest_chance(600, rebuilt: 441) == 67.77
  expect lowest_chance(1, rebuilt: 1) == 10
  expect lowest_chance(each(1, 10_000_000), rebuilt: 0) == 0
  expect lowest_chance(10_000_000, rebuilt: 10_000_000) == 99.99
}

test "the first year is the earliest that's shown to have the agreed chance, even if it doesn't last" {
  expect first_year(1000, on_target: [0, 743, 744, 0, 1000], 70) == 3
  expect first_year(1000, on_target: [1000], 70) == 1
  expect first_year(1000, on_target: [700, 743], 70) is none
}

// The exact chance that the futures drawn get a proposal recommended, by the binomial distribution.
fn chance_of_passing(true_risk: F64, futures: Int, agreed: AgreedRisk) -> F64 {
  var chance = 0.0, log_chance = F64(futures) * (1.0 - true_risk).ln()
  for collapses in 0..=futures {
    tried = Outcome { futures, collapses, prospects: [] }
    if recommend([tried], risk_of(agreed)) is not none { chance += log_chance.exp() }
    log_chance += (
      F64(futures - collapses) / F64(collapses + 1) * true_risk / (1.0 - true_risk)
    ).ln()
  }

  chance
}

test "few draws pass a proposal that's truly over an agreed risk of up to a half" (_run: u8) {
  futures = 1 + Sim.below(sim.one_of([20, 1000, 100_000]))
  agreed = Hundredths.units(sim.one_of([1, 500, 5000, 1 + Sim.below(5000)]))
  barely_over = F64(agreed.units) / 10_000.0 + 1e-9
  expect chance_of_passing(barely_over, futures, agreed) < 1.0 / 400.0
}

test "nearly all draws pass a proposal that's well within the agreed risk" {
  expect chance_of_passing(0.035, futures: 10_000, agreed: 5) > 0.999
}
