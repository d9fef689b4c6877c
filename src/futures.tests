import ./lanes { width }
import ./samples

// Returns a figure's average over 4,000 of the example's futures.
fn mean(figure: fn(Futures, Int) -> F32) -> F32 {
  draft = samples.herring()
  var total = 0.0
  for first in 0..4000 by width {
    drawn = draw(Terms { ..draft.terms, years: 2 }, draft.stock, draft.survey, first)
    for k in 0..min(width, 4000 - first) { total += figure(drawn, k) }
  }

  F32(total / 4000.0)
}

// Undoes `lognormal`, for the example's spawning noise of 0.5.
fn deviation(luck: Luck, k: Int) -> F32 { (luck.spawning[k].ln() + 0.125) / 0.5 }

// The tolerances are about three standard errors.
test "assumptions are spread over their ranges" {
  expect mean((drawn, k) => drawn.steepness[k]).is_near(0.725, 0.004)
  expect mean((drawn, k) => if 0.6 <= drawn.steepness[k] <= 0.85 { 1.0 } else { 0.0 }) == 1.0
}

test "luck is even on average" {
  expect mean((drawn, k) => drawn.years[1].spawning[k]).is_near(1.0, 0.025)
  expect mean((drawn, k) => drawn.years[1].survey_error[k]).is_near(1.0, 0.01)
}

test "spawning is as noisy as was asked, from the first year on" {
  year = each(0, 1)
  expect mean((drawn, k) => deviation(drawn.years[year], k).powi(2)).is_near(1.0, 0.07)
}

test "spawning follows last year's, and the survey's error doesn't follow spawning" {
  expect mean((drawn, k) => deviation(drawn.years[0], k) * deviation(drawn.years[1], k))
    .is_near(0.3, 0.05)
  expect mean((drawn, k) => deviation(drawn.years[0], k) * drawn.years[0].survey_error[k].ln())
    .is_near(0.0, 0.01)
}
