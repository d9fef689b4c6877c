test "how high a risk could be is exact, from one future to the most" {
  expect highest_risk(171, collapses: 0) == 5.00
  expect highest_risk(170, collapses: 0) == 5.03
  expect highest_risk(1, collapses: 0) == 90
  expect highest_risk(1, collapses: 1) == 100
  expect highest_risk(10_000_000, collapses: 0) == 0.01
  expect highest_risk(10_000_000, collapses: 5_000_000) == 50.05
  expect highest_risk(10_000_000, collapses: 10_000_000) == 100
}

test "how low a chance could be is exact, from one future to the most" {
  expect lowest_chance(171, rebuilt: 171) == 95
  expect lowest_chance(170, rebuilt: 170) == 94.97
  expect lowest_chance(600, rebuilt: 441) == 67.77
  expect lowest_chance(1, rebuilt: 1) == 10
  expect lowest_chance(each(1, 10_000_000), rebuilt: 0) == 0
  expect lowest_chance(10_000_000, rebuilt: 10_000_000) == 99.99
}

test "the first year is the earliest that's shown to have the agreed chance, even if it doesn't last" {
  expect first_year(1000, on_target: [0, 743, 744, 0, 1000], 70) == 3
  expect first_year(1000, on_target: [1000], 70) == 1
  expect first_year(1000, on_target: [700, 743], 70) is none
}
