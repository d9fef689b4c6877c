test "tallies are merged into an average, a range and a count of collapses" {
  var early = Tally(years: 2, countries: 1), late = Tally(years: 2, countries: 1)
  for n in 1..=60 { early.add_future(n <= 3, _ => (n * 20, 1)) }
  for n in 61..=100 { late.add_future(n == 100, _ => (n * 20, 0)) }
  late.merge(early)
  prospect = Prospect { average_tons: 505, low_tons: 100, high_tons: 910, lean_years: 0.6 }
  expect late.outcome() == Outcome { futures: 100, collapses: 4, prospects: [prospect] }
}

test "a single future is its own range" {
  var tally = Tally(years: 1000, countries: 1)
  tally.add_future(false, _ => (1000 * units.max_tons - 1, 1000))
  most = units.max_tons
  expect tally.outcome().prospects
    == [Prospect { average_tons: most, low_tons: most, high_tons: most, lean_years: 1000 }]
}
