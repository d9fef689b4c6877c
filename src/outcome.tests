import ./units { Tons }

// An outcome of 1,000 futures, with these catches for the countries.
pub fn offer(catches: [Int], collapses: Size = 0, lean_years: Hundredths = 0) -> Outcome {
  prospects = catches.map(tons => Prospect {
    average_tons: tons,
    poor_tons: tons,
    good_tons: tons,
    lean_years,
  })

  Outcome { futures: 1000, collapses, prospects }
}

pub fn planned_offer(rebuilt: Size, catches: [Int] = [5], collapses: Size = 0) -> Outcome {
  with_rebuilt(offer(catches, collapses), rebuilt)
}

// Gives an outcome the figures for a plan whose deadline is year 10.
pub fn with_rebuilt(tried: Outcome, rebuilt: Size, early_tons: [Int]? = none) -> Outcome {
  Outcome {
    ..tried,
    recovery: Recovery {
      deadline: 10,
      on_target: List.filled(10, rebuilt),
      early_tons: early_tons else List.filled(tried.prospects.size, 0),
    },
  }
}

fn empty_tally(years: Years, futures: Int) -> Tally {
  terms = Terms { years, futures, collapse_below_percent: 20, max_risk_percent: 5 }
  Tally(terms, countries: 1, margin: 5.0)
}

// The other lanes have the same future, and mustn't be counted.
fn Tally.add_future(edit self, has_collapsed: Bool, catches: [Int], lean_below: Tons) {
  var fortunes = Fortunes()
  for tons in catches { fortunes.add_year([Tons(u32(tons)); width], lean_below) }
  @add_block(1, Int(has_collapsed), total_short_years: 0, [fortunes])
}

test "tallies are merged into an average, a range and a count of collapses" {
  var late = empty_tally(years: 2, futures: 100)
  var early = late.branch()
  for n in 1..=60 { early.add_future(n <= 3, [n * 20, 0], lean_below: 1) }
  for n in 61..=100 { late.add_future(n == 100, [n * 10, n * 10], lean_below: 1) }
  late.merge(early)
  prospect = Prospect { average_tons: 505, poor_tons: 100, good_tons: 910, lean_years: 0.6 }
  expect late.outcome() == Outcome { futures: 100, collapses: 4, prospects: [prospect] }
}

test "a single future is its own range" {
  most = units.max_tons
  (lean_count, tons) = each((1, most), (500, most), (501, most - 1), (1000, most - 1))
  var tally = empty_tally(years: 1000, futures: 1)
  catches = List.filled_by(1000, year => most - Int(year < lean_count))
  tally.add_future(false, catches, lean_below: units.max_tons)
  lean_years = Hundredths.units(lean_count * 100)
  prospect = Prospect { average_tons: tons, poor_tons: tons, good_tons: tons, lean_years }
  expect tally.outcome() == Outcome { futures: 1, collapses: 0, prospects: [prospect] }
}
