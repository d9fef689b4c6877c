// Sums up all of a proposal's futures. Everything is counted in whole numbers, so the order in
// which the futures are added can't change a figure.
import sorted/numbers
import ./treaty { Years }
import ./units { Hundredths }

// What one country can expect. Its catch in a future is the average over that future's years.
pub data Prospect {
  average_tons: Int,
  low_tons: Int,   // the 10th percentile of the futures
  high_tons: Int,  // the 90th
  lean_years: Hundredths,
}

pub data Outcome { futures: Size, collapses: Size, prospects: List<Prospect> }
  where futures > 0, collapses <= futures

type CountryTally { total_tons: i128 = 0, lean_years: Int = 0, yearly_tons: List<u32> = [] }

pub type Tally {
  years: Years,
  futures: Size = 0,
  collapses: Size = 0,
  countries: List<CountryTally>,
}

pub fn Tally.new(years: Years, countries: Size) -> Tally {
  Tally { years, countries: List.filled(countries, CountryTally {}) }
}

// `fortune` gives a country's total catch in this future, and its number of lean years.
pub fn Tally.add_future(edit self, has_collapsed: Bool, fortune: fn(Int) -> (Int, Int)) {
  @futures += 1
  @collapses += Int(has_collapsed)
  for index, edit country in @countries {
    (tons, lean_years) = fortune(index)
    country.total_tons += tons
    country.lean_years += lean_years
    country.yearly_tons.push(u32(rounded_ratio(tons, @years)))
  }
}

pub fn Tally.merge(edit self, other: Tally) {
  @futures += other.futures
  @collapses += other.collapses
  for index, edit country in @countries {
    more = other.countries[index]
    country.total_tons += more.total_tons
    country.lean_years += more.lean_years
    country.yearly_tons.extend(more.yearly_tons)
  }
}

pub fn Tally.outcome(self) -> Outcome {
  prospects = @countries.map(country => {
    var catches = copy country.yearly_tons
    numbers.sort_u32s(edit catches)
    tenth = (catches.size - 1) / 10
    Prospect {
      average_tons: rounded_ratio(country.total_tons, @futures * @years),
      low_tons: catches[tenth],
      high_tons: catches[catches.size - 1 - tenth],
      lean_years: Hundredths.units(rounded_ratio(country.lean_years * 100, @futures)),
    }
  })

  Outcome { futures: @futures, collapses: @collapses, prospects }
}

fn rounded_ratio(total: i128, count: Int) -> Int { Int((total + count / 2) / count) }
