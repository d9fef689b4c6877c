// Adds up each country's catches and lean years in a block of futures, as their years go by.
import ./lanes { Row, TonsRow, row, width }
import ./treaty { Country }
import ./units { Tons }

// A country's totals in each of a block's futures. They're whole numbers that floats hold exactly,
// being at most 1,000 years of a billion tons, and floats need no test for overflow.
pub type Fortunes { pub readonly tons: [F64; width], pub readonly lean_years: Row }

pub fn Fortunes.new() -> Fortunes { Fortunes { tons: [0.0; width], lean_years: lanes.zeros } }

pub inline fn Fortunes.add_year(edit self, caught: TonsRow, lean_below: Tons) {
  for k in 0..width { @tons[k] += F64(i32(caught[k])) }  // An i32 converts faster.
  @lean_years = row(k => if caught[k] < lean_below { @lean_years[k] + 1.0 } else { @lean_years[k] })
}

// Each list has an item for each country.
pub inline fn add_catches(edit fortunes: [Fortunes], catches: [TonsRow], countries: [Country]) {
  for country, edit fortune in fortunes {
    fortune.add_year(catches[country], u32(countries[country].lean_below_tons))
  }
}
