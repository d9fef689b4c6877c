// Sums up all of a proposal's futures. Everything is counted in whole numbers, so the order in
// which the futures are added can't change a figure.
import masks
import math
import ./catches { Fortunes }
import ./lanes { TonsRow, row, width }
import ./sieve { Margin, Sieve, Target }
import ./treaty { FutureCount, Terms, Years }
import ./units { Hundredths }

pub type AverageTons = Int where 0 <= it <= units.max_tons

// What one country can expect. Its catch in a future is the average over that future's years.
pub data Prospect {
  average_tons: AverageTons,
  early_tons: Int = 0,  // the average up to a plan's deadline, if there's a plan
  low_tons: Int,        // the 10th percentile of the futures
  high_tons: Int,       // the 90th
  lean_years: Hundredths,
}

// Without a plan, no future is rebuilt and `on_target` is empty.
pub data Outcome {
  futures: FutureCount,
  collapses: Size,
  rebuilt: Size = 0,
  on_target: List<Size> = [],   // how many futures ended each year at or above the plan's target
  short_years: Hundredths = 0,  // in a future, on average, with a limit that's less than the bases
  prospects: List<Prospect>,
} where collapses <= futures, rebuilt <= futures, on_target.all(count => count <= futures)

// There's no outcome if the stock outgrows the model in any future, since neither that future's
// catches nor whether it collapses can be known.
pub data Runaway {}

pub Runaway is Shown {
  fn text(self) -> LogLine {
    "has a stock that grows past 10^24 tons, so raise its steepness"
  }
}

type CountryTally {
  total_tons: i128 = 0,
  early_tons: i128 = 0,
  lean_years: Int = 0,
  poor: Sieve,
  good: Sieve,
}

pub type Tally {
  years: Years,
  pub readonly deadline: Years?,
  pub readonly futures: Size = 0,
  pub readonly collapses: Size = 0,
  pub readonly on_target: List<Size>,  // for each year, if there's a plan
  pub readonly short_years: Size = 0,  // in all the futures together
  countries: List<CountryTally>,
}

pub fn Tally.new(terms: Terms, countries: Size, margin: Margin) -> Tally {
  claim result.futures == 0 and result.collapses == 0 and result.short_years == 0
  claim result.deadline == terms.rebuilding?.by_year
  claim every count in result.on_target { count == 0 }

  total = terms.futures
  tenth = (total - 1) / 10
  country = CountryTally {
    poor: Sieve(Target { rank: tenth, total, margin }),
    good: Sieve(Target { rank: total - 1 - tenth, total, margin }),
  }

  Tally {
    years: terms.years,
    deadline: terms.rebuilding?.by_year,
    on_target: List.filled(if terms.rebuilding is none { 0 } else { terms.years }, Size(0)),
    countries: List.filled(countries, country),
  }
}

// Returns an empty tally, for another core to fill and this one to merge.
pub fn Tally.branch(self) -> Tally {
  claim result.futures == 0 and result.collapses == 0 and result.short_years == 0
  claim every count in result.on_target { count == 0 }

  countries = @countries.map(country => {
    CountryTally { poor: country.poor.branch(), good: country.good.branch() }
  })

  on_target = List.filled(@on_target.size, Size(0))
  Tally { years: @years, deadline: @deadline, on_target, countries }
}

// Under a plan, this is called as each of a block's years ends. `fortunes` are the totals so far,
// and `on_target` of the futures in the first `count` lanes are at or above the target.
pub inline fn Tally.add_plan_year(
  edit self,
  year: Years,
  count: Size,
  on_target: Size,
  fortunes: [Fortunes],
) {
  require on_target <= count <= width

  @on_target[year - 1] += on_target
  if year != @deadline { return }
  for index, edit country in @countries {
    country.early_tons += Int(math.sum(fortunes[index].tons[..count]))
  }
}

// Adds the futures in a block's first `count` lanes, with their collapses and their short years.
pub simd fn Tally.add_block(
  edit self,
  count: Size,
  collapses: Size,
  short_years: Size,
  fortunes: [Fortunes],
) {
  require collapses <= count <= width

  claim @futures == old @futures + count
  claim @collapses == old @collapses + collapses
  claim @short_years == old @short_years + short_years

  used = masks.bitmask_x64(k => k < count)
  @futures += count
  @collapses += collapses
  @short_years += short_years
  (years, half) = (F64(@years), F64(@years / 2))
  for index, edit country in @countries {
    fortune = fortunes[index]
    country.total_tons += Int(math.sum(fortune.tons[..count]))
    country.lean_years += Int(math.sum(fortune.lean_years[..count]))
    yearly_tons: TonsRow =
      row(k => u32(((fortune.tons[k] + half) / years).to_int_clamped(0, units.max_tons)))
    country.poor.add_row(yearly_tons, used)
    country.good.add_row(yearly_tons, used)
  }
}

pub fn Tally.merge(edit self, branch: Tally) {
  claim @futures == old @futures + branch.futures
  claim @collapses == old @collapses + branch.collapses
  claim @short_years == old @short_years + branch.short_years
  claim @on_target.size == old @on_target.size
  claim every year, count in @on_target { count == (old @on_target)[year] + branch.on_target[year] }

  @futures += branch.futures
  @collapses += branch.collapses
  @short_years += branch.short_years
  for year, edit count in @on_target { count += branch.on_target[year] }
  for index, edit country in @countries {
    more = branch.countries[index]
    country.total_tons += more.total_tons
    country.early_tons += more.early_tons
    country.lean_years += more.lean_years
    country.poor.merge(more.poor)
    country.good.merge(more.good)
  }
}

// Returns none if the margin was too small to find a percentile.
// allow(slow-guard): the years' counts are checked once for each proposal.
pub fn Tally.outcome(edit self) -> Outcome? {
  claim if result is some(found) {
    found.futures == old @futures and found.collapses == old @collapses
  }

  // Only those that are on target at the deadline are rebuilt.
  claim if result is some(found) {
    found.on_target == old @on_target
      and found.rebuilt == if old @deadline is some(year) { found.on_target[year - 1] } else { 0 }
  }

  var prospects = List<Prospect>()
  for edit country in @countries {
    prospects.push(Prospect {
      average_tons: rounded_ratio(country.total_tons, @futures * @years),
      early_tons: @deadline.map(year => rounded_ratio(country.early_tons, @futures * year)) else 0,
      low_tons: try country.poor.percentile(),
      high_tons: try country.good.percentile(),
      lean_years: Hundredths.units(rounded_ratio(country.lean_years * 100, @futures)),
    })
  }

  rebuilt = @deadline.map(year => @on_target[year - 1]) else 0
  Outcome {
    futures: @futures,
    collapses: @collapses,
    rebuilt,
    on_target: @on_target,
    short_years: Hundredths.units(rounded_ratio(@short_years * 100, @futures)),
    prospects,
  }
}

fn rounded_ratio(total: i128, count: Int) -> Int { Int((total + count / 2) / count) }
