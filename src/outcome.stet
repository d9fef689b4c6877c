// Sums up all of a proposal's futures. Everything is counted in whole numbers, so the order in
// which the futures are added can't change a figure.
import masks
import math
import ./catches { Fortunes }
import ./lanes { Row, TonsRow, row, width }
import ./rebuilding { Recovery, RecoveryTally }
import ./sieve { Margin, Sieve, Target }
import ./treaty { FutureCount, Terms, Years }
import ./units { Hundredths, rounded_ratio }

pub type AverageTons = Int where 0 <= it <= units.max_tons

// What one country can expect. Its catch in a future is the average over that future's years.
pub data Prospect {
  average_tons: AverageTons,
  poor_tons: Int,          // the 10th percentile of the futures
  good_tons: Int,          // the 90th
  lean_years: Hundredths,  // in a future, on average
}

pub data Outcome {
  futures: FutureCount,
  collapses: Size,
  recovery: Recovery? = none,   // if there's a plan
  short_years: Hundredths = 0,  // in a future, on average, with a limit that's less than the bases
  prospects: List<Prospect>,
}
  where collapses <= futures,
    if recovery is some(found) {
      found.on_target.all(count => count <= futures) and found.early_tons.size == prospects.size
    }

// This is only for the outcome of a treaty that has a plan.
pub fn Outcome.under_plan(self) -> read Recovery {
  @recovery else panic("a run with a plan has figures for it")
}

// There's no outcome if the stock outgrows the model in any future, since neither that future's
// catches nor whether it collapses can be known.
pub data Runaway {}

pub Runaway is Shown {
  fn text(self) -> LogLine {
    "has a stock that grows past 10^24 tons, so raise its steepness"
  }
}

// The totals here and in `Tally` are for all the futures together.
type CountryTally { total_tons: i128 = 0, total_lean_years: Int = 0, poor: Sieve, good: Sieve }

pub type Tally {
  years: Years,
  pub readonly futures: Size = 0,
  pub readonly collapses: Size = 0,
  pub readonly recovery: RecoveryTally?,  // if there's a plan
  pub readonly total_short_years: Size = 0,
  countries: List<CountryTally>,
}

pub fn Tally.new(terms: Terms, countries: Size, margin: Margin) -> Tally {
  claim result.futures == 0 and result.collapses == 0 and result.total_short_years == 0
  claim result.recovery?.plan == terms.rebuilding
  claim if result.recovery is some(recovery) { recovery.is_empty() }

  total = terms.futures
  tenth = (total - 1) / 10
  country = CountryTally {
    poor: Sieve(Target { rank: tenth, total, margin }),
    good: Sieve(Target { rank: total - 1 - tenth, total, margin }),
  }

  Tally {
    years: terms.years,
    recovery: terms.rebuilding.map(plan => RecoveryTally(plan, terms.years, countries)),
    countries: List.filled(countries, country),
  }
}

// Returns an empty tally, for another core to fill and this one to merge.
pub fn Tally.branch(self) -> Tally {
  claim result.futures == 0 and result.collapses == 0 and result.total_short_years == 0
  claim result.recovery?.plan == @recovery?.plan
  claim if result.recovery is some(recovery) { recovery.is_empty() }

  countries = @countries.map(country => {
    CountryTally { poor: country.poor.branch(), good: country.good.branch() }
  })

  recovery = @recovery.map(full => RecoveryTally(full.plan, @years, countries.size))
  Tally { years: @years, recovery, countries }
}

// This is called as each of a block's years ends, and does nothing if there's no plan.
pub inline fn Tally.add_plan_year(
  edit self,
  year: Years,
  ending_share: Row,
  count: Size,
  fortunes: [Fortunes],
) {
  if edit @recovery is some(recovery) { recovery.add_year(year, ending_share, count, fortunes) }
}

// Adds the futures in a block's first `count` lanes, with their collapses and their short years.
pub simd fn Tally.add_block(
  edit self,
  count: Size,
  collapses: Size,
  total_short_years: Size,
  fortunes: [Fortunes],
) {
  require collapses <= count <= width

  claim @futures == old @futures + count
  claim @collapses == old @collapses + collapses
  claim @total_short_years == old @total_short_years + total_short_years

  used = masks.bitmask_x64(k => k < count)
  @futures += count
  @collapses += collapses
  @total_short_years += total_short_years
  (years, half) = (F64(@years), F64(@years / 2))
  for index, edit country in @countries {
    fortune = fortunes[index]
    country.total_tons += Int(math.sum(fortune.tons[..count]))
    country.total_lean_years += Int(math.sum(fortune.lean_years[..count]))
    yearly_tons: TonsRow =
      row(k => u32(((fortune.tons[k] + half) / years).to_int_clamped(0, units.max_tons)))
    country.poor.add_row(yearly_tons, used)
    country.good.add_row(yearly_tons, used)
  }
}

pub fn Tally.merge(edit self, branch: Tally) {
  claim @futures == old @futures + branch.futures
  claim @collapses == old @collapses + branch.collapses
  claim @total_short_years == old @total_short_years + branch.total_short_years
  claim match old @recovery {
    some(first) =>
      @recovery is some(sum) and branch.recovery is some(more) and sum.is_sum_of(first, more)
    none => @recovery is none
  }

  @futures += branch.futures
  @collapses += branch.collapses
  @total_short_years += branch.total_short_years
  if edit @recovery is some(recovery) {
    recovery.merge(branch.recovery else panic("a branch has its tally's plan"))
  }

  for index, edit country in @countries {
    more = branch.countries[index]
    country.total_tons += more.total_tons
    country.total_lean_years += more.total_lean_years
    country.poor.merge(more.poor)
    country.good.merge(more.good)
  }
}

// Returns none if the margin was too small to find a percentile.
// allow(slow-guard): the years' counts are checked once for each proposal.
pub fn Tally.outcome(edit self) -> Outcome? {
  claim if result is some(found) {
    found.futures == old @futures and found.collapses == old @collapses
  }

  claim if result is some(found) {
    found.recovery?.deadline == (old @recovery)?.plan.by_year
      and found.recovery?.on_target == (old @recovery)?.on_target
  }

  var prospects = List<Prospect>()
  for edit country in @countries {
    prospects.push(Prospect {
      average_tons: rounded_ratio(country.total_tons, @futures * @years),
      poor_tons: try country.poor.percentile(),
      good_tons: try country.good.percentile(),
      lean_years: Hundredths.units(rounded_ratio(country.total_lean_years * 100, @futures)),
    })
  }

  Outcome {
    futures: @futures,
    collapses: @collapses,
    recovery: @recovery.map(totals => totals.recovery(@futures)),
    short_years: Hundredths.units(rounded_ratio(@total_short_years * 100, @futures)),
    prospects,
  }
}
