// Counts how a proposal does against a rebuilding plan. With no plan, there's none of this.
import math
import ./catches { Fortunes }
import ./lanes { Row, width }
import ./simulation { Entry }
import ./treaty { Plan, Years }
import ./units { rounded_ratio }

pub data Recovery {
  deadline: Years,
  on_target: List<Size>,  // how many futures ended each year at or above the plan's target
  early_tons: List<Int>,  // each country's average catch up to the deadline
} where deadline <= on_target.size

pub fn Recovery.rebuilt(self) -> Size {
  // Only those that are on target at the deadline are rebuilt.
  claim result == @on_target[@deadline - 1]

  @on_target[@deadline - 1]
}

// The totals from which a `Recovery` is worked out.
pub type RecoveryTally {
  pub readonly plan: Plan,
  pub readonly on_target: List<Size>,  // for each year
  total_early_tons: List<i128>,        // for each country
}

pub fn RecoveryTally.new(plan: Plan, years: Size, countries: Size) -> RecoveryTally {
  claim result.plan == plan and result.is_empty()

  RecoveryTally {
    plan,
    on_target: List.filled(years, Size(0)),
    total_early_tons: List.filled(countries, i128(0)),
  }
}

// Adds a year of the futures in a block's first `used` lanes. `fortunes` are their totals so far.
pub inline fn RecoveryTally.add_year(
  edit self,
  year: Years,
  ending_share: Row,
  used: Size,
  fortunes: [Fortunes],
) {
  target = units.fraction(@plan.target_percent)
  @on_target[year - 1] += lanes.count(used, k => ending_share[k] >= target)
  if year != @plan.by_year { return }
  for country, edit total in @total_early_tons {
    total += Int(math.sum(fortunes[country].tons[..used]))
  }
}

pub fn RecoveryTally.merge(edit self, more: RecoveryTally) {
  claim @is_sum_of(old self, more)

  for year, edit count in @on_target { count += more.on_target[year] }
  for country, edit total in @total_early_tons { total += more.total_early_tons[country] }
}

// `futures` is the number that were added.
pub fn RecoveryTally.recovery(self, futures: Size) -> Recovery {
  claim result.deadline == @plan.by_year and result.on_target == @on_target

  deadline = @plan.by_year
  early_tons = @total_early_tons.map(total => rounded_ratio(total, futures * deadline))
  Recovery { deadline, on_target: @on_target, early_tons }
}

pub spec fn RecoveryTally.is_empty(self) -> Bool {
  every count in @on_target { count == 0 }
}

pub spec fn RecoveryTally.is_sum_of(self, first: RecoveryTally, more: RecoveryTally) -> Bool {
  @plan == first.plan
    and @on_target.size == first.on_target.size
    and @on_target.size <= more.on_target.size
    and every year, count in @on_target { count == first.on_target[year] + more.on_target[year] }
}

// `after` is `before` with these years of the first `used` futures added, and nothing else.
pub spec fn has_counted(
  after: RecoveryTally?,
  before: RecoveryTally?,
  history: [Entry],
  used: Int,
) -> Bool {
  start = before else return after is none
  after is some(end)
    and end.plan == start.plan
    and history.size <= end.on_target.size == start.on_target.size
    and every year, count in end.on_target {
      count
        == start.on_target[year]
          + if year < history.size { count_on_target(history[year], used, start.plan) } else { 0 }
    }
}

// How many of the first `used` futures ended a year with at least the plan's target.
spec fn count_on_target(entry: Entry, used: Int, plan: Plan) -> Int {
  target = F32(plan.target_percent.units) / 10_000.0
  range_list(0, used).count(k => 0 <= k < width and entry.year.ending_share[k] >= target)
}
