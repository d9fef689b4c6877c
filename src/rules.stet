// Turns each year's survey into a catch limit. This module mustn't import the stock or the futures.
import ./lanes { Row, TonsRow, row, width }
import ./survey { Survey }
import ./treaty { Rule }
import ./units { BasisPoints, Tons }

// Follows one rule through the years. A Survey is the only thing that it can be told.
pub type Manager {
  rule: Rule,
  surveys: Deque<Survey> = Deque(),  // just those that are averaged
  estimate: Row = lanes.zeros,
  limit: TonsRow = lanes.no_tons,
}

pub fn Manager.new(rule: Rule) -> Manager { Manager { rule } }

pub simd fn Manager.set_limit(edit self, latest: Survey) -> TonsRow uses nothing {
  claim if @rule is :fixed(fixed) {
    every k in 0..width { result[k] == fixed.tons }
  }

  claim if @rule is :rate(rate) {
    every k in 0..width { result[k] <= rate.max_tons }
  }

  // No other clause of a rule can keep the fishery open when it should be closed.
  claim if @rule is :rate(rate) {
    every k in 0..width {
      if @estimate[k] < F32(rate.closed_below_tons) { result[k] == 0 }
    }
  }

  rate = match @rule {
    :fixed(fixed) => return [fixed.tons; width]
    :rate(rate) => rate
  }

  if @surveys.size == rate.surveys_averaged { _ = @surveys.pop_front() }
  @surveys.push_back(latest)
  estimate = if @surveys.size == 1 { latest.tons } else { average(@surveys) }
  share = units.fraction(rate.percent)
  closed = F32(rate.closed_below_tons)
  full = F32(rate.full_tons())
  var limit: TonsRow = row(k => target(estimate[k], share, closed, full))

  // Changes are only held back between two healthy years, so that a cut is never delayed when the
  // stock looks low, and a closed fishery can reopen.
  if rate.max_change_percent is some(percent) {
    max_change = units.basis_points(percent)
    for k in 0..width {
      held = held_near(limit[k], @limit[k], max_change)
      limit[k] = if (estimate[k] >= full) & (@estimate[k] >= full) { held } else { limit[k] }
    }
  }

  @estimate = estimate
  @limit = row(k => min(limit[k], rate.max_tons))
  @limit
}

inline fn average(surveys: Deque<Survey>) -> Row {
  var total = lanes.zeros
  for taken in surveys { total = row(k => total[k] + taken.tons[k]) }
  row(k => total[k] / F32(surveys.size))
}

// The share that's taken rises in a straight line, from nothing at `closed` to `share` at `full`.
inline fn target(estimate: F32, share: F32, closed: F32, full: F32) -> Tons {
  ramp = if estimate < full { (estimate - closed) / (full - closed) } else { 1.0 }
  tons = u32((estimate * share * ramp).round_half_even().to_int_clamped(0, units.max_tons))
  if estimate < closed { 0 } else { tons }
}

// A last limit of nothing, as in the first year, holds nothing back.
inline fn held_near(wanted: Tons, last: Tons, max_change: BasisPoints) -> Tons {
  // Rounding down would leave a very small limit stuck forever.
  step = units.share_rounded_up(last, max_change)
  if last == 0 { wanted } else { min(max(wanted, last - step), last + step) }
}
