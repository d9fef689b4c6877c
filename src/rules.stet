// Turns each year's survey into a catch limit. This module mustn't import the stock or the futures.
part proofs/rates

import ./lanes { Row, TonsRow, row, width }
import ./survey { Survey }
import ./treaty { RateRule, Rule }
import ./units { BasisPoints, Tons }

// Follows one rule through the years. A Survey is the only thing that it can be told.
pub type Manager {
  pub readonly rule: Rule,
  surveys: Deque<Survey> = Deque(),  // just those that are averaged
  estimate: Row = lanes.zeros,
  limit: TonsRow = lanes.no_tons,
}
  claim if @rule is :rate(rate) {
    @surveys.size <= rate.surveys_averaged and every k in 0..width { @limit[k] <= rate.max_tons }
  }

pub fn Manager.new(rule: Rule) -> Manager { Manager { rule } }

pub simd fn Manager.set_limit(edit self, latest: Survey) -> TonsRow uses nothing {
  claim if @rule is :fixed(fixed) {
    every k in 0..width { result[k] == fixed.tons }
  }

  claim if @rule is :rate(rate) {
    every k in 0..width { result[k] <= rate.max_tons }
  }

  // No other clause of a rule can keep the fishery open when it should be closed.
  claim if @rule is :rate(rate) {
    every k in 0..width {
      if @estimate[k] < F32(rate.closed_below_tons) { result[k] == 0 }
    }
  }

  // A rate's estimate is the average of the latest surveys, or of as many as there have been.
  claim if @rule is :rate(rate) {
    identical(
      @surveys.items(),
      ((old @surveys).items() + [latest]).last_items(rate.surveys_averaged),
    ) and every k in 0..width { identical(@estimate[k], mean(@surveys.items(), k)) }
  }

  // Its limit is as near to its part of that estimate as the cap and the largest change allow.
  claim if @rule is :rate(rate) {
    result == @limit and every k in 0..width {
      (wanted, last) = (wanted_tons(rate, @estimate[k]), old @limit[k])
      allowed = match largest_change(rate, last, old @estimate[k], @estimate[k]) {
        some(step) => min(max(wanted, last - step), last + step)
        none => wanted
      }

      result[k] == min(allowed, rate.max_tons)
    }
  }

  // While the stock looks healthy, not even the cap moves a limit a whole ton more than was agreed.
  claim if @rule is :rate(rate) and rate.max_change_percent is some(percent) {
    every k in 0..width {
      (last, healthy) = (old @limit[k], F32(rate.full_tons()))
      if last > 0 and old @estimate[k] >= healthy and @estimate[k] >= healthy {
        (max(result[k] - last, last - result[k]) - 1) * 10_000 < last * percent.units
      }
    }
  }

  rate = match @rule {
    :fixed(fixed) => return [u32(fixed.tons); width]
    :rate(rate) => rate
  }

  if @surveys.size == rate.surveys_averaged { _ = @surveys.pop_front() }
  @surveys.push_back(latest)
  estimate = if @surveys.size == 1 { latest.tons } else { average(@surveys) }
  share = units.fraction(rate.percent)
  closed = F32(rate.closed_below_tons)
  full = F32(rate.full_tons())
  var limit: TonsRow = row(k => target(estimate[k], share, closed, full))

  // Changes are only held back between two healthy years, so that a cut is never delayed when the
  // stock looks low, and a closed fishery can reopen.
  if rate.max_change_percent is some(percent) {
    max_change = units.basis_points(percent)
    for k in 0..width {
      held = held_near(limit[k], @limit[k], max_change)
      limit[k] = if (estimate[k] >= full) & (@estimate[k] >= full) { held } else { limit[k] }
    }
  }

  @estimate = estimate
  @limit = row(k => min(limit[k], u32(rate.max_tons)))
  @limit
}

inline fn average(surveys: Deque<Survey>) -> Row {
  claim every k in 0..width {
    identical(result[k], total_of(surveys.items(), surveys.size, k) / F32(surveys.size))
  }

  var total = lanes.zeros
  for count, taken in surveys {
    invariant every k in 0..width { identical(total[k], total_of(surveys.items(), count, k)) }

    total = row(k => total[k] + taken.tons[k])
  }

  row(k => total[k] / F32(surveys.size))
}

// The share that's taken rises in a straight line, from nothing at `closed` to `share` at `full`.
inline fn target(estimate: F32, share: F32, closed: F32, full: F32) -> Tons {
  ramp = if estimate < full { (estimate - closed) / (full - closed) } else { 1.0 }
  tons = u32((estimate * share * ramp).round_half_even().to_int_clamped(0, units.max_tons))
  if estimate < closed { 0 } else { tons }
}

// A last limit of nothing, as in the first year, holds nothing back.
inline fn held_near(wanted: Tons, last: Tons, max_change: BasisPoints) -> Tons {
  // Rounding down would leave a very small limit stuck forever.
  step = units.share_rounded_up(last, max_change)
  if last == 0 { wanted } else { min(max(wanted, last - step), last + step) }
}

spec fn total_of(surveys: [Survey], count: Int, k: Int) -> F32 {
  require count <= surveys.size, 0 <= k < width

  if count <= 0 { 0.0 } else { total_of(surveys, count - 1, k) + surveys[count - 1].tons[k] }
}

spec fn mean(surveys: [Survey], k: Int) -> F32 {
  require 0 <= k < width

  if surveys.size == 1 { return surveys[0].tons[k] }
  total_of(surveys, surveys.size, k) / F32(surveys.size)
}

spec fn wanted_tons(rate: RateRule, estimate: F32) -> Int {
  if estimate < F32(rate.closed_below_tons) { return 0 }
  tons = estimate * (F32(rate.percent.units) / 10_000.0) * part_of_rate(rate, estimate)
  tons.round_half_even().to_int_clamped(0, units.max_tons)
}

spec fn part_of_rate(rate: RateRule, estimate: F32) -> F32 {
  (closed, full) = (F32(rate.closed_below_tons), F32(rate.full_tons()))
  if estimate < full { (estimate - closed) / (full - closed) } else { 1.0 }
}

// It's none if the limit is free to move.
spec fn largest_change(rate: RateRule, last: Tons, last_estimate: F32, estimate: F32) -> Int? {
  percent = try rate.max_change_percent
  healthy = F32(rate.full_tons())
  if last == 0 or not (last_estimate >= healthy and estimate >= healthy) { return none }
  (last * percent.units + 9999) / 10_000
}

// A rate never wants more than the agreed percent of its estimate, and wants all of that when the
// stock looks healthy. The floats may be out by a millionth. The lower bound gives away a ton, as
// the prover doesn't know that a rounded float is whole.
pub proof fn wants_the_agreed_percent(rate: RateRule, estimate: F32) {
  require 0.0 <= estimate <= 1e30

  spec agreed = min(F64(estimate) * F64(rate.percent.units) / 10_000.0, 1e9)
  spec wanted = F64(wanted_tons(rate, estimate))
  claim wanted <= agreed * 1.000001 + 0.501
  claim if estimate >= F32(rate.full_tons()) { wanted >= agreed * 0.999999 - 1.501 }

  (closed, full) = (F32(rate.closed_below_tons), F32(rate.full_tons()))
  if closed <= estimate < full { ramp_is_a_fraction(closed, estimate, full) }
  if closed <= estimate {
    rounds_to_nearest_ton(estimate, rate.percent.units, part_of_rate(rate, estimate))
  }
}
