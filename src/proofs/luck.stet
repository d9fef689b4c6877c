// Why one comparison, at the agreed risk, settles whether a proposal is shown to be safe.
part of verdict

proof fn safe_just_if_bounded(tried: Outcome, max_risk: AgreedRisk) {
  claim is_shown_safe(tried, max_risk) == allows_for_luck(tried, max_risk.units)

  prove every low in 1..=max_risk.units {
    if allows_for_luck(tried, low) { allows_for_luck(tried, max_risk.units) }
  } by {
    higher_is_a_bound_too(tried, low, max_risk.units)
  }
}

// The spare collapses grow at least as fast as the risk, and the standard deviation no faster.
proof fn higher_is_a_bound_too(tried: Outcome, low: Int, high: Int) {
  require 1 <= low <= high <= 10_000

  claim if allows_for_luck(tried, low) { allows_for_luck(tried, high) }

  if not allows_for_luck(tried, low) { return }
  n = tried.futures
  (low_spare, high_spare) =
    (n * low - tried.collapses * 10_000, n * high - tried.collapses * 10_000)
  prove high_spare * low >= low_spare * high >= 0
  prove (high_spare * low) * (high_spare * low) >= (low_spare * high) * (low_spare * high)
  prove low_spare * low_spare * high * high >= 9 * n * low * (10_000 - low) * high * high
  prove 9 * n * low * (10_000 - low) * high * high >= 9 * n * high * (10_000 - high) * low * low
}

proof fn fewer_collapses_are_as_safe(fewer: Outcome, more: Outcome, points: Int) {
  require fewer.futures == more.futures, fewer.collapses <= more.collapses

  claim if allows_for_luck(more, points) { allows_for_luck(fewer, points) }
}
