// Why one comparison, at the agreed risk, settles whether a proposal is shown to be within it.
part of luck

pub proof fn within_just_if_bounded(futures: FutureCount, failures: Size, most: RiskPoints) {
  claim is_shown_within(futures, failures, most) == allows_for_luck(futures, failures, most)

  prove every low in 1..=most {
    if allows_for_luck(futures, failures, low) { allows_for_luck(futures, failures, most) }
  } by {
    higher_is_a_bound_too(futures, failures, low, most)
  }
}

// The spare failures grow at least as fast as the risk, and the standard deviation no faster.
proof fn higher_is_a_bound_too(n: FutureCount, failures: Size, low: Int, high: Int) {
  require 1 <= low <= high <= 10_000

  claim if allows_for_luck(n, failures, low) { allows_for_luck(n, failures, high) }

  if not allows_for_luck(n, failures, low) { return }
  (low_spare, high_spare) = (n * low - failures * 10_000, n * high - failures * 10_000)
  prove high_spare * low >= low_spare * high >= 0
  prove (high_spare * low) * (high_spare * low) >= (low_spare * high) * (low_spare * high)
  prove low_spare * low_spare * high * high >= 9 * n * low * (10_000 - low) * high * high

  // Dividing the chain by low² leaves the claim.
  prove 9 * n * low * (10_000 - low) * high * high >= 9 * n * high * (10_000 - high) * low * low
}

pub proof fn fewer_failures_are_as_safe(futures: Int, fewer: Int, more: Int, points: Int) {
  require fewer <= more

  claim if allows_for_luck(futures, more, points) { allows_for_luck(futures, fewer, points) }
}

pub proof fn bounds_need_enough_futures(futures: FutureCount, failures: Size, most: RiskPoints) {
  spec are_enough = (futures + 9) * most >= 90_000
  claim if is_shown_within(futures, failures, most) { are_enough }
  claim if are_enough and failures == 0 { is_shown_within(futures, failures, most) }
}
