// Why the floats' roundings can't leave a fleet short when no age is overfished. Each rounding is
// up to 6e-8 of its result.
part of season_model

// A fleet's turn at an age rounds three times, so what's left stays near the unwanted share.
spec fn is_spared(left: F32, tons: F32, demand: F32, fleets: Int) -> Bool {
  opaque

  0 <= fleets <= 10_000 and F64(left) >= F64(tons) * (1.0 - F64(demand) - F64(fleets) * 5e-7)
}

// Each age rounds both sums once, so the catch stays near the effort times what was available.
spec fn keeps_up(caught: F32, effort: F32, available: F32, ages: Int) -> Bool {
  opaque

  0 <= ages <= 100
    and F64(caught)
      >= F64(effort) * F64(available) * (1.0 - F64(ages + 4) * 1.3e-7) - F64(ages) * 1e-12
}

proof fn demand_only_rises(s: Season, age: Int, fewer: Int, fleets: Int) {
  require s.is_in_range(), 0 <= fewer <= fleets
  decreases fleets

  claim s.demand(age, fewer) <= s.demand(age, fleets)

  demand_is_in_range(s, age, fewer)
  if fewer == fleets { return }
  demand_only_rises(s, age, fewer, fleets - 1)
  share_is_in_range(s, fleets - 1, age)
}

proof fn turn_spares_fish(left: F32, tons: F32, demand: F32, share: F32, fleet: Int) {
  require 0 <= fleet < 10_000, 0.0 <= share <= 1.0, 0.0 <= demand <= 1.0, demand + share <= 0.991
  require 1e-20 <= tons <= stock.max_age_tons, 0.0 <= left <= tons
  require is_spared(left, tons, demand, fleet)

  claim share * tons < left
  claim is_spared(left - share * tons, tons, demand + share, fleet + 1)
}

// A mere trace of fish rounds too coarsely for this, but is too little to matter.
proof fn age_never_runs_out(s: Season, fleet: Int, age: Int) {
  require s.has_plenty(), 0 <= fleet < s.fleets.size, 0 <= age < s.sea.size, s.tons(age) >= 1e-20
  decreases fleet

  claim identical(s.taken(fleet, age), s.wanted_share(fleet, age) * s.tons(age))
  claim is_spared(s.left(age, fleet + 1), s.tons(age), s.demand(age, fleet + 1), fleet + 1)

  (left, tons, demand) = (s.left(age, fleet), s.tons(age), s.demand(age, fleet))
  prove is_spared(left, tons, demand, fleet) by {
    if fleet > 0 { age_never_runs_out(s, fleet - 1, age) } else { all_start_spared(tons) }
  }

  left_is_in_range(s, age, fleet)
  share_is_in_range(s, fleet, age)
  demand_is_in_range(s, age, fleet)
  demand_only_rises(s, age, fleet, s.fleets.size)
  demand_only_rises(s, age, fleet + 1, s.fleets.size)
  turn_spares_fish(left, tons, demand, s.wanted_share(fleet, age), fleet)
}

proof fn all_start_spared(tons: F32) {
  require 1e-20 <= tons <= stock.max_age_tons

  claim is_spared(tons, tons, 0.0, 0)
}

proof fn age_keeps_up(
  caught: F32,
  effort: F32,
  available: F32,
  tons: F32,
  taken: F32,
  gear: Gear,
  age: Int,
) {
  require 0 <= age < 100, 0.0 <= effort <= 1.0, 0.0 <= taken <= tons <= stock.max_age_tons
  require 0.0 <= available <= 1e27, 0.0 <= caught <= 1e27
  require tons < 1e-20 or identical(taken, gear.times_liking(effort, age) * tons)
  require keeps_up(caught, effort, available, age)

  claim keeps_up(caught + taken, effort, available + gear.times_liking(tons, age), age + 1)

  if tons < 1e-20 {
    trace_keeps_up(caught, effort, available, gear.times_liking(tons, age), taken, age)
  } else {
    haul_keeps_up(caught, effort, available, tons, gear.others, age)
  }
}

proof fn haul_keeps_up(caught: F32, effort: F32, available: F32, tons: F32, liking: F32, age: Int) {
  require 0 <= age < 100,
    0.0 <= effort <= 1.0,
    0.0 <= liking <= 1.0,
    0.0 <= tons <= stock.max_age_tons
  require 0.0 <= available <= 1e27, 0.0 <= caught <= 1e27, keeps_up(caught, effort, available, age)

  claim keeps_up(caught + effort * tons, effort, available + tons, age + 1)
  claim keeps_up(caught + effort * liking * tons, effort, available + tons * liking, age + 1)
}

proof fn trace_keeps_up(
  caught: F32,
  effort: F32,
  available: F32,
  liked: F32,
  taken: F32,
  age: Int,
) {
  require 0 <= age < 100, 0.0 <= effort <= 1.0, 0.0 <= liked <= 1e-20, 0.0 <= taken <= 1e-20
  require 0.0 <= available <= 1e27, 0.0 <= caught <= 1e27, keeps_up(caught, effort, available, age)

  claim keeps_up(caught + taken, effort, available + liked, age + 1)
}

proof fn catch_keeps_up(s: Season, fleet: Int, ages: Int) {
  require s.has_plenty(), 0 <= fleet < s.fleets.size, 0 <= ages <= s.sea.size, s.effort(fleet) < 1.0

  claim keeps_up(s.caught(fleet, ages), s.effort(fleet), s.available(fleet, ages), ages)

  age = ages - 1
  share_is_in_range(s, fleet, age)
  if ages == 0 { return }
  catch_keeps_up(s, fleet, age)
  sums_are_in_range(s, fleet, age)
  if s.tons(age) >= 1e-20 { age_never_runs_out(s, fleet, age) }
  (caught, available) = (s.caught(fleet, age), s.available(fleet, age))
  age_keeps_up(
    caught,
    s.effort(fleet),
    available,
    s.tons(age),
    s.taken(fleet, age),
    s.fleets[fleet],
    age,
  )
}

proof fn sums_are_in_range(s: Season, fleet: Int, ages: Int) {
  require s.is_in_range(), fleet >= 0, 0 <= ages <= 100

  claim is_amount(s.caught(fleet, ages)) and s.caught(fleet, ages) <= 1e27
  claim is_amount(s.available(fleet, ages)) and s.available(fleet, ages) <= 1e27

  caught_is_in_range(s, fleet, ages)
  available_is_in_range(s, fleet, ages)
}

proof fn aim_covers_rounding(quota: Tons, caught: F32, available: F32, ages: Int) {
  spec effort = F32(quota) * aim / greater(available, gram)

  require quota > 0, is_amount(available), available <= 1e27, 0.0 <= caught <= 1e27, effort < 1.0
  require keeps_up(caught, effort, available, ages)

  claim caught.to_int_clamped(0, units.max_tons) >= quota

  small_ratio_has_larger_divisor(F32(quota) * aim, available)

  // This is the aim, less the roundings in working out the effort.
  prove F64(effort) * F64(available) >= F64(quota) * 1.000019
}

pub spec fn Season.total_effort(self, fleets: Int) -> F32 {
  if fleets <= 0 { 0.0 } else { @total_effort(fleets - 1) + @effort(fleets - 1) }
}

pub proof fn demand_is_within_effort(s: Season, age: Int, fleets: Int) {
  require s.is_in_range()

  claim s.demand(age, fleets) <= s.total_effort(fleets)

  if fleets <= 0 { return }
  last = fleets - 1
  demand_is_within_effort(s, age, last)
  demand_is_in_range(s, age, last)
  share_is_in_range(s, last, age)
  sums_keep_order(
    s.demand(age, last),
    s.wanted_share(last, age),
    s.total_effort(last),
    s.effort(last),
  )
}

pub proof fn demand_is_within_peak(s: Season, age: Int, peak: Int, fleets: Int) {
  require s.is_in_range(), gears.is_as_liked(s.fleets, peak, age), fleets <= s.fleets.size

  claim s.demand(age, fleets) <= s.demand(peak, fleets)

  if fleets <= 0 { return }
  last = fleets - 1
  demand_is_within_peak(s, age, peak, last)
  demand_is_in_range(s, age, last)
  share_is_in_range(s, last, age)
  (here, there) = (s.wanted_share(last, age), s.wanted_share(last, peak))

  sums_keep_order(s.demand(age, last), here, s.demand(peak, last), there)
}

proof fn sums_keep_order(a: F32, b: F32, larger_a: F32, larger_b: F32) {
  require 0.0 <= a <= larger_a, 0.0 <= b <= larger_b <= max_effort

  claim a + b <= larger_a + larger_b

  prove a + b <= a + larger_b <= larger_a + larger_b
}

proof fn small_ratio_has_larger_divisor(wanted: F32, available: F32) {
  require 0.9 <= wanted <= 2e9, is_amount(available), available <= 1e27
  require wanted / greater(available, gram) < 1.0

  claim available >= 0.5
}
