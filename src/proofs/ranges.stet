// In a sea that's in range, nothing overflows, and so it's safe to skip what a fleet can't catch.
part of season_model

// This is more than the largest quota over a gram.
const max_effort: F32 = 2e15

pub proof fn available_is_in_range(s: Season, fleet: Int, ages: Int) {
  require s.is_in_range(), 0 <= ages <= 100

  claim is_amount(s.available(fleet, ages)) and F64(s.available(fleet, ages)) <= F64(ages) * 2e24

  if ages > 0 { available_is_in_range(s, fleet, ages - 1) }
}

pub proof fn share_is_in_range(s: Season, fleet: Int, age: Int) {
  require s.is_in_range()

  claim 0.0 <= s.wanted_share(fleet, age) <= s.effort(fleet) <= max_effort

  available_is_in_range(s, fleet, s.sea.size)
  ratio_is_in_range(s.quota(fleet), s.available(fleet, s.sea.size))
}

proof fn ratio_is_in_range(quota: Tons, available: F32) {
  require is_amount(available)

  claim 0.0 <= F32(quota) * aim / greater(available, gram) <= max_effort

  prove 0.0 <= F32(quota) * aim <= 1.1e9
}

proof fn demand_is_in_range(s: Season, age: Int, fleets: Int) {
  require s.is_in_range()

  claim is_amount(s.demand(age, fleets))

  if fleets > 0 {
    demand_is_in_range(s, age, fleets - 1)
    share_is_in_range(s, fleets - 1, age)
  }
}

proof fn reach_is_in_range(s: Season, age: Int) {
  require s.is_in_range()

  claim 0.0 <= s.in_reach(age) <= 1e27

  demand_is_in_range(s, age, s.fleets.size)
}

proof fn left_is_in_range(s: Season, age: Int, fleets: Int) {
  require s.is_in_range()

  claim is_amount(s.left(age, fleets)) and s.left(age, fleets) <= s.tons(age)

  if fleets > 0 {
    left_is_in_range(s, age, fleets - 1)
    reach_is_in_range(s, age)
    share_is_in_range(s, fleets - 1, age)
    haul_is_in_range(s.wanted_share(fleets - 1, age), s.in_reach(age), s.left(age, fleets - 1))
  }
}

proof fn haul_is_in_range(share: F32, in_reach: F32, there: F32) {
  require 0.0 <= share <= max_effort, 0.0 <= in_reach <= 1e27, stock.is_in_range(there)

  spec taken = lesser(share * in_reach, there)
  claim 0.0 <= taken <= there
  claim is_amount(there - taken) and there - taken <= there
  claim if share == 0.0 { taken == 0.0 and identical(there - taken, there) }
}

proof fn sum_is_in_range(total: F32, more: F32, ages: Int) {
  require is_amount(total), F64(total) <= F64(ages - 1) * 2e24, 1 <= ages <= 100
  require 0.0 <= more <= stock.max_age_tons

  claim is_amount(total + more) and F64(total + more) <= F64(ages) * 2e24
}

proof fn zero_adds_nothing(total: F32, zero: F32) {
  require is_amount(total), zero == 0.0

  claim identical(total + zero, total)
}

proof fn caught_is_in_range(s: Season, fleet: Int, ages: Int) {
  require s.is_in_range(), fleet >= 0, 0 <= ages <= 100

  claim is_amount(s.caught(fleet, ages)) and F64(s.caught(fleet, ages)) <= F64(ages) * 2e24

  if ages > 0 {
    caught_is_in_range(s, fleet, ages - 1)
    takes_only_what_is_there(s, fleet, ages - 1)
    sum_is_in_range(s.caught(fleet, ages - 1), s.taken(fleet, ages - 1), ages)
  }
}

// The fleets in `first..end` make no difference to this age, nor it to them.
pub spec fn Season.are_idle(self, first: Int, end: Int, age: Int) -> Bool {
  identical(@demand(age, end), @demand(age, first))
    and identical(@left(age, end), @left(age, first))
    and every fleet in first..end { identical(@caught(fleet, age + 1), @caught(fleet, age)) }
}

pub proof fn skipped_fleets_are_idle(s: Season, first: Int, end: Int, age: Int) {
  require s.is_in_range(), 0 <= age < s.sea.size, gears.all_skip(s.fleets, first, end, age)
  decreases end

  claim s.are_idle(first, end, age)

  if first == end { return }
  skipped_fleets_are_idle(s, first, end - 1, age)
  share_is_in_range(s, end - 1, age)
  demand_is_in_range(s, age, end - 1)
  reach_is_in_range(s, age)
  left_is_in_range(s, age, end - 1)
  caught_is_in_range(s, end - 1, age)
  prove s.wanted_share(end - 1, age) == 0.0
  haul_is_in_range(s.wanted_share(end - 1, age), s.in_reach(age), s.left(age, end - 1))
  zero_adds_nothing(s.demand(age, end - 1), s.wanted_share(end - 1, age))
  zero_adds_nothing(s.caught(end - 1, age), s.taken(end - 1, age))
}

pub proof fn available_in_lane(seasons: Seasons, k: Int, fleet: Int, ages: Int) {
  require 0 <= k < width, 0 <= fleet < seasons.fleets.size, 0 <= ages <= seasons.sea.size

  claim identical(
    seasons.lane(k).available(fleet, ages),
    seasons.fleets[fleet].liked(seasons.sea, k, ages),
  )

  if ages > 0 { available_in_lane(seasons, k, fleet, ages - 1) }
}
