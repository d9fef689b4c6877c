// What a season's fishing does in one future, with no shortcuts. This is only for claims, and
// `Fishery.fish` is proved to follow it to the last bit.
part proofs/balance, proofs/plenty, proofs/ranges

import ./gears { Gear, Net }
import ./lanes { Row, TonsRow, width }
import ./stock { is_amount }
import ./units { Tons }

// These two are the model's own, so that a slip in fishing.stet's fails the proof.
// A fleet aims this far over its quota, so that roundings can't leave it a ton short.
const aim: F32 = 1.00002

// A gram in tons. A fleet with less to catch makes the effort that it would for this much.
const gram: F32 = 1e-6

// `sea` has the tons at each age as the season opens, and each fleet has one of the `quotas`.
pub spec data Season { sea: List<F32>, fleets: List<Gear>, quotas: List<Tons>, catchable: F32 }

pub spec fn Season.tons(self, age: Int) -> F32 { @sea.get(age) else 0.0 }

pub spec fn Season.quota(self, fleet: Int) -> Tons { @quotas.get(fleet) else 0 }

pub spec fn Season.times_liking(self, amount: F32, fleet: Int, age: Int) -> F32 {
  claim if 0.0 <= amount <= stock.max_age_tons { 0.0 <= result <= amount }

  gear = @fleets.get(fleet) else return 0.0
  gear.times_liking(amount, age)
}

// What a fleet could catch from the first `ages` ages, if it had the sea to itself.
pub spec fn Season.available(self, fleet: Int, ages: Int) -> F32 {
  if ages <= 0 { return 0.0 }
  @available(fleet, ages - 1) + @times_liking(@tons(ages - 1), fleet, ages - 1)
}

pub spec fn Season.effort(self, fleet: Int) -> F32 {
  opaque

  F32(@quota(fleet)) * aim / greater(@available(fleet, @sea.size), gram)
}

// The share of an age that the first `fleets` fleets want.
pub spec fn Season.demand(self, age: Int, fleets: Int) -> F32 {
  if fleets <= 0 { return 0.0 }
  @demand(age, fleets - 1) + @wanted_share(fleets - 1, age)
}

pub spec fn Season.wanted_share(self, fleet: Int, age: Int) -> F32 {
  opaque

  @times_liking(@effort(fleet), fleet, age)
}

pub spec fn Season.in_reach(self, age: Int) -> F32 {
  opaque

  demand = @demand(age, @fleets.size)
  if demand > @catchable { @tons(age) * @catchable / demand } else { @tons(age) }
}

// What's left of an age after the first `fleets` fleets have fished it.
pub spec fn Season.left(self, age: Int, fleets: Int) -> F32 {
  if fleets <= 0 { return @tons(age) }
  there = @left(age, fleets - 1)
  there - lesser(@wanted_share(fleets - 1, age) * @in_reach(age), there)
}

pub spec fn Season.taken(self, fleet: Int, age: Int) -> F32 {
  lesser(@wanted_share(fleet, age) * @in_reach(age), @left(age, fleet))
}

// What a fleet has taken from the first `ages` ages.
pub spec fn Season.caught(self, fleet: Int, ages: Int) -> F32 {
  if ages <= 0 { return 0.0 }
  @caught(fleet, ages - 1) + @taken(fleet, ages - 1)
}

pub spec fn Season.landed(self, fleet: Int) -> Int {
  min(@caught(fleet, @sea.size).to_int_clamped(0, units.max_tons), @quota(fleet))
}

pub spec fn lesser(a: F32, b: F32) -> F32 {
  if a < b { a } else { b }
}

spec fn greater(a: F32, b: F32) -> F32 {
  if a > b { a } else { b }
}

pub spec fn Season.is_in_range(self) -> Bool {
  @sea.size <= 100
    and 0.009 <= @catchable <= 0.991
    and every tons in @sea { stock.is_in_range(tons) }
}

// A fleet with a gram or more to catch wants its whole quota, however much more that is than there
// is. So several that share a quota and prefer the same ages want what one would.
pub proof fn wants_its_whole_quota(s: Season, fleet: Int) {
  spec available = s.available(fleet, s.sea.size)

  require s.is_in_range(), available >= gram

  spec quota = F64(s.quota(fleet))
  claim quota <= F64(s.effort(fleet)) * F64(available) <= quota * 1.00003

  available_is_in_range(s, fleet, s.sea.size)
  unfold s.effort(fleet)
}

// No fleet catches fish that aren't there. What it takes of an age is no more than the fleets
// before it have left, and it's gone when the next one comes.
pub proof fn takes_only_what_is_there(s: Season, fleet: Int, age: Int) {
  require s.is_in_range(), fleet >= 0

  claim 0.0 <= s.taken(fleet, age) <= s.left(age, fleet) <= s.tons(age)
  claim s.left(age, fleet + 1) == s.left(age, fleet) - s.taken(fleet, age)

  left_is_in_range(s, age, fleet)
  reach_is_in_range(s, age)
  share_is_in_range(s, fleet, age)
}

// What the fleets land together has left the sea, but for rounding. That's at most 0.001% of what's
// landed, and for each fleet, a kilogram and a 16-millionth of the sea.
pub proof fn landed_fish_have_left_the_sea(s: Season) {
  require s.can_be_weighed()

  spec fleets = s.fleets.size
  spec before = s.grams_left(s.sea.size, 0)
  claim range_list(0, fleets).sum(fleet => s.landed(fleet)) * 999_990
    <= before - s.grams_left(s.sea.size, fleets) + fleets * (before / 16_000_000 + 1000)

  first_fleets_balance(s, s.fleets.size)
}

// With more than ten billion tons of one age, the grams might not fit in an Int.
pub spec fn Season.can_be_weighed(self) -> Bool {
  @is_in_range() and every tons in @sea { tons <= 1e10 }
}

// What the first `fleets` fleets have left of the first `ages` ages.
pub spec fn Season.grams_left(self, ages: Int, fleets: Int) -> Int {
  claim result >= 0

  if ages <= 0 {
    0
  } else {
    @grams_left(ages - 1, fleets) + grams(@left(ages - 1, fleets))
  }
}

spec fn grams(tons: F32) -> Int {
  opaque

  claim result >= 0

  (F64(tons) * 1e6).to_int_clamped(0, 4_000_000_000_000_000_000)
}

// This much holds of any sea, in range or not.
pub proof fn never_leaves_less_than_none(s: Season, age: Int, fleets: Int) {
  claim s.tons(age) < 0.0 or not (s.left(age, fleets) < 0.0)
}

// No age is wanted beyond its catchable share.
pub spec fn Season.has_plenty(self) -> Bool {
  @is_in_range()
    and @fleets.size <= 10_000
    and every age in 0..@sea.size { @demand(age, @fleets.size) <= @catchable }
}

// Then each fleet really does take its whole quota out of the sea, so there's no need to count it.
pub proof fn plenty_fills_the_quota(s: Season, fleet: Int) {
  require s.has_plenty(), 0 <= fleet < s.fleets.size, s.fleets[fleet].end <= s.sea.size

  claim s.landed(fleet) == s.quota(fleet)

  if s.quota(fleet) == 0 { return }
  (age, ages) = (s.fleets[fleet].start, s.sea.size)
  prove s.effort(fleet) < 1.0 by {
    demand_is_in_range(s, age, fleet)
    share_is_in_range(s, fleet, age)
    demand_only_rises(s, age, fleet + 1, s.fleets.size)
    unfold s.wanted_share(fleet, age)
  }

  unfold s.effort(fleet)
  catch_keeps_up(s, fleet, ages)
  sums_are_in_range(s, fleet, ages)
  aim_covers_rounding(s.quota(fleet), s.caught(fleet, ages), s.available(fleet, ages), ages)
}

// The seasons of a block of futures, one in each lane.
pub spec data Seasons { sea: List<Row>, fleets: List<Gear>, quotas: List<TonsRow>, catchable: F32 }

pub spec fn Seasons.lane(self, k: Int) -> Season {
  opaque

  require 0 <= k < width

  claim identical(result.fleets, @fleets) and identical(result.catchable, @catchable)
  claim result.sea.size == @sea.size
  claim every age, tons in @sea { identical(result.tons(age), tons[k]) }
  claim every fleet, quota in @quotas { result.quota(fleet) == quota[k] }

  Season {
    sea: @sea.map(tons => tons[k]),
    fleets: @fleets,
    quotas: @quotas.map(quota => quota[k]),
    catchable: @catchable,
  }
}
