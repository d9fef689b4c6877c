// One season, in which each fleet tries to fill its quota from the ages that it prefers.
part proofs/free_hauls, proofs/hauls

import ./gears { Band, Gear, Net, fleets_before }
import ./lanes { Row, TonsRow, at_least, at_most, row, width }
import ./season_model { Seasons }
import ./stock { all_in_range }
import ./treaty { Age, Biology, Fleet }
import ./units

// Landings are rounded down to whole tons. Fleets aim this little over their quota, so that the
// floats' own rounding can't leave them a ton short. The excess leaves the sea and isn't landed.
// With 100 ages, there are 204 roundings of up to 2^-24 each, or 0.000012 in all.
const aim = 1.00002

// A fleet with less than this to catch makes the effort that it would for this much, which keeps
// the floats in range. It still wants far more than is catchable, and there's no ton for it to
// land.
const gram = 1e-6

// At least 1% of each age can't be caught, and the roundings of this many fleets can't use that up.
// More fleets are allowed, but their catches are always counted.
const max_uncounted_fleets = 10_000

// In a season of plenty, no age is overfished, and so every fleet lands exactly its quota.
pub type Landings = whole_quotas | counted

pub type Fishery {
  fleets: List<Gear>,
  ages: Age,
  bands: List<Band>,
  catchable_share: F32,

  // The rest is scratch space, which each season overwrites.
  efforts: List<Row>,               // the share of an age that each net wants
  total_effort: Row = lanes.zeros,  // of the main nets
  caught: List<Row>,                // for each fleet
  landings: Landings = :counted,
  pub readonly quotas: ProofOnly<List<TonsRow>> = proof_only([]),
}
  claim gears.are_bands(@bands, @fleets, @ages)
  claim 0.009 <= @catchable_share <= 0.991
  claim @efforts.size == 2 * @fleets.size and @caught.size == @fleets.size

pub fn Fishery.new(biology: Biology, listed: [Fleet]) -> Fishery {
  fleets = listed.map(fleet => Gear(fleet))
  Fishery {
    ages: biology.oldest_age,
    bands: gears.bands(fleets, biology.oldest_age),
    catchable_share: units.fraction(biology.catchable_percent),
    efforts: List.filled(2 * fleets.size, lanes.zeros),
    caught: List.filled(fleets.size, lanes.zeros),
    fleets,
  }
}

// `sea` has the tons at each age, and `quotas` has a row for each fleet.
pub inline fn Fishery.fish(edit self, edit sea: [Row], quotas: [TonsRow]) -> Landings {
  require quotas.size == @fleets.size, sea.size == @ages
  proved require all_in_range(sea)

  // No fleet lands more than its quota.
  claim @quotas == quotas
  claim every fleet, quota in quotas, k in 0..width { @landing(fleet, k) <= quota[k] }
  claim if result is :whole_quotas {
    every fleet, quota in quotas, k in 0..width { @landing(fleet, k) == quota[k] }
  }

  // Counted or not, what's landed and what's left are the model's, where no fleet takes fish that
  // aren't there.
  claim every fleet in 0..quotas.size, k in 0..width {
    @landing(fleet, k) == @seasons(old sea, quotas).lane(k).landed(fleet)
  }

  claim are_left(sea, @ages, @seasons(old sea, quotas))
  claim every k in 0..width { @seasons(old sea, quotas).lane(k).is_in_range() }
  claim if none_overdrawn(old sea) { none_overdrawn(sea) }

  model: ProofOnly<Seasons> = proof_only(@seasons(sea, quotas))
  @quotas = proof_only(quotas)
  @set_efforts(sea, quotas)
  if @fleets.size <= max_uncounted_fleets and @has_plenty(model) {
    @haul_freely(edit sea, model)
    @landings = :whole_quotas
    prove every fleet, quota in quotas, k in 0..width {
      model.lane(k).landed(fleet) == quota[k]
    } by {
      season_model.plenty_fills_the_quota(model.lane(k), fleet)
    }
  } else {
    @haul_and_count(edit sea, model)
    @landings = :counted
  }

  proof nothing_left_is_negative(sea, model)
  @landings
}

// Returns what a fleet landed in the last season, given the quota that it had.
pub inline fn Fishery.landed(self, fleet: Size, quota: TonsRow) -> TonsRow {
  proved require @quotas.get(fleet) == quota

  claim every k in 0..width { result[k] <= quota[k] }
  claim every k in 0..width { result[k] == @landing(fleet, k) }

  if @landings is :whole_quotas { return quota }
  caught = lanes.whole_tons(@caught[fleet])
  row(k => min(caught[k], quota[k]))
}

// What a fleet landed in one lane in the last season.
pub spec fn Fishery.landing(self, fleet: Int, k: Int) -> Int {
  require 0 <= k < width

  (quota, caught) = (@quotas.get(fleet) else lanes.no_tons, @caught.get(fleet) else lanes.zeros)
  match @landings {
    :whole_quotas => quota[k]
    :counted => min(caught[k].to_int_clamped(0, units.max_tons), quota[k])
  }
}

pub spec fn Fishery.seasons(self, sea: [Row], quotas: [TonsRow]) -> Seasons {
  Seasons { sea, fleets: @fleets, quotas, catchable: @catchable_share }
}

// Works out the share of its preferred fish that each fleet has to catch to fill its quota. That's
// over 1 if it wants more than there is.
simd fn Fishery.set_efforts(edit self, sea: [Row], quotas: [TonsRow]) {
  spec model = old @seasons(sea, quotas)
  proved require quotas.size == @fleets.size, all_in_range(sea)

  claim are_efforts(@efforts, @fleets.size, model) and is_total(@total_effort, @fleets.size, model)
  claim every gear in @fleets { gear.end <= sea.size }

  var total = lanes.zeros
  for fleet, gear in @fleets {
    available = gear.available(sea)
    quota = quotas[fleet]
    effort = row(k => F32(i32(quota[k])) * aim / at_least(available[k], gram))
    prove every k in 0..width { identical(effort[k], model.lane(k).effort(fleet)) } by {
      season_model.available_in_lane(model, k, fleet, sea.size)
    }

    @efforts[gears.main_net(fleet)] = effort
    if gear.has_side_net() {
      @efforts[gears.side_net(fleet)] = row(k => effort[k] * gear.others)
    }

    total = row(k => total[k] + effort[k])
  }

  @total_effort = total
}

// Returns true if the demand on every age, in every lane, is within the catchable share. No demand
// is above the total effort, and that's usually enough to go by.
inline fn Fishery.has_plenty(self, model: ProofOnly<Seasons>) -> Bool {
  proved require @is_set_for(model), is_total(@total_effort, @fleets.size, model)
  proved require may_have_plenty(model)

  claim if result { all_have_plenty(model) }

  if lanes.all(k => @total_effort[k] <= @catchable_share) {
    proof small_total_is_plenty(model)
    return true
  }

  for band in @bands {
    if not band.is_peak { continue }
    demand = demand_on(band, @efforts)
    if not lanes.all(k => demand[k] <= @catchable_share) { return false }
    prove every k in 0..width {
      identical(demand[k], model.lane(k).demand(band.start, @fleets.size))
    } by {
      nets_make_demand(model, @efforts, band.nets, band.start, k)
    }
  }

  proof low_peaks_are_plenty(model, @bands)
  true
}

// Returns the share of each of a band's ages that the fleets together want.
inline fn demand_on(band: Band, efforts: [Row]) -> Row {
  claim every k in 0..width {
    identical(result[k], summed(efforts, band.nets, band.nets.size, k))
  }

  var demand = lanes.zeros
  for net in band.nets {
    effort = efforts[net]
    demand = row(k => demand[k] + effort[k])
  }

  demand
}

// When there's plenty, this leaves the sea as `haul_and_count` would, for half of the work.
simd fn Fishery.haul_freely(self, edit sea: [Row], model: ProofOnly<Seasons>) {
  proved require @is_set_for(model),
    identical(sea, model.sea),
    are_in_range(model),
    all_have_plenty(model)

  claim are_left(sea, @ages, model)

  for index, band in @bands {
    invariant are_left(sea, gears.ages_before(@bands, index), model)

    // Two ages at a time share the loads and the loop's own work.
    var age = band.start
    while age + 2 <= band.end {
      invariant band.start <= age <= band.end and are_left(sea, age, model)

      take_freely<2>(edit sea, age, band.nets, @efforts, model)
      age += 2
    }

    if age < band.end { take_freely<1>(edit sea, age, band.nets, @efforts, model) }
  }
}

// Fishes the `n` ages from `first` on.
inline fn take_freely<n>(
  edit sea: [Row],
  first: Size,
  nets: [Net],
  efforts: [Row],
  model: ProofOnly<Seasons>,
) {
  proved require all_have_plenty(model), are_left(sea, first, model)
  proved require every age in first..first + n { are_cast(model, efforts, nets, age) }

  claim are_left(sea, first + n, model)

  edit ages = sea[first..first + n]
  var there = [lanes.zeros; n], left = [lanes.zeros; n]
  for i in 0..n { (there[i], left[i]) = (ages[i], ages[i]) }
  for count, net in nets {
    invariant every i in 0..n, k in 0..width {
      identical(left[i][k], less_hauls(there[i][k], efforts, nets, count, k))
    }

    effort = efforts[net]
    for i in 0..n { left[i] = row(k => left[i][k] - effort[k] * there[i][k]) }
  }

  prove every i in 0..n, k in 0..width {
    identical(at_least_none(left[i][k]), model.lane(k).left(first + i, model.fleets.size))
  } by {
    free_hauls_leave_the_same(model, efforts, nets, first + i, k)
  }

  for i in 0..n { ages[i] = row(k => at_least_none(left[i][k])) }
}

// A stock can start with subnormal amounts of old fish, and those round very coarsely. No age of
// more than 1e-20 tons needs this (see `age_never_runs_out`).
inline fn at_least_none(tons: F32) -> F32 {
  if tons > 0.0 { tons } else { 0.0 }
}

// Where the fleets together want too much of one age, all are cut back in the same proportion,
// so that it doesn't matter which is listed first.
simd fn Fishery.haul_and_count(edit self, edit sea: [Row], model: ProofOnly<Seasons>) {
  proved require @is_set_for(model), identical(sea, model.sea), are_in_range(model)

  claim are_left(sea, @ages, model) and are_caught(@caught, @ages, model)

  most = @catchable_share
  for edit caught in @caught { caught = lanes.zeros }
  for index, band in @bands {
    spec done = gears.ages_before(@bands, index)

    invariant are_left(sea, done, model) and are_caught(@caught, done, model)

    demand = demand_on(band, @efforts)
    is_scarce = lanes.any(k => demand[k] > most)
    for age in band.start..band.end {
      invariant are_left(sea, age, model) and are_caught(@caught, age, model)

      var in_reach = sea[age]
      if is_scarce {
        in_reach =
          row(k => if demand[k] > most { in_reach[k] * most / demand[k] } else { in_reach[k] })
      }

      prove every k in 0..width { identical(in_reach[k], model.lane(k).in_reach(age)) } by {
        nets_make_demand(model, @efforts, band.nets, age, k)
      }

      sea[age] = take_and_count(
        sea[age],
        in_reach,
        band.nets,
        @efforts,
        edit @caught,
        model,
        proof_only(age),
      )
    }
  }
}

// Adds each net's haul from one age to its fleet's catch, and returns what's left.
inline fn take_and_count(
  tons: Row,
  in_reach: Row,
  nets: [Net],
  efforts: [Row],
  edit catches: [Row],
  model: ProofOnly<Seasons>,
  age: ProofOnly<Int>,
) -> Row {
  proved require are_cast(model, efforts, nets, age), are_caught(catches, age, model)
  proved require identical(tons, model.sea[age])
  proved require every k in 0..width { identical(in_reach[k], model.lane(k).in_reach(age)) }

  claim is_left(result, age, model.fleets.size, model) and are_caught(catches, age + 1, model)

  var left = tons
  for i, net in nets {
    invariant is_left(left, age, fleets_before(nets, i), model)
    invariant are_partly_caught(catches, age, fleets_before(nets, i), model)

    proof next_net(model, efforts, nets, age, i)
    effort = efforts[net]
    edit caught = catches[gears.owner(net)]
    taken = row(k => at_most(effort[k] * in_reach[k], left[k]))
    left = row(k => left[k] - taken[k])
    caught = row(k => caught[k] + taken[k])
  }

  proof no_more_nets(model, efforts, nets, age)
  left
}

spec fn none_overdrawn(sea: [Row]) -> Bool {
  every age in 0..sea.size, k in 0..width { not (sea[age][k] < 0.0) }
}
