// One season, in which each fleet tries to fill its quota from the ages that it prefers.
import ./lanes { Row, TonsRow, row, width }
import ./treaty { Biology, Fleet }
import ./units

// Landings are rounded down to whole tons. Fleets aim this little over their quota, so that the
// floats' own rounding can't leave them a ton short. The excess leaves the sea and isn't landed.
const aim = 1.00002

// How readily a fleet catches each age, from 0 to 1.
type Gear = List<F32>

pub type Fishery {
  gears: List<Gear>,
  catchable_share: F32,
  efforts: List<Row>,    // scratch space, for each fleet
  reachable: List<Row>,  // scratch space, for each age
}

pub fn Fishery.new(biology: Biology, fleets: [Fleet]) -> Fishery {
  Fishery {
    gears: fleets.map(fleet => List.filled_by(biology.oldest_age, i => preference(fleet, i + 1))),
    catchable_share: units.fraction(biology.catchable_percent),
    efforts: List.filled(fleets.size, lanes.zeros),
    reachable: List.filled(biology.oldest_age, lanes.zeros),
  }
}

fn preference(fleet: Fleet, age: Int) -> F32 {
  if fleet.ages.low <= age <= fleet.ages.high {
    1.0
  } else {
    units.fraction(fleet.other_ages_percent)
  }
}

// `sea` has the tons at each age. `quotas` and `landings` have a row for each fleet.
pub simd fn Fishery.fish(edit self, edit sea: [Row], quotas: [TonsRow], edit landings: [TonsRow]) {
  require quotas.size == @gears.size, landings.size == @gears.size

  claim every fleet in 0..quotas.size, k in 0..width { landings[fleet][k] <= quotas[fleet][k] }
  claim if none_overdrawn(old sea) { none_overdrawn(sea) }

  for fleet, gear in @gears { @efforts[fleet] = effort_for(quotas[fleet], sea, gear) }

  // Where the fleets together want too much of one age, all are cut back in the same proportion,
  // so that it doesn't matter which is listed first.
  for age, tons in sea {
    var demand = lanes.zeros
    for fleet, effort in @efforts {
      liking = @gears[fleet][age]
      demand = row(k => demand[k] + effort[k] * liking)
    }

    most = @catchable_share
    @reachable[age] = row(k => if demand[k] > most { tons[k] * most / demand[k] } else { tons[k] })
  }

  for fleet, gear in @gears {
    landings[fleet] = haul(edit sea, @reachable, gear, @efforts[fleet], quotas[fleet])
  }
}

// Returns the share of its preferred fish that a fleet has to catch to fill its quota.
inline fn effort_for(quota: TonsRow, sea: [Row], gear: Gear) -> Row {
  var available = lanes.zeros
  for age, tons in sea {
    liking = gear[age]
    available = row(k => available[k] + tons[k] * liking)
  }

  wanted = row(k => F32(quota[k]) * aim)
  row(k => if wanted[k] < available[k] { wanted[k] / available[k] } else { 1.0 })
}

// Takes one fleet's catch out of the sea, and returns what it lands.
inline fn haul(
  edit sea: [Row],
  reachable: [Row],
  gear: Gear,
  effort: Row,
  quota: TonsRow,
) -> TonsRow {
  claim every k in 0..width { result[k] <= quota[k] }
  claim none_overdrawn(sea)

  var caught = lanes.zeros
  for age, edit left in sea {
    liking = gear[age]
    in_reach = reachable[age]
    taken = row(k => at_most(effort[k] * liking * in_reach[k], left[k]))
    left = row(k => left[k] - taken[k])
    caught = row(k => caught[k] + taken[k])
  }

  row(k => min(u32(caught[k].to_int_clamped(0, units.max_tons)), quota[k]))
}

// This is one instruction, where `min` of floats is three.
inline fn at_most(wanted: F32, there: F32) -> F32 {
  if wanted < there { wanted } else { there }
}

spec fn none_overdrawn(sea: [Row]) -> Bool {
  every age in 0..sea.size, k in 0..width { not (sea[age][k] < 0.0) }
}
