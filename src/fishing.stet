// One season, in which each fleet tries to fill its quota from the ages that it prefers.
import hint
import ./gears { Band, Gear }
import ./lanes { Row, TonsRow, row, width }
import ./treaty { Biology, Fleet }
import ./units

// Landings are rounded down to whole tons. Fleets aim this little over their quota, so that the
// floats' own rounding can't leave them a ton short. The excess leaves the sea and isn't landed.
const aim = 1.00002

pub type Fishery {
  fleets: List<Gear>,
  bands: List<Band>,
  catchable_share: F32,
  efforts: List<Row>,  // scratch space: the share of an age that each net tries to catch
  caught: List<Row>,   // scratch space, for each fleet
}

pub fn Fishery.new(biology: Biology, listed: [Fleet]) -> Fishery {
  fleets = listed.map(fleet => Gear(fleet))
  Fishery {
    bands: gears.bands(fleets, biology.oldest_age),
    catchable_share: units.fraction(biology.catchable_percent),
    efforts: List.filled(2 * fleets.size, lanes.zeros),
    caught: List.filled(fleets.size, lanes.zeros),
    fleets,
  }
}

// `sea` has the tons at each age. `quotas` and `landings` have a row for each fleet.
pub simd fn Fishery.fish(edit self, edit sea: [Row], quotas: [TonsRow], edit landings: [TonsRow]) {
  require quotas.size == @fleets.size, landings.size == @fleets.size

  tested claim every fleet in 0..quotas.size, k in 0..width {
    landings[fleet][k] <= quotas[fleet][k]
  }

  tested claim if none_overdrawn(old sea) { none_overdrawn(sea) }

  @set_efforts(sea, quotas)
  @haul(edit sea)
  for fleet, quota in quotas {
    caught = @caught[fleet]
    landings[fleet] = row(k => min(u32(caught[k].to_int_clamped(0, units.max_tons)), quota[k]))
  }
}

// Works out the share of its preferred fish that each fleet has to catch to fill its quota.
simd fn Fishery.set_efforts(edit self, sea: [Row], quotas: [TonsRow]) {
  hint.no_inline()  // Rows only stay in registers while each function is small.
  for fleet, gear in @fleets {
    available = gear.available(sea)
    quota = quotas[fleet]
    effort = row(k => at_most(F32(quota[k]) * aim / available[k], 1.0))
    @efforts[gears.main_net(fleet)] = effort
    if gear.others > 0.0 {
      @efforts[gears.side_net(fleet)] = row(k => effort[k] * gear.others)
    }
  }
}

// Returns the share of each of a band's ages that the fleets together try to catch.
inline fn demand_on(band: Band, efforts: [Row]) -> Row {
  var demand = lanes.zeros
  for net in band.nets {
    effort = efforts[net]
    demand = row(k => demand[k] + effort[k])
  }

  demand
}

// Where the fleets together want too much of one age, all are cut back in the same proportion,
// so that it doesn't matter which is listed first.
simd fn Fishery.haul(edit self, edit sea: [Row]) {
  hint.no_inline()
  most = @catchable_share
  for edit caught in @caught { caught = lanes.zeros }
  for band in @bands {
    demand = demand_on(band, @efforts)
    is_scarce = lanes.any(k => demand[k] > most)
    for edit tons in sea[band.start..band.end] {
      var in_reach = tons, left = tons
      if is_scarce {
        in_reach = row(k => if demand[k] > most { left[k] * most / demand[k] } else { left[k] })
      }

      for net in band.nets {
        effort = @efforts[net]
        edit caught = @caught[gears.owner(net)]
        for k in 0..width {
          taken = at_most(effort[k] * in_reach[k], left[k])
          left[k] -= taken
          caught[k] += taken
        }
      }

      tons = left
    }
  }
}

// This is one instruction, where `min` of floats is three. It gives `there` for the NaN of 0 / 0.
inline fn at_most(wanted: F32, there: F32) -> F32 {
  if wanted < there { wanted } else { there }
}

spec fn none_overdrawn(sea: [Row]) -> Bool {
  every age in 0..sea.size, k in 0..width { not (sea[age][k] < 0.0) }
}
