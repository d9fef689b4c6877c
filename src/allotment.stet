// Hands a catch limit down to the countries, and on to their fleets. It gives what `quotas.split`
// does, and calls that for a limit that's too large to be split in floats.
import ./float_share { FloatShare }
import ./lanes { Row, TonsRow, row, width }
import ./plain
import ./quotas { Shares }
import ./units { Percent, Tons }

// One set of shares. Laid end to end, they meet at the `cuts`.
type Division { shares: Shares, cuts: List<FloatShare>, max_quick_tons: Int }
  where cuts == cuts_between(shares), max_quick_tons == quick_limit(cuts)

// allow(slow-guard): it's checked once, before the years are followed.
fn Division.new(percents: [Percent]) -> Division {
  shares = quotas.shares(percents)
  cuts = cuts_between(shares)
  Division { shares, cuts, max_quick_tons: quick_limit(cuts) }
}

fn cuts_between(shares: Shares) -> List<FloatShare> {
  var cuts = List<FloatShare>(), share_so_far: units.BasisPoints = 0
  for share in shares[..shares.size - 1] {
    share_so_far += share
    cuts.push(FloatShare(share_so_far))
  }

  cuts
}

fn quick_limit(cuts: [FloatShare]) -> Int {
  cuts.map(cut => cut.max_quick_tons).min() else float_share.max_tons
}

// Gives each party but the last its part of `total`, and returns what's left. `total` is whole
// tons, and in no lane above `bound`.
inline fn Division.split(self, total: Row, bound: Tons, give: fn(Size, Row)) -> Row {
  var given = lanes.zeros
  if bound <= @max_quick_tons {
    for party, cut in @cuts {
      due = row(k => cut.quickly_of(total[k]))
      give(party, row(k => due[k] - given[k]))
      given = due
    }
  } else {
    for party, cut in @cuts {
      due = row(k => cut.of(total[k]))
      give(party, row(k => due[k] - given[k]))
      given = due
    }
  }

  row(k => total[k] - given[k])
}

// How a proposal divides the limit among the countries, and each country its quota among its
// fleets.
pub type Sharing { countries: Division, fleets: List<Division> }

pub fn Sharing.new(countries: [Percent], fleets: [List<Percent>]) -> Sharing {
  Sharing { countries: Division(countries), fleets: fleets.map(percents => Division(percents)) }
}

// A year's quotas for all the fleets. Under a large limit the floats are rounded, and then the
// whole numbers are kept too.
pub type FleetQuotas {
  pub readonly as_floats: List<Row>,
  whole_tons: List<TonsRow>,
  has_whole_tons: Bool = true,
}

pub fn FleetQuotas.new(fleets: Size) -> FleetQuotas {
  FleetQuotas {
    as_floats: List.filled(fleets, lanes.zeros),
    whole_tons: List.filled(fleets, lanes.no_tons),
  }
}

pub inline fn FleetQuotas.in_whole_tons(self, fleet: Size) -> TonsRow {
  if @has_whole_tons { @whole_tons[fleet] } else { lanes.whole_tons(@as_floats[fleet]) }
}

pub simd fn Sharing.allot(
  self,
  limit: TonsRow,
  edit national: [TonsRow],
  edit by_fleet: FleetQuotas,
) {
  require national.size == @countries.shares.size

  claim every k in 0..width { national.sum(quota => Int(quota[k])) == limit[k] }
  tested claim every country in 0..national.size, k in 0..width {
    national[country][k] == plain.quota(limit[k], @countries.shares, country)
  }

  bound = lanes.largest(limit)
  by_fleet.has_whole_tons = bound > float_share.max_tons
  if by_fleet.has_whole_tons { return @allot_large(limit, edit national, edit by_fleet) }

  _ = @countries.split(row(k => F32(limit[k])), bound, (country, tons) => {
    national[country] = lanes.whole_tons(tons)
  })

  give_rest_to_last(limit, edit national)

  var first = 0
  for country, division in @fleets {
    quota = national[country]
    rest = division.split(row(k => F32(quota[k])), bound, (fleet, tons) => {
      by_fleet.as_floats[first + fleet] = tons
    })

    first += division.shares.size
    by_fleet.as_floats[first - 1] = rest
  }
}

// This is done in whole numbers, so that the sum doesn't depend on how the floats round.
inline fn give_rest_to_last(limit: TonsRow, edit national: [TonsRow]) {
  claim every k in 0..width { national.sum(quota => Int(quota[k])) == limit[k] }

  last = national.size - 1
  var rest = limit
  for country, given in national[..last] {
    invariant every k in 0..width {
      national[..country].sum(quota => Int(quota[k])) + rest[k] == limit[k]
    }

    rest = row(k => rest[k] - given[k])
  }

  national[last] = rest
}

simd fn Sharing.allot_large(
  self,
  limit: TonsRow,
  edit national: [TonsRow],
  edit by_fleet: FleetQuotas,
) {
  quotas.split(limit, @countries.shares, edit national)
  var first = 0
  for country, division in @fleets {
    end = first + division.shares.size
    quotas.split(national[country], division.shares, edit by_fleet.whole_tons[first..end])
    first = end
  }

  for fleet, tons in by_fleet.whole_tons { by_fleet.as_floats[fleet] = row(k => F32(tons[k])) }
}
