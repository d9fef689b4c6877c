// Hands a catch limit down to the countries, and on to their fleets.
import ./bases { Bases, paid_to }
import ./lanes { TonsRow, width }
import ./plain
import ./quotas { Division, due_to, is_fair_split }
import ./units { Percent, Tons }

// How a proposal divides the limit among the countries, and each country its quota among its
// fleets.
pub type Sharing {
  pub readonly bases: Bases,
  pub readonly countries: Division,
  pub readonly fleets: List<Division>,
} where fleets.size == countries.shares.size and bases.tons.size == fleets.size

pub fn Sharing.new(base_tons: [Tons], countries: [Percent], fleets: [List<Percent>]) -> Sharing {
  claim result.bases.tons == base_tons
  claim result.countries.shares == countries.map(units.basis_points)
  claim result.fleets.size == fleets.size and every country, percents in fleets {
    result.fleets[country].shares == percents.map(units.basis_points)
  }

  Sharing {
    bases: Bases(base_tons),
    countries: Division(countries),
    fleets: fleets.map(percents => Division(percents)),
  }
}

// The fleets are numbered through the countries in turn.
pub spec fn Sharing.first_fleet(self, country: Int) -> Int {
  require 0 <= country <= @fleets.size

  @fleets[..country].sum(division => division.shares.size)
}

// The limit is split fairly among the countries, and each one's quota among its own fleets.
pub spec fn Sharing.is_allotted(
  self,
  limit: TonsRow,
  national: [TonsRow],
  by_fleet: [TonsRow],
) -> Bool {
  @is_divided(limit, national)
    and national.size == @fleets.size
    and every country, quota in national { @is_passed_on(country, quota, by_fleet) }
}

// The quotas add up to the limit, and each is its country's base plus its share of the rest.
spec fn Sharing.is_divided(self, limit: TonsRow, national: [TonsRow]) -> Bool {
  opaque

  national.size == @fleets.size
    and (every k in 0..width { national.sum(quota => Int(quota[k])) == limit[k] })
    and every country in 0..national.size, k in 0..width {
      rest = max(limit[k] - @bases.total, 0)
      national[country][k]
        == paid_to(country, limit[k], @bases.tons) + due_to(country, rest, @countries.shares)
    }
}

// A limit that covers the bases leaves no country under its base, or a whole ton from its share of
// the rest. One that doesn't gives no country more than its base, and cuts all the bases alike.
pub proof fn no_country_is_shortchanged(
  sharing: Sharing,
  limit: TonsRow,
  national: [TonsRow],
  country: Int,
  k: Int,
) {
  require sharing.is_divided(limit, national), national.size == sharing.fleets.size
  require 0 <= country < national.size, 0 <= k < width

  spec quota = national[country][k]
  spec base = sharing.bases.tons[country]
  spec total = sharing.bases.tons.sum(tons => Int(tons))
  claim if limit[k] >= total {
    exact = (limit[k] - total) * sharing.countries.shares[country]
    quota >= base and -10_000 < (quota - base) * 10_000 - exact < 10_000
  } else {
    quota <= base and -total < quota * total - limit[k] * base < total
  }
}

// With no base above 0, the whole limit is split by the shares.
pub proof fn no_bases_change_nothing(sharing: Sharing, limit: TonsRow, national: [TonsRow]) {
  require sharing.is_divided(limit, national), every base in sharing.bases.tons { base == 0 }

  claim is_fair_split(limit, sharing.countries.shares, national)
}

// In every lane, a country's quota is the one that the plain run gives.
pub proof fn matches_plain_run(
  sharing: Sharing,
  limit: TonsRow,
  percents: [Percent],
  national: [TonsRow],
  country: Int,
  k: Int,
) {
  require sharing.is_divided(limit, national), 0 <= country < national.size, 0 <= k < width
  require sharing.countries.shares == percents.map(units.basis_points)

  claim national[country][k]
    == plain.national_quotas(limit[k], sharing.bases.tons, percents)[country]
}

spec fn Sharing.is_passed_on(self, country: Int, quota: TonsRow, by_fleet: [TonsRow]) -> Bool {
  require 0 <= country < @fleets.size

  (first, end) = (@first_fleet(country), @first_fleet(country + 1))
  0 <= first <= end <= by_fleet.size
    and is_fair_split(quota, @fleets[country].shares, by_fleet[first..end])
}

// A country's fleets' quotas add up to its own.
pub proof fn fleet_quotas_add_up(
  sharing: Sharing,
  limit: TonsRow,
  national: [TonsRow],
  by_fleet: [TonsRow],
  country: Int,
) {
  require sharing.is_allotted(limit, national, by_fleet), 0 <= country < national.size

  spec first = sharing.first_fleet(country)
  spec end = sharing.first_fleet(country + 1)
  claim 0 <= first <= end <= by_fleet.size and every k in 0..width {
    by_fleet[first..end].sum(quota => Int(quota[k])) == national[country][k]
  }
}

pub simd fn Sharing.allot(
  self,
  limit: TonsRow,
  edit national: [TonsRow],
  edit by_fleet: [TonsRow],
) {
  claim @is_allotted(limit, national, by_fleet)

  bound = lanes.largest(limit)
  @divide(limit, bound, edit national)
  var first = 0
  for country, division in @fleets {
    invariant first == @first_fleet(country)
    invariant every done in 0..country {
      @first_fleet(done + 1) <= first and @is_passed_on(done, national[done], by_fleet)
    }

    end = first + division.shares.size
    division.split(national[country], bound, edit by_fleet[first..end])
    first = end
  }
}

inline fn Sharing.divide(self, limit: TonsRow, bound: Tons, edit national: [TonsRow]) {
  proved require every k in 0..width { limit[k] <= bound }

  claim @is_divided(limit, national)
  claim every country in 0..national.size, k in 0..width { national[country][k] <= limit[k] }

  @countries.split(@bases.rest_of(limit), bound, edit national)
  if @bases.total > 0 { @bases.pay(limit, edit national) }
}
