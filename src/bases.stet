// The tons that countries get before the rest of a limit is divided by their shares.
import ./lanes { TonsRow, row, width }
import ./units { Tons }

// There's one for each country. Together they may be more than any limit.
pub type Bases { pub readonly tons: List<Tons>, pub readonly total: Int }
  claim @total == base_before(@tons, @tons.size)

pub fn Bases.new(tons: [Tons]) -> Bases {
  claim result.tons == tons

  Bases { tons, total: tons.sum(base => Int(base)) }
}

spec fn base_before(bases: [Tons], country: Int) -> Int {
  require 0 <= country <= bases.size

  bases[..country].sum(base => Int(base))
}

// What the countries before this one get of their bases.
spec fn Bases.paid_before(self, country: Int, limit: Int) -> Int {
  require 0 <= country <= @tons.size, limit >= 0

  owed = base_before(@tons, country)
  if limit >= @total { owed } else { (2 * limit * owed + @total) / (2 * @total) }
}

// What a country gets of its base.
pub spec fn Bases.paid_to(self, country: Int, limit: Int) -> Int {
  require 0 <= country < @tons.size, limit >= 0

  claim 0 <= result <= @tons[country]
  claim if limit >= @total {
    result == @tons[country]
  } else {
    -@total < result * @total - limit * @tons[country] < @total
  }

  @paid_before(country + 1, limit) - @paid_before(country, limit)
}

pub inline fn Bases.rest_of(self, limit: TonsRow) -> TonsRow {
  claim every k in 0..width { result[k] == max(limit[k] - @total, 0) }

  most_paid = u32(min(@total, units.max_tons))
  row(k => limit[k] - min(limit[k], most_paid))
}

// Adds each country's base to its share of the rest. A limit that's short of the bases is divided
// in proportion to them, by rounding their running total.
pub simd fn Bases.pay(self, limit: TonsRow, edit quotas: [TonsRow]) {
  require quotas.size == @tons.size

  claim every country in 0..quotas.size, k in 0..width {
    quotas[country][k] == (old quotas)[country][k] + @paid_to(country, limit[k])
  }

  var owed = 0, given = lanes.no_tons
  for country, base in @tons {
    if base == 0 { continue }
    owed += base
    due = @paid_of(owed, limit)
    quotas[country] = lanes.add_tons(quotas[country], row(k => due[k] - given[k]))
    given = due
  }
}

// Returns how much of the first `owed` tons of the bases each limit pays.
inline fn Bases.paid_of(self, owed: Int, limit: TonsRow) -> TonsRow {
  most_paid = u32(min(owed, units.max_tons))
  var paid: TonsRow = row(k => min(limit[k], most_paid))

  // Vectors can't divide, so that's left to the lanes that need it.
  if owed < @total and lanes.any(k => limit[k] < @total) {
    for k in 0..width {
      if limit[k] < @total { paid[k] = in_proportion(limit[k], owed, @total) }
    }
  }

  paid
}

// Rounds to the nearest ton. With ten of the largest bases, the product wouldn't fit in an Int.
inline fn in_proportion(tons: Tons, part: Int, total: Int) -> Tons {
  u32((2 * i128(tons) * part + total) / (2 * i128(total)))
}
