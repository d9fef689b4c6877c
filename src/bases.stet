// The tons that countries get before the rest of a limit is divided by their shares.
import ./lanes { TonsRow, row, width }
import ./units { Tons }

// There's one for each country. Together they may be more than any limit.
pub type Bases { pub readonly tons: List<Tons>, pub readonly total: Int }
  claim @total == base_before(@tons, @tons.size)

pub fn Bases.new(tons: [Tons]) -> Bases {
  claim result.tons == tons

  Bases { tons, total: tons.sum(base => Int(base)) }
}

spec fn base_before(bases: [Tons], country: Int) -> Int {
  require 0 <= country <= bases.size

  bases[..country].sum(base => Int(base))
}

// What a limit pays of the first `owed` tons of the bases.
spec fn part_paid(owed: Int, total: Int, limit: Int) -> Int {
  require limit >= 0

  if limit >= total { owed } else { (limit * owed + total / 2) / total }
}

// What a country gets of its base.
pub spec fn paid_to(country: Int, limit: Int, bases: [Tons]) -> Int {
  require 0 <= country < bases.size, limit >= 0

  spec all_bases = bases.sum(base => Int(base))
  claim 0 <= result <= bases[country]
  claim if limit >= all_bases {
    result == bases[country]
  } else {
    -all_bases < result * all_bases - limit * bases[country] < all_bases
  }

  total = base_before(bases, bases.size)
  (start, end) = (base_before(bases, country), base_before(bases, country + 1))
  part_paid(end, total, limit) - part_paid(start, total, limit)
}

pub inline fn Bases.rest_of(self, limit: TonsRow) -> TonsRow {
  claim every k in 0..width { result[k] == max(limit[k] - @total, 0) }

  most_paid = u32(min(@total, units.max_tons))
  row(k => limit[k] - min(limit[k], most_paid))
}

// Counts those of the first `used` lanes whose limit is less than the bases together.
pub inline fn Bases.count_short(self, limit: TonsRow, used: Size) -> Size {
  require used <= width

  claim result == range_list(0, used).count(k => limit[k] < @total)

  if @total == 0 { return 0 }
  owed = u32(min(@total, units.max_tons + 1))  // Lanes of 32 bits compare faster.
  lanes.count(used, k => limit[k] < owed)
}

// Adds each country's base to its share of the rest. A limit that's short of the bases is divided
// in proportion to them, by rounding their running total.
pub simd fn Bases.pay(self, limit: TonsRow, edit quotas: [TonsRow]) {
  require quotas.size == @tons.size

  claim every country in 0..quotas.size, k in 0..width {
    quotas[country][k] == (old quotas)[country][k] + paid_to(country, limit[k], @tons)
  }

  claim every k in 0..width {
    quotas.sum(quota => Int(quota[k]))
      == (old quotas).sum(quota => Int(quota[k])) + min(limit[k], @total)
  }

  var owed = 0, given = lanes.no_tons
  for country, base in @tons {
    invariant owed == base_before(@tons, country)
    invariant every k in 0..width { given[k] == part_paid(owed, @total, limit[k]) }
    invariant every other in 0..quotas.size, k in 0..width {
      quotas[other][k]
        == (old quotas)[other][k]
          + if other < country { paid_to(other, limit[k], @tons) } else { 0 }
    }

    invariant every k in 0..width {
      quotas.sum(quota => Int(quota[k])) == (old quotas).sum(quota => Int(quota[k])) + given[k]
    }

    if base == 0 { continue }
    owed += base
    due = @paid_of(owed, limit)
    quotas[country] = lanes.add_tons(quotas[country], row(k => due[k] - given[k]))
    given = due
  }
}

inline fn Bases.paid_of(self, owed: Int, limit: TonsRow) -> TonsRow {
  proved require 0 <= owed <= @total

  claim every k in 0..width { result[k] == part_paid(owed, @total, limit[k]) }

  most_paid = u32(min(owed, units.max_tons))
  var paid: TonsRow = row(k => min(limit[k], most_paid))

  // Vectors can't divide, so that's left to the lanes that need it.
  if owed < @total and lanes.any(k => limit[k] < @total) {
    for k in 0..width {
      if limit[k] < @total { paid[k] = in_proportion(limit[k], owed, @total) }
    }
  }

  paid
}

// Rounds to the nearest ton. With ten of the largest bases, the product wouldn't fit in an Int.
inline fn in_proportion(tons: Tons, part: Int, total: Int) -> Tons {
  u32((i128(tons) * part + total / 2) / total)
}
