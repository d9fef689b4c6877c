// Divides a catch limit among countries, or a country's quota among its fleets, in whole tons.
import ./cuts { Cut, nearest_ton }
import ./lanes { TonsRow, row, width }
import ./plain
import ./units { BasisPoints, Percent, Tons, whole }

pub type Shares = List<BasisPoints> where it.sum(share => Int(share)) == whole

// One set of shares. Laid end to end, they meet at the `cuts`.
pub type Division { pub readonly shares: Shares, cuts: List<Cut> }
  claim @cuts.size == @shares.size - 1
  claim every party, cut in @cuts { cut.share == share_before(@shares, party + 1) }

spec fn share_before(shares: [BasisPoints], party: Int) -> Int {
  require 0 <= party <= shares.size

  shares[..party].sum(share => Int(share))
}

// allow(slow-guard): the sum is checked once, before the years are followed.
pub fn Division.new(percents: [Percent]) -> Division {
  claim result.shares == percents.map(units.basis_points)

  shares: Shares = percents.map(units.basis_points)
  var between = List<Cut>(), share_so_far: BasisPoints = 0
  for party, share in shares[..shares.size - 1] {
    invariant share_so_far == share_before(shares, party) and between.size == party

    share_so_far += share
    between.push(Cut(share_so_far))
  }

  Division { shares, cuts: between }
}

// The quotas add up to the limit, and nobody is a whole ton away from their exact share.
pub spec fn is_fair_split(limit: TonsRow, shares: [BasisPoints], quotas: [TonsRow]) -> Bool {
  opaque

  quotas.size == shares.size
    and (every k in 0..width { quotas.sum(quota => Int(quota[k])) == limit[k] })
    and every party in 0..shares.size, k in 0..width {
      -whole < quotas[party][k] * whole - limit[k] * shares[party] < whole
        and quotas[party][k] == due_to(party, limit[k], shares)
    }
}

pub spec fn due_to(party: Int, limit: Int, shares: [BasisPoints]) -> Int {
  require 0 <= party < shares.size, limit >= 0

  claim -whole < result * whole - limit * shares[party] < whole

  (start, end) = (share_before(shares, party), share_before(shares, party + 1))
  prove start >= 0 and end == start + shares[party]
  nearest_ton(limit, end) - nearest_ton(limit, start)
}

// In every lane, a fair split is the one that the plain run makes.
pub proof fn matches_plain_run(limit: TonsRow, percents: [Percent], quotas: [TonsRow], k: Int) {
  require is_fair_split(limit, percents.map(units.basis_points), quotas), 0 <= k < width

  claim quotas.map(quota => quota[k]) == plain.split(limit[k], percents)
}

// Rounding each quota by itself could lose or invent a ton, so this rounds their running total.
pub inline fn Division.split(self, limit: TonsRow, bound: Tons, edit quotas: [TonsRow]) {
  require quotas.size == @shares.size
  proved require every k in 0..width { limit[k] <= bound }

  claim is_fair_split(limit, @shares, quotas)
  claim every party in 0..quotas.size, k in 0..width { quotas[party][k] <= limit[k] }

  var given = lanes.no_tons
  for party, cut in @cuts {
    invariant every k in 0..width {
      given[k] == nearest_ton(limit[k], share_before(@shares, party))
    }

    invariant every done in 0..party, k in 0..width {
      quotas[done][k] == due_to(done, limit[k], @shares)
    }

    invariant every k in 0..width { quotas[..party].sum(quota => Int(quota[k])) == given[k] }

    due: TonsRow = if bound <= cut.max_quick_tons {
      row(k => cut.quickly_of(limit[k]))
    } else {
      row(k => cut.of(limit[k]))
    }

    quotas[party] = row(k => due[k] - given[k])
    given = due
  }

  quotas[@cuts.size] = row(k => limit[k] - given[k])
}
