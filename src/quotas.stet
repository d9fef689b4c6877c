// Divides a catch limit among countries, or a country's quota among its fleets, in whole tons.
import ./lanes { TonsRow, row, width }
import ./plain
import ./units { BasisPoints, Percent, share_of, whole }

pub type Shares = List<BasisPoints> where it.sum(share => Int(share)) == whole

// allow(slow-guard): the sum is checked once, before the years are followed.
pub fn shares(percents: [Percent]) -> Shares { percents.map(units.basis_points) }

// Rounding each quota by itself could lose or invent a ton, so this rounds their running total.
pub simd fn split(limit: TonsRow, among: Shares, edit quotas: [TonsRow]) {
  require quotas.size == among.size

  claim every k in 0..width { quotas.sum(quota => Int(quota[k])) == limit[k] }

  // Nobody is a whole ton away from their exact share.
  claim every party in 0..among.size, k in 0..width {
    -whole < quotas[party][k] * whole - limit[k] * among[party] < whole
  }

  claim every party in 0..among.size, k in 0..width {
    quotas[party][k] == plain.quota(limit[k], among, party)
  }

  var share_so_far: BasisPoints = 0, given = lanes.no_tons
  for party, share in among {
    invariant share_so_far == among[..party].sum(each => Int(each))
    invariant every k in 0..width { given[k] == share_of(limit[k], share_so_far) }
    invariant every done in 0..party, k in 0..width {
      quotas[done][k] == plain.quota(limit[k], among, done)
    }

    invariant every k in 0..width { quotas[..party].sum(quota => Int(quota[k])) == given[k] }

    share_so_far += share
    due: TonsRow = row(k => share_of(limit[k], share_so_far))
    quotas[party] = row(k => due[k] - given[k])
    given = due
  }
}
