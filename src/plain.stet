// The plain run: one future at a time, with no vectors. It's what the lanes are checked against, so
// it mustn't share their code.
import ./units { BasisPoints, Tons }

// Lays the shares end to end, and rounds each boundary between them to the nearest ton.
pub fn quota(limit: Tons, shares: [BasisPoints], party: Size) -> Int {
  require party < shares.size

  start = shares[..party].sum(share => Int(share))
  end = start + shares[party]
  (limit * end + 5000) / 10_000 - (limit * start + 5000) / 10_000
}
