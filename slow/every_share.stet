// Checks the shares that are worked out in floats against whole numbers, for all 84 billion pairs
// of a share and an amount that they're used on.
// It takes a minute of CPU time: `stet build slow/every_share.stet && tmp/every_share`.
import parallel
import /src/float_share { FloatShare }
import /src/lanes { row, width }
import /src/units { BasisPoints, whole }

simd fn is_always_right(points: BasisPoints) -> Bool {
  share = FloatShare(points)
  offsets: [u32; width] = row(k => u32(k))
  last_quick = u32(share.max_quick_tons)
  for first in 0..float_share.max_tons + 1 by width {
    start = u32(first)
    tons: lanes.TonsRow = row(k => min(start + offsets[k], float_share.max_tons))
    exact = row(k => F32(units.share_of(tons[k], points)))
    if lanes.any(k => share.of(F32(tons[k])) != exact[k]) { return false }
    quick = row(k => if tons[k] <= last_quick { share.quickly_of(F32(tons[k])) } else { exact[k] })
    if lanes.any(k => quick[k] != exact[k]) { return false }
  }

  true
}

fn main() -> u8 {
  verdicts = parallel.filled_by(whole + 1, points => is_always_right(u32(points)))
  wrong = verdicts.find(false) else return 0
  Console.print("a share of {wrong} basis points is sometimes wrong")
  1
}
