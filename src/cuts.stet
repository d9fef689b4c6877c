// Works out a share of some tons, to the nearest ton, without dividing. A vector has no instruction
// for that, and takes about 20 others.
import ./units { BasisPoints, Tons, whole }

const scale = 1 << 32

// A point at which a limit is cut, with `share` of it to one side.
pub type Cut {
  pub readonly share: BasisPoints,
  factor: u32,  // the share in 2^32nds, and just over it so that half a ton rounds up
  pub readonly max_quick_tons: Tons,
}
  claim every tons in 0..=@max_quick_tons {
    (tons * @factor + scale / 2) / scale == nearest_ton(tons, @share)
  }

pub spec fn nearest_ton(tons: Int, share: Int) -> Int { (tons * share + 5000) / 10_000 }

pub fn Cut.new(share: BasisPoints) -> Cut {
  claim result.share == share

  if share == whole {
    return Cut { share, factor: u32.max_value(), max_quick_tons: units.max_tons }
  }

  factor = u32(Int(share) * scale / whole + 1)
  excess = Int(factor) * whole - Int(share) * scale

  // An exact share that's under a half ton is under it by at least this many 10,000ths. The factor
  // will do until its excess can cross that gap.
  gap = Int(share).gcd(whole / 2)
  max_quick_tons = u32(min((gap * scale - 1) / excess, units.max_tons))
  prove every tons in 0..=max_quick_tons {
    (tons * factor + scale / 2) / scale == nearest_ton(tons, share)
  } by {
    stays_within_gap(tons, share, factor, gap)
  }

  Cut { share, factor, max_quick_tons }
}

pub inline fn Cut.quickly_of(self, tons: Tons) -> Tons {
  proved require tons <= @max_quick_tons

  claim result == nearest_ton(tons, @share)

  u32((u64(tons) * u64(@factor) + scale / 2) >> 32)
}

// The exact share is a whole number of 10,000ths, and adding half of one outweighs the rounding.
pub inline fn Cut.of(self, tons: Tons) -> Tons {
  claim result == nearest_ton(tons, @share)

  u32(F64(i32(tons)).mul_add(F64(@share) * 0.0001, 0.50005).to_int_clamped(0, units.max_tons))
}

proof fn stays_within_gap(tons: Int, share: Int, factor: Int, gap: Int) {
  require tons >= 0, share >= 0, gap > 0, share % gap == 0, 5000 % gap == 0
  require 0 <= tons * (factor * whole - share * scale) < gap * scale

  claim (tons * factor + scale / 2) / scale == nearest_ton(tons, share)

  next = nearest_ton(tons, share) + 1
  gaps = 2 * next * (5000 / gap) - tons * (share / gap) - 5000 / gap
  prove gaps * gap == next * whole - tons * share - 5000

  // The way to the next half ton is a whole number of gaps, and so at least one.
  prove gaps >= 1
}
