// Works out `units.share_of` in floats, exactly, with 2 or 5 instructions in place of about 20.
import ./units { BasisPoints, whole }

// From here to twice as much, a float holds every whole number and nothing else. So adding this
// rounds to a whole ton.
const rounder: F32 = 8_388_608.0

pub const max_tons = 8_388_607

// `factor` is the share in 2^24ths, and is just over it so that half a ton rounds up.
pub type FloatShare {
  factor: F32,
  excess: F32,  // of `factor` over the share
  pub readonly max_quick_tons: Int,
}

pub fn FloatShare.new(share: BasisPoints) -> FloatShare {
  scale = 1 << 24
  scaled = min(Int(share) * scale / whole + 1, scale)
  over = scaled * whole - Int(share) * scale

  // An exact share that's under a half ton is under it by at least this many 10,000ths.
  gap = Int(share).gcd(whole / 2)
  FloatShare {
    factor: F32(scaled) / F32(scale),
    excess: F32(over) / F32(whole) / F32(scale),
    max_quick_tons: if over == 0 { max_tons } else { min((gap * scale - 1) / over, max_tons) },
  }
}

// `tons` has to be a whole number up to `max_quick_tons`, where the excess can't yet cross the gap.
pub inline fn FloatShare.quickly_of(self, tons: F32) -> F32 {
  tons.mul_add(@factor, rounder) - rounder
}

// `tons` has to be a whole number up to `max_tons`.
pub inline fn FloatShare.of(self, tons: F32) -> F32 {
  guess = tons.mul_add(@factor, rounder)
  error = tons.mul_add(-@excess, tons.mul_add(@factor, rounder - guess))

  // The error is a whole number of 10,000ths, to within 1e-7. Shrinking it a little makes -0.5
  // round up, while -0.5001 still rounds down.
  error.mul_add(0.9999, guess) - rounder
}
