// The amounts that a treaty is written in.

// This is ten times the world's yearly catch, and twice it still fits in a 32-bit lane.
pub const max_tons = 1_000_000_000

pub type Tons = u32 where it <= max_tons

pub type Hundredths = Decimal(2)
pub type Percent = Hundredths where 0 <= it <= 100

pub fn fraction(percent: Percent) -> F32 { F32(percent.units) / 10_000.0 }

expect fraction(12.5) == 0.125

// A basis point is a hundredth of a percent.
pub const whole = 10_000

pub type BasisPoints = u32 where it <= whole

pub fn basis_points(percent: Percent) -> BasisPoints { u32(percent.units) }

// It works in two parts to stay within 32 bits.
pub inline fn share_rounded_up(tons: Tons, share: BasisPoints) -> Tons {
  claim result == (tons * share + whole - 1) / whole

  tons / whole * share + (tons % whole * share + whole - 1) / whole
}

// Rounds to the nearest whole number.
pub fn rounded_ratio(total: i128, count: Int) -> Int { Int((total + count / 2) / count) }
