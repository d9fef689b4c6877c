// A row holds one value for each future in a block. It's several vectors wide, so that the
// processor has others to work on while it waits for one sum.
import masks
import ./units { Tons }

pub const width = 64

pub type Row = [F32; width]
pub type TonsRow = [Tons; width]

pub const zeros: Row = [0.0; width]
pub const no_tons: TonsRow = [0; width]

// What a lane can hold.
pub trait Value { zero() -> Self }

pub F32 is Value {
  fn zero() -> F32 { 0.0 }
}

pub u32 is Value {
  fn zero() -> u32 { 0 }
}

pub Int is Value {
  fn zero() -> Int { 0 }
}

pub Tons is Value {
  fn zero() -> Tons { 0 }
}

// In a `simd fn`, each operation in `value` becomes an instruction for each of the row's vectors.
pub inline fn row<T: Plain + Value>(value: pure fn(Int) -> T) -> [T; width] {
  // Starting from `value(0)`, as `arrays.filled_by` does, can leave scalar code in a hot loop.
  var values = [T.zero(); width]
  for k in 0..width { values[k] = value(k) }
  values
}

// It tests a vector at a time, since a mask of all 64 lanes would first be packed into bytes.
pub inline fn any(test: pure fn(Int) -> Bool) -> Bool {
  claim result == any k in 0..width { test(k) }

  var found: u16 = 0
  for vector in 0..width / 16 { found |= masks.bitmask_x16(k => test(16 * vector + k)) }
  found != 0
}

pub inline fn all(test: pure fn(Int) -> Bool) -> Bool { not any(k => not test(k)) }

// Counts those of the first `used` lanes that pass the test.
pub inline fn count(used: Size, test: pure fn(Int) -> Bool) -> Size {
  require used <= width

  claim result == range_list(0, used).count(k => test(k))

  var total = 0
  for k in 0..used { total += Int(test(k)) }
  total
}

// This is one instruction, where `min` of floats is three. It gives `most` if `value` is NaN.
pub inline fn at_most(value: F32, most: F32) -> F32 {
  if value < most { value } else { most }
}

// It gives `least` if `value` is NaN.
pub inline fn at_least(value: F32, least: F32) -> F32 {
  if value > least { value } else { least }
}

// Rounds down.
pub inline fn whole_tons(tons: Row) -> TonsRow {
  row(k => u32(tons[k].to_int_clamped(0, units.max_tons)))
}

pub inline fn largest(tons: TonsRow) -> Tons {
  var most: Tons = 0
  for k in 0..width { most = max(most, tons[k]) }
  most
}

pub inline fn add_tons(a: TonsRow, b: TonsRow) -> TonsRow {
  claim every k in 0..width { result[k] == a[k] + b[k] }

  sums: [u32; width] = row(k => a[k] + b[k])
  var most: u32 = 0
  for k in 0..width { most = max(most, sums[k]) }

  // Guarding each lane's range would take scalar code, so only the largest is guarded.
  bound = Tons(most)
  row(k => min(sums[k], bound))
}
