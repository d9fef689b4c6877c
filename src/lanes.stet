// A row holds one value for each future in a block. It's several vectors wide, so that the
// processor has others to work on while it waits for one sum.
import masks
import ./units { Tons }

pub const width = 64

pub type Row = [F32; width]
pub type TonsRow = [Tons; width]

pub const zeros: Row = [0.0; width]
pub const no_tons: TonsRow = [0; width]

// What a lane can hold.
pub trait Value { zero() -> Self }

pub F32 is Value {
  fn zero() -> F32 { 0.0 }
}

pub u32 is Value {
  fn zero() -> u32 { 0 }
}

pub Int is Value {
  fn zero() -> Int { 0 }
}

pub Tons is Value {
  fn zero() -> Tons { 0 }
}

// In a `simd fn`, each operation in `value` becomes an instruction for each of the row's vectors.
pub inline fn row<T: Plain + Value>(value: pure fn(Int) -> T) -> [T; width] {
  // Starting from `value(0)`, as `arrays.filled_by` does, can leave scalar code in a hot loop.
  var values = [T.zero(); width]
  for k in 0..width { values[k] = value(k) }
  values
}

pub inline fn any(test: pure fn(Int) -> Bool) -> Bool { masks.bitmask_x64(k => test(k)) != 0 }

pub inline fn add_tons(a: TonsRow, b: TonsRow) -> TonsRow {
  sums: [u32; width] = row(k => a[k] + b[k])
  var largest: u32 = 0
  for k in 0..width { largest = max(largest, sums[k]) }

  // Guarding each lane's range would take scalar code, so only the largest is guarded.
  bound = Tons(largest)
  row(k => min(sums[k], bound))
}
