// A row holds one value for each future in a block. It's several vectors wide, so that the
// processor has others to work on while it waits for one sum.
import ./units { Tons }

pub const width = 64

pub type Row = [F32; width]
pub type TonsRow = [Tons; width]

pub const zeros: Row = [0.0; width]
pub const no_tons: TonsRow = [0; width]

// In a `simd fn`, this becomes one vector instruction for each operation in `value`.
pub inline fn row<T: Plain>(value: pure fn(Int) -> T) -> [T; width] {
  // Lane 0 is set again in the loop, since a loop from 1, as in `arrays.filled_by`, would leave it
  // as scalar code beside every vector instruction.
  var values = [value(0); width]
  for k in 0..width { values[k] = value(k) }
  values
}

pub inline fn add_tons(a: TonsRow, b: TonsRow) -> TonsRow {
  sums: [u32; width] = row(k => a[k] + b[k])
  var largest: u32 = 0
  for k in 0..width { largest = max(largest, sums[k]) }

  // Guarding each lane's range would take scalar code, so only the largest is guarded.
  bound = Tons(largest)
  row(k => min(sums[k], bound))
}
