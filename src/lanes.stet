// A row holds one value for each of 16 futures, and is one AVX-512 vector or two of AVX2's.
import arrays
import ./units { Tons }

pub const width = 16

pub type Row = [F32; width]
pub type TonsRow = [Tons; width]

pub const zeros: Row = [0.0; width]
pub const no_tons: TonsRow = [0; width]

// In a `simd fn`, this becomes one vector instruction for each operation in `value`.
pub inline fn row<T: Plain>(value: fn(Int) -> T) -> [T; width] { arrays.filled_by(value) }
