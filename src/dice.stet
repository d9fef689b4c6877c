// Random numbers in lanes. Each future has its own xoshiro128++ generator, so its luck depends only
// on the seed and its number, and not on which lane or core it runs in.
import math { tau }
import random
import ./lanes { Row, row, width }

type Words = [u32; width]

pub type Dice { a: Words, b: Words, c: Words, d: Words }

// Any lanes after the first `count` repeat the last future, so that one that wasn't asked for can't
// stop the run.
pub fn Dice.new(seed: Int, first_future: Size, count: Size = width) -> Dice {
  require count > 0

  var dice = Dice { a: [0; width], b: [0; width], c: [0; width], d: [0; width] }
  for k in 0..width {
    var source = random.stream(seed, first_future + min(k, count - 1))
    dice.a[k] = u32.wrap(source.next()) | 1  // A state of all zeros would stay that way.
    dice.b[k] = u32.wrap(source.next())
    dice.c[k] = u32.wrap(source.next())
    dice.d[k] = u32.wrap(source.next())
  }

  dice
}

inline fn Dice.next(edit self) -> Words {
  output = row(k => (@a[k] +% @d[k]).rotate_left(7) +% @a[k])
  c = row(k => @c[k] ^ @a[k])
  d = row(k => @d[k] ^ @b[k])
  @c = row(k => c[k] ^ (@b[k] <<% 9))
  @b = row(k => @b[k] ^ c[k])
  @a = row(k => @a[k] ^ d[k])
  @d = row(k => d[k].rotate_left(11))
  output
}

// This is above 0, so that it has a logarithm, and at most 1.
inline fn Dice.uniform(edit self) -> Row {
  words = @next()
  row(k => F32(i32(words[k] >> 8) + 1) / 16_777_216.0)
}

pub inline fn Dice.between(edit self, low: F32, high: F32) -> Row {
  position = @uniform()
  row(k => low + (high - low) * position[k])
}

// Returns two independent draws from the standard normal distribution, by the Box-Muller method.
pub inline fn Dice.normal_pair(edit self) -> (Row, Row) {
  height = @uniform()
  angle = @between(0.0, tau)
  radius = row(k => (-2.0 * height[k].ln()).sqrt())
  (row(k => radius[k] * angle[k].cos()), row(k => radius[k] * angle[k].sin()))
}
