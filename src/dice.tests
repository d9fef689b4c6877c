test "the generator gives xoshiro128++'s published numbers" {
  var dice = Dice { a: [1; width], b: [2; width], c: [3; width], d: [4; width] }
  for expected in [641, 1_573_767, 3_222_811_527, 3_517_856_514, 836_907_274] {
    expect dice.next()[5] == expected
  }
}

test "a future's numbers depend on the seed and not on its lane" (seed: i32, first: u16) {
  var dice = Dice(seed, first), shifted = Dice(seed, Int(first) + 3)
  var reseeded = Dice(Int(seed) + 1, first)
  words = dice.next()
  expect words[3..] == shifted.next()[..width - 3]
  expect words != reseeded.next()
}
