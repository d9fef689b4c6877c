// slow/every_share.stet tries every share of every amount.
type SmallTons = u32 where it <= max_tons

test "a share in floats is the share in whole numbers" (tons: SmallTons, points: BasisPoints) {
  share = FloatShare(points)
  expect share.of(F32(tons)) == F32(units.share_of(tons, points))

  fewer = u32(min(Int(tons), share.max_quick_tons))
  expect share.quickly_of(F32(fewer)) == F32(units.share_of(fewer, points))
}

test "half a ton rounds up" {
  expect FloatShare(5000).quickly_of(5.0) == 3.0
  expect FloatShare(5000).of(8_388_605.0) == 4_194_303.0
  expect FloatShare(1).of(8_385_000.0) == 839.0
  expect FloatShare(1).of(8_384_999.0) == 838.0
}
