test "both ways give the nearest ton" (tons: Tons, share: BasisPoints) {
  cut = Cut(share)
  expect cut.of(tons) == (Int(tons) * share + 5000) / 10_000

  fewer = min(tons, cut.max_quick_tons)
  expect cut.quickly_of(fewer) == cut.of(fewer)
}

test "half a ton rounds up" {
  expect Cut(5000).quickly_of(5) == 3
  expect Cut(5000).of(8_388_605) == 4_194_303
  expect Cut(1).of(8_385_000) == 839
  expect Cut(1).of(8_384_999) == 838
}

test "the quick way reaches an ordinary limit, and a far larger one if the share is round" {
  for share in 0..=whole {
    expect Cut(u32(share)).max_quick_tons > if share % 50 == 0 { 21_000_000 } else { 429_000 }
  }
}
