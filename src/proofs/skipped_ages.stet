// A finite amount times a liking of 0 doesn't change a sum, so those ages can be skipped.
part of gears

proof fn other_ages_add_nothing(gear: Gear, sea: [Row]) {
  require gear.others == 0.0, stock.all_in_range(sea), gear.end <= sea.size

  claim every k in 0..width {
    identical(gear.liked(sea, k, gear.start), gear.liked(sea, k, 0))
  } by {
    adds_nothing(gear, sea, k, 0, gear.start)
  }

  claim every k in 0..width {
    identical(gear.liked(sea, k, sea.size), gear.liked(sea, k, gear.end))
  } by {
    adds_nothing(gear, sea, k, gear.end, sea.size)
  }
}

proof fn adds_nothing(gear: Gear, sea: [Row], k: Int, first: Int, end: Int) {
  require gear.others == 0.0, stock.all_in_range(sea), 0 <= k < width, 0 <= end <= sea.size
  decreases end

  claim stock.is_amount(gear.liked(sea, k, end))
  claim if 0 <= first <= end and (end <= gear.start or gear.end <= first) {
    identical(gear.liked(sea, k, end), gear.liked(sea, k, first))
  }

  if end > 0 { adds_nothing(gear, sea, k, first, end - 1) }
}
