// Which fleets catch which ages. Here an age is an index into the sea, so it counts from 0.
part proofs/peaks, proofs/skipped_ages

import ./lanes { Row, row, width }
import ./stock
import ./treaty { Fleet }
import ./units

// A fleet's liking is 1 for the ages in `start..end`, and `others` for the rest.
pub data Gear { start: Size, end: Size, others: F32 } where start < end, 0.0 <= others <= 1.0

pub fn Gear.new(fleet: Fleet) -> Gear {
  others = units.fraction(fleet.other_ages_percent)
  Gear { start: fleet.ages.low - 1, end: fleet.ages.high, others }
}

// A fleet without one skips the ages that it doesn't prefer.
pub inline fn Gear.has_side_net(self) -> Bool { @others > 0.0 }

// Adds up each age's tons times the liking for it. A liking of 0 or 1 needs no multiplication.
pub inline fn Gear.available(self, sea: [Row]) -> Row {
  proved require @has_side_net() or stock.all_in_range(sea)

  claim @end <= sea.size
  claim @is_liked(result, sea, sea.size)

  var total = lanes.zeros
  if @has_side_net() {
    for tons in sea[..@start] { total = row(k => total[k] + tons[k] * @others) }
  }

  preferred = sea[@start..@end]
  proof if not @has_side_net() { other_ages_add_nothing(self, sea) }
  for i, tons in preferred {
    invariant @is_liked(total, sea, @start + i)

    total = row(k => total[k] + tons[k])
  }

  if @has_side_net() {
    for i, tons in sea[@end..] {
      invariant @is_liked(total, sea, @end + i)

      total = row(k => total[k] + tons[k] * @others)
    }
  }

  total
}

// A fleet has a main net for the ages that it prefers, and may have a side net for the rest.
pub type Net = Size

pub inline fn main_net(fleet: Size) -> Net { 2 * fleet }
pub inline fn side_net(fleet: Size) -> Net { 2 * fleet + 1 }
pub inline fn owner(net: Net) -> Size { net / 2 }

// A run of ages that meet the same nets, which are in the order of their fleets.
pub data Band {
  start: Size,
  end: Size,
  nets: List<Net>,
  is_peak: Bool,  // If not, there's a peak that every fleet likes at least as much.
}

pub fn bands(fleets: [Gear], ages: Size) -> List<Band> {
  claim are_bands(result, fleets, ages)

  var found = List<Band>(), start: Size = 0
  for end in 1..ages + 1 {
    invariant are_first_bands(found, fleets, start, ages)
      and start < end
      and (end <= ages or start == ages)
    invariant every gear in fleets {
      not (start < gear.start < end) and not (start < gear.end < end)
    }

    if end == ages or fleets.any(gear => gear.start == end or gear.end == end) {
      is_peak = fleets.any(gear => gear.start == start) and fleets.any(gear => gear.end == end)
      found.push(Band { start, end, nets: nets_at(start, fleets), is_peak })
      start = end
    }
  }

  found
}

fn nets_at(age: Size, fleets: [Gear]) -> List<Net> {
  claim are_nets_at(result, age, fleets)

  var nets = List<Net>()
  for fleet, gear in fleets {
    if gear.start <= age < gear.end {
      nets.push(main_net(fleet))
    } else if gear.has_side_net() {
      nets.push(side_net(fleet))
    }
  }

  nets
}

pub spec fn Gear.prefers(self, age: Int) -> Bool { @start <= age < @end }

pub spec fn Gear.times_liking(self, amount: F32, age: Int) -> F32 {
  if @prefers(age) { amount } else { amount * @others }
}

// None of the fleets in `first..end` has a net for this age.
pub spec fn all_skip(fleets: [Gear], first: Int, end: Int, age: Int) -> Bool {
  0 <= first <= end <= fleets.size and every fleet in first..end {
    not fleets[fleet].prefers(age) and not fleets[fleet].has_side_net()
  }
}

// The number of fleets that have had their turn once the first `count` nets are in.
pub spec fn fleets_before(nets: [Net], count: Int) -> Int {
  if 0 < count <= nets.size { nets[count - 1] / 2 + 1 } else { 0 }
}

pub spec fn is_next_net(nets: [Net], i: Int, age: Int, fleets: [Gear]) -> Bool {
  require 0 <= i < nets.size

  fleet = nets[i] / 2
  fleet < fleets.size
    and all_skip(fleets, fleets_before(nets, i), fleet, age)
    and if fleets[fleet].prefers(age) {
      nets[i] % 2 == 0
    } else {
      nets[i] % 2 == 1 and fleets[fleet].has_side_net()
    }
}

// Each fleet that can catch this age has its right net here, just once and in turn.
pub spec fn are_nets_at(nets: [Net], age: Int, fleets: [Gear]) -> Bool {
  opaque

  (every i in 0..nets.size { is_next_net(nets, i, age, fleets) })
    and all_skip(fleets, fleets_before(nets, nets.size), fleets.size, age)
}

// The number of ages in the first `count` bands.
pub spec fn ages_before(listed: [Band], count: Int) -> Int {
  if 0 < count <= listed.size { listed[count - 1].end } else { 0 }
}

// Every age is in just one band, which has the nets that it meets.
pub spec fn are_bands(listed: [Band], fleets: [Gear], ages: Int) -> Bool {
  are_first_bands(listed, fleets, ages, ages)
}

spec fn are_first_bands(listed: [Band], fleets: [Gear], ages: Int, last: Int) -> Bool {
  ages_before(listed, listed.size) == ages and every i, band in listed {
    band.start == ages_before(listed, i)
      and band.start < band.end <= ages
      and is_cut_right(band, fleets, last)
      and every age in band.start..band.end { are_nets_at(band.nets, age, fleets) }
  }
}

spec fn has_start(fleets: [Gear], age: Int) -> Bool {
  any gear in fleets { gear.start == age }
}

spec fn has_end(fleets: [Gear], age: Int) -> Bool {
  any gear in fleets { gear.end == age }
}

spec fn is_cut_right(band: Band, fleets: [Gear], last: Int) -> Bool {
  Band { start, end, is_peak, .. } = band
  is_peak == (has_start(fleets, start) and has_end(fleets, end))
    and (end == last or has_start(fleets, end) or has_end(fleets, end))
    and every gear in fleets {
      not (start < gear.start < end) and not (start < gear.end < end)
    }
}

// The plain sum of tons times liking, over the first `ages` ages in lane `k`.
pub spec fn Gear.liked(self, sea: [Row], k: Int, ages: Int) -> F32 {
  require 0 <= k < width, ages <= sea.size

  if ages <= 0 { return 0.0 }
  @liked(sea, k, ages - 1) + @times_liking(sea[ages - 1][k], ages - 1)
}

spec fn Gear.is_liked(self, total: Row, sea: [Row], ages: Int) -> Bool {
  ages <= sea.size and every k in 0..width { identical(total[k], @liked(sea, k, ages)) }
}
