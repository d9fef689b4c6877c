// Which fleets catch which ages. Here an age is an index into the sea, so it counts from 0.
import ./lanes { Row, row }
import ./treaty { Fleet }
import ./units

// A fleet's liking is 1 for the ages in `start..end`, and `others` for the rest.
pub data Gear { start: Size, end: Size, others: F32, has_side_net: Bool = true }
  where start < end, has_side_net or others == 0.0

// Ages with a liking of 0 are skipped.
pub fn Gear.new(fleet: Fleet) -> Gear {
  others = units.fraction(fleet.other_ages_percent)
  Gear { start: fleet.ages.low - 1, end: fleet.ages.high, others, has_side_net: others > 0.0 }
}

// Adds up each age's tons times the liking for it. A liking of 0 or 1 needs no multiplication.
pub inline fn Gear.available(self, sea: [Row]) -> Row {
  var total = lanes.zeros
  if @has_side_net {
    for tons in sea[..@start] { total = row(k => total[k] + tons[k] * @others) }
  }

  for tons in sea[@start..@end] { total = row(k => total[k] + tons[k]) }
  if @has_side_net {
    for tons in sea[@end..] { total = row(k => total[k] + tons[k] * @others) }
  }

  total
}

// A fleet has a main net for the ages that it prefers, and may have a side net for the rest.
pub type Net = Size

pub inline fn main_net(fleet: Size) -> Net { 2 * fleet }
pub inline fn side_net(fleet: Size) -> Net { 2 * fleet + 1 }
pub inline fn owner(net: Net) -> Size { net / 2 }

// A run of ages that meet the same nets, which are in the order of their fleets.
pub data Band {
  start: Size,
  end: Size,
  nets: List<Net>,
  is_peak: Bool,  // If not, there's a peak that every fleet likes at least as much.
}

pub fn bands(fleets: [Gear], ages: Size) -> List<Band> {
  var found = List<Band>(), start: Size = 0
  for end in 1..=ages {
    if end == ages or fleets.any(gear => gear.start == end or gear.end == end) {
      is_peak = fleets.any(gear => gear.start == start) and fleets.any(gear => gear.end == end)
      found.push(Band { start, end, nets: nets_at(start, fleets), is_peak })
      start = end
    }
  }

  found
}

fn nets_at(age: Size, fleets: [Gear]) -> List<Net> {
  var nets = List<Net>()
  for fleet, gear in fleets {
    if gear.start <= age < gear.end {
      nets.push(main_net(fleet))
    } else if gear.has_side_net {
      nets.push(side_net(fleet))
    }
  }

  nets
}
