// From any band there's a way to a peak on which no fleet stops preferring the ages: down to where
// some fleet's ages start, and then up to where some fleet's end.
part of gears

// Every fleet that prefers `age` also prefers `other`.
pub spec fn is_as_liked(fleets: [Gear], other: Int, age: Int) -> Bool {
  every gear in fleets { gear.prefers(other) or not gear.prefers(age) }
}

pub spec fn is_under_a_peak(listed: [Band], fleets: [Gear], age: Int) -> Bool {
  any band in listed { band.is_peak and is_as_liked(fleets, band.start, age) }
}

pub proof fn has_a_peak(listed: [Band], fleets: [Gear], ages: Int, age: Int, count: Int) {
  require are_bands(listed, fleets, ages),
    fleets.size > 0,
    every gear in fleets { gear.end <= ages }
  require 0 <= count <= listed.size, 0 <= age < ages_before(listed, count)
  decreases count

  claim is_under_a_peak(listed, fleets, age)

  start = listed[count - 1].start
  if age < start {
    has_a_peak(listed, fleets, ages, age, count - 1)
  } else if start == 0 or has_start(fleets, start) {
    climbs_to_a_peak(listed, fleets, ages, count - 1)
  } else {
    has_a_peak(listed, fleets, ages, start - 1, count - 1)
  }
}

proof fn climbs_to_a_peak(listed: [Band], fleets: [Gear], ages: Int, i: Int) {
  require are_bands(listed, fleets, ages),
    fleets.size > 0,
    every gear in fleets { gear.end <= ages }
  require 0 <= i < listed.size, listed[i].start == 0 or has_start(fleets, listed[i].start)
  decreases listed.size - i

  claim is_under_a_peak(listed, fleets, listed[i].start)

  band = listed[i]
  if band.is_peak { return }
  climbs_to_a_peak(listed, fleets, ages, i + 1)
}
