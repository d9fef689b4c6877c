// Why `has_plenty` needn't look at every age, and `haul_freely` needn't limit each haul.
part of fishing

spec fn is_total(total: Row, fleets: Int, model: Seasons) -> Bool {
  every k in 0..width { identical(total[k], model.lane(k).total_effort(fleets)) }
}

spec fn may_have_plenty(model: Seasons) -> Bool {
  model.fleets.size <= max_uncounted_fleets
    and (every gear in model.fleets { gear.end <= model.sea.size })
    and are_in_range(model)
}

spec fn all_have_plenty(model: Seasons) -> Bool {
  opaque

  every k in 0..width { model.lane(k).has_plenty() }
}

spec fn is_within_reach(model: Seasons, age: Int) -> Bool {
  every k in 0..width {
    model.lane(k).demand(age, model.fleets.size) <= model.catchable
  }
}

proof fn small_total_is_plenty(model: Seasons) {
  require may_have_plenty(model)
  require every k in 0..width {
    model.lane(k).total_effort(model.fleets.size) <= model.catchable
  }

  claim all_have_plenty(model)

  prove every age in 0..model.sea.size, k in 0..width {
    model.lane(k).demand(age, model.fleets.size) <= model.catchable
  } by {
    season_model.demand_is_within_effort(model.lane(k), age, model.fleets.size)
  }
}

proof fn low_peaks_are_plenty(model: Seasons, bands: [Band]) {
  require may_have_plenty(model), gears.are_bands(bands, model.fleets, model.sea.size)
  require every band in bands { not band.is_peak or is_within_reach(model, band.start) }

  claim all_have_plenty(model)

  fleets = model.fleets
  prove every age in 0..model.sea.size, k in 0..width {
    model.lane(k).demand(age, fleets.size) <= model.catchable
  } by {
    if fleets.size > 0 {
      gears.has_a_peak(bands, fleets, model.sea.size, age, bands.size)
    }

    if bands.first_where(band => band.is_peak and gears.is_as_liked(fleets, band.start, age))
        is some(peak) {
      season_model.demand_is_within_peak(model.lane(k), age, peak.start, fleets.size)
    }
  }
}

// What's left of `tons` if each of the first `count` nets takes all that it tries to.
spec fn less_hauls(tons: F32, efforts: [Row], nets: [Net], count: Int, k: Int) -> F32 {
  require count <= nets.size, 0 <= k < width

  if count <= 0 { return tons }
  effort = efforts.get(nets[count - 1]) else lanes.zeros
  less_hauls(tons, efforts, nets, count - 1, k) - effort[k] * tons
}

proof fn free_hauls_leave_the_same(model: Seasons, efforts: [Row], nets: [Net], age: Int, k: Int) {
  require all_have_plenty(model), are_cast(model, efforts, nets, age), 0 <= k < width

  spec left = less_hauls(model.lane(k).tons(age), efforts, nets, nets.size, k)
  claim identical(at_least_none(left), model.lane(k).left(age, model.fleets.size))

  first_hauls_leave_the_same(model, efforts, nets, age, k, nets.size)
  no_more_nets(model, efforts, nets, age)
}

proof fn first_hauls_leave_the_same(
  model: Seasons,
  efforts: [Row],
  nets: [Net],
  age: Int,
  k: Int,
  count: Int,
) {
  require all_have_plenty(model), are_cast(model, efforts, nets, age)
  require 0 <= k < width, 0 <= count <= nets.size

  spec left = less_hauls(model.lane(k).tons(age), efforts, nets, count, k)
  claim identical(at_least_none(left), model.lane(k).left(age, fleets_before(nets, count)))

  s = model.lane(k)
  if count == 0 { return }
  fleet = nets[count - 1] / 2
  first_hauls_leave_the_same(model, efforts, nets, age, k, count - 1)
  next_net(model, efforts, nets, age, count - 1)
  season_model.share_is_in_range(s, fleet, age)
  season_model.takes_only_what_is_there(s, fleet, age)
  limit_can_wait(
    less_hauls(s.tons(age), efforts, nets, count - 1, k),
    s.wanted_share(fleet, age) * s.tons(age),
  )
}

proof fn limit_can_wait(left: F32, haul: F32) {
  spec there = at_least_none(left)

  require haul >= 0.0, there <= stock.max_age_tons

  claim identical(at_least_none(left - haul), there - season_model.lesser(haul, there))
}
