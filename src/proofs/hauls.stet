// Ties the rows, bands and nets to the model, which has one future, age and fleet at a time.
part of fishing

spec fn Fishery.is_set_for(self, model: Seasons) -> Bool {
  identical(model.fleets, @fleets)
    and identical(model.catchable, @catchable_share)
    and model.sea.size == @ages
    and are_efforts(@efforts, @fleets.size, model)
}

spec fn are_in_range(model: Seasons) -> Bool {
  every k in 0..width { model.lane(k).is_in_range() }
}

// The first `fleets` fleets have their efforts.
spec fn are_efforts(efforts: [Row], fleets: Int, model: Seasons) -> Bool {
  efforts.size == 2 * model.fleets.size
    and fleets <= model.fleets.size
    and every fleet in 0..fleets, k in 0..width {
      (gear, effort) = (model.fleets[fleet], model.lane(k).effort(fleet))
      identical(efforts[2 * fleet][k], effort)
        and if gear.has_side_net() { identical(efforts[2 * fleet + 1][k], effort * gear.others) }
    }
}

// These are the nets that an age meets, with the model's efforts.
spec fn are_cast(model: Seasons, efforts: [Row], nets: [Net], age: Int) -> Bool {
  opaque

  claim if result { 0 <= age < model.sea.size }

  0 <= age < model.sea.size
    and are_in_range(model)
    and are_efforts(efforts, model.fleets.size, model)
    and gears.are_nets_at(nets, age, model.fleets)
}

spec fn is_left(tons: Row, age: Int, fleets: Int, model: Seasons) -> Bool {
  every k in 0..width { identical(tons[k], model.lane(k).left(age, fleets)) }
}

// The first `ages` ages have been fished, and the rest are untouched.
spec fn are_left(sea: [Row], ages: Int, model: Seasons) -> Bool {
  sea.size == model.sea.size and every age, tons in sea {
    if age < ages {
      is_left(tons, age, model.fleets.size, model)
    } else {
      identical(tons, model.sea[age])
    }
  }
}

spec fn are_caught(catches: [Row], ages: Int, model: Seasons) -> Bool {
  catches.size == model.fleets.size and every fleet in 0..catches.size, k in 0..width {
    identical(catches[fleet][k], model.lane(k).caught(fleet, ages))
  }
}

// The first `fleets` fleets have fished `age`, and all have fished the younger ones.
spec fn are_partly_caught(catches: [Row], age: Int, fleets: Int, model: Seasons) -> Bool {
  catches.size == model.fleets.size and every fleet in 0..catches.size, k in 0..width {
    identical(
      catches[fleet][k],
      model.lane(k).caught(fleet, if fleet < fleets { age + 1 } else { age }),
    )
  }
}

// The total effort of the first `count` nets.
spec fn summed(efforts: [Row], nets: [Net], count: Int, k: Int) -> F32 {
  require count <= nets.size, 0 <= k < width

  if count <= 0 { return 0.0 }
  summed(efforts, nets, count - 1, k) + (efforts.get(nets[count - 1]) else lanes.zeros)[k]
}

proof fn next_net(model: Seasons, efforts: [Row], nets: [Net], age: Int, i: Int) {
  require are_cast(model, efforts, nets, age), 0 <= i < nets.size

  claim nets[i] < efforts.size and fleets_before(nets, i) <= nets[i] / 2
  claim every k in 0..width {
    model.lane(k).are_idle(fleets_before(nets, i), nets[i] / 2, age)
  } by {
    season_model.skipped_fleets_are_idle(model.lane(k), fleets_before(nets, i), nets[i] / 2, age)
  }

  claim every k in 0..width {
    identical(efforts[nets[i]][k], model.lane(k).wanted_share(nets[i] / 2, age))
  }
}

proof fn no_more_nets(model: Seasons, efforts: [Row], nets: [Net], age: Int) {
  require are_cast(model, efforts, nets, age)

  spec first = fleets_before(nets, nets.size)
  claim every k in 0..width { model.lane(k).are_idle(first, model.fleets.size, age) } by {
    season_model.skipped_fleets_are_idle(model.lane(k), first, model.fleets.size, age)
  }
}

proof fn nets_make_demand(model: Seasons, efforts: [Row], nets: [Net], age: Int, k: Int) {
  require are_cast(model, efforts, nets, age), 0 <= k < width

  claim identical(summed(efforts, nets, nets.size, k), model.lane(k).demand(age, model.fleets.size))

  first_nets_make_demand(model, efforts, nets, age, k, nets.size)
  no_more_nets(model, efforts, nets, age)
}

proof fn first_nets_make_demand(
  model: Seasons,
  efforts: [Row],
  nets: [Net],
  age: Int,
  k: Int,
  count: Int,
) {
  require are_cast(model, efforts, nets, age), 0 <= k < width, 0 <= count <= nets.size

  claim identical(
    summed(efforts, nets, count, k),
    model.lane(k).demand(age, fleets_before(nets, count)),
  )

  if count > 0 {
    first_nets_make_demand(model, efforts, nets, age, k, count - 1)
    next_net(model, efforts, nets, age, count - 1)
  }
}

proof fn nothing_left_is_negative(sea: [Row], model: Seasons) {
  require are_left(sea, sea.size, model)

  claim if none_overdrawn(model.sea) { none_overdrawn(sea) }

  prove every age in 0..sea.size, k in 0..width {
    model.sea[age][k] < 0.0 or not (sea[age][k] < 0.0)
  } by {
    season_model.never_leaves_less_than_none(model.lane(k), age, model.fleets.size)
  }
}
