import sim
import server/scenarios
import ./main { expected, output_for }
import ./plain
import ./samples { all_prefer, fixed, herring_for, in_halves, named, only, sliding, small_herring }
import ./treaty { CatchablePercent, Proposal, Range }
import ./units { Percent, Tons }

type SmallAge = Int where 1 <= it <= 3

data Trip { quota: Tons, from: SmallAge = 1, to: SmallAge = 3, others: Percent = 0 }
  where from <= to

data Aftermath { landed: List<Int>, left: List<F32> }

// Returns what each fleet lands in lane 0.
fn Fishery.fish_for(edit self, quotas: [Tons], edit sea: [Row]) -> (Landings, List<Tons>) {
  if @fish(edit sea, quotas.map(tons => [tons; width])) is :whole_quotas {
    return (:whole_quotas, copy quotas)
  }

  (:counted, List.filled_by(quotas.size, fleet => @landed(fleet, [quotas[fleet]; width])[0]))
}

fn season(tons_by_age: [Tons; 3], trips: [Trip], catchable: CatchablePercent = 75) -> Aftermath {
  season_in(tons_by_age.map(tons => F32(tons)), trips, catchable)
}

fn season_in(tons_by_age: [F32], trips: [Trip], catchable: CatchablePercent) -> Aftermath {
  biology = Biology {
    ..samples.herring().stock,
    oldest_age: 3,
    full_spawning_age: 3,
    catchable_percent: catchable,
  }

  fleets = trips.map(trip => Fleet {
    name: "boats",
    ages: Range { low: trip.from, high: trip.to },
    other_ages_percent: trip.others,
  })

  var fishery = Fishery(biology, fleets)
  var sea: List<Row> = tons_by_age.map(tons => [tons; width])
  (_, landings) = fishery.fish_for(trips.map(trip => trip.quota), edit sea)
  Aftermath { landed: landings.map(tons => Int(tons)), left: sea.map(tons => tons[0]) }
}

fn Aftermath.rounded(self) -> Aftermath {
  Aftermath { ..self, left: @left.map(tons => tons.round()) }
}

test "a fleet takes its quota from the ages that it prefers" {
  expect season([900, 300, 100], [Trip { quota: 100, from: 2 }]).rounded()
    == Aftermath { landed: [100], left: [900.0, 225.0, 75.0] }
  expect season([1000, 300, 100], [Trip { quota: 100, from: 2, others: 10 }]).rounded()
    == Aftermath { landed: [100], left: [980.0, 240.0, 80.0] }
}

test "a fleet whose ages are gone lands nothing, whatever its quota" {
  expect season([900, 0, 0], [Trip { quota: 500, from: 2 }])
    == Aftermath { landed: [0], left: [900.0, 0.0, 0.0] }
}

test "fleets that want the same scarce fish are cut back alike, in either order" {
  large = Trip { quota: 80, from: 3 }
  small = Trip { quota: 40, from: 3 }
  expect season([900, 0, 101], [large, small]).landed == [50, 25]
  expect season([900, 0, 101], [small, large]).landed == [25, 50]
}

test "a quota is filled to the ton when there's plenty" (sea: [Tons; 3], quota: Tons) {
  modest = min(Int(quota), sea.sum(tons => Int(tons)) / 2)
  expect season(sea, [Trip { quota: u32(modest) }]).landed == [modest]
}

test "the fleets together never land fish that aren't there" (
  sea: [Tons; 3],
  trips: List<Trip>,
  catchable: CatchablePercent,
) {
  expect_honest_season(sea, trips, catchable)
}

test "hundreds of fleets can share three tons" {
  expect_honest_season([0, 0, 3], List.filled(257, Trip { quota: 2 }), 1.01)
}

fn expect_honest_season(sea: [Tons; 3], trips: [Trip], catchable: CatchablePercent) {
  Aftermath { landed, left } = season(sea, trips, catchable)
  before = sea.sum(tons => Int(tons))
  expect landed.sum() <= before
  for fleet, trip in trips { expect landed[fleet] <= trip.quota }

  // What's landed has left the sea, and the uncatchable share hasn't, apart from rounding. Each
  // fleet rounds twice, as it's added to the demand and as its catch is subtracted.
  rounding = F32(trips.size + 4) * F32.epsilon()
  expect F64(landed.sum()) + left[0] + left[1] + left[2] <= F64(before) * (1.0 + rounding)
  for age, tons in sea {
    expect F32(tons) * (1.0 - rounding - units.fraction(catchable)) <= left[age] <= F32(tons)
  }
}

// Each age has anything from no fish, or the least that a float holds, to the most that's allowed.
fn any_sea() -> List<F32> {
  List.filled_by(3, _ => {
    most = sim.one_of([F32(1000), 0.0, 1e-42, 1e-19, 1e-6, 1.0, 1e6, 1e9, stock.max_age_tons])
    most * (F32(1 + Sim.below(100)) / 100.0)
  })
}

fn any_trips() -> List<Trip> {
  List.filled_by(1 + Sim.below(4), _ => {
    fleet = samples.any_fleet(100, oldest_age: 3)
    Trip {
      quota: u32(Sim.below(sim.one_of([3000, 2, 3_000_000, units.max_tons]) + 1)),
      from: fleet.ages.low,
      to: fleet.ages.high,
      others: fleet.other_ages_percent,
    }
  })
}

// The tons that a fleet wants of each age, which add up to its quota if it can catch anything.
fn Trip.wants(self, sea: [F32]) -> List<F64> {
  liked = List.filled_by(3, age => {
    F64(sea[age]) * if @from <= age + 1 <= @to { 1.0 } else { F64(@others.units) / 10_000.0 }
  })

  liked.map(tons => if tons > 0.0 { F64(@quota) * tons / liked.sum() } else { 0.0 })
}

// This allows for the fleets' aim, and for a thousand roundings of a 32-bit float.
fn slack(tons: F64) -> F64 { tons * 1e-4 + 1e-40 }

test "each age is divided in proportion to what the fleets want of it" (
  catchable: CatchablePercent,
) {
  for _ in 0..20 {
    (sea, trips) = (any_sea(), any_trips())
    Aftermath { landed, left } = season_in(sea, trips, catchable)
    wants = trips.map(trip => trip.wants(sea))
    var due = List.filled(trips.size, 0.0)
    for age, tons in sea {
      wanted = wants.sum(by_age => by_age[age])
      taken = min(wanted, F64(tons) * F64(catchable.units) / 10_000.0)
      expect (F64(tons) - taken - left[age]).abs() <= slack(tons)
      if wanted == 0.0 { continue }
      for fleet, by_age in wants { due[fleet] += taken * by_age[age] / wanted }
    }

    for fleet, tons in due {
      expect tons - slack(tons) - 1.0 <= F64(landed[fleet]) <= tons + slack(tons)
    }
  }
}

test "entering a fleet as several changes no catch or stock, but for rounding" (
  catchable: CatchablePercent,
) {
  for _ in 0..20 {
    (sea, trips) = (any_sea(), any_trips())
    last = trips.size - 1
    quotas = plain.split(trips[last].quota, samples.any_shares(2 + Sim.below(9)))
    parts = quotas.map(quota => Trip { ..trips[last], quota })
    whole = season_in(sea, trips, catchable)
    split = season_in(sea, trips[..last] + parts, catchable)
    for age, tons in sea {
      expect F64(split.left[age] - whole.left[age]).abs() <= slack(tons)
    }

    // Each part's landing is rounded down by itself.
    for fleet, tons in whole.landed {
      landings = if fleet < last { split.landed[fleet..fleet + 1] } else { split.landed[last..] }
      expect F64(landings.sum() - tons).abs() <= F64(landings.size) + slack(F64(tons))
    }
  }
}

// Fishes the same sea twice, the second time beside an empty lane, where any quota forces a count.
fn expect_count_agrees(tons_by_age: [F32], fleets: [Fleet], quotas: [Tons]) -> Landings {
  biology = Biology { ..samples.herring().stock, oldest_age: tons_by_age.size }
  var fishery = Fishery(biology, fleets)
  var sea: List<Row> = tons_by_age.map(tons => [tons; width])
  var patchy = sea.map(tons => row(k => if k == width - 1 { F32(0) } else { tons[k] }))

  (landings, landed) = fishery.fish_for(quotas, edit sea)
  forced: Landings = if quotas.any(tons => tons > 0) { :counted } else { landings }
  expect fishery.fish_for(quotas, edit patchy) == (forced, landed)
  expect patchy.map(tons => tons[0]) == sea.map(tons => tons[0])
  landings
}

test "counting the catch changes nothing, with up to 100 ages" (size: u8) {
  ages = sim.one_of([5, 20, 100])
  sea = List.filled_by(ages, _ => F32(Sim.below(1_000_000_000)) / 97.0)
  fleets = List.filled_by(size % 4 + 1, _ => samples.any_fleet(100, ages))
  _ = expect_count_agrees(sea, fleets, fleets.map(_ => Tons(u32(Sim.below(ages * 500_000)))))
}

test "a quota is filled even if every rounding goes against the fleet" {
  // Each old age is just over half of the sum's last place, so that it's always rounded up.
  sea = List.filled_by(100, age => if age == 0 { F32(1 << 30) } else { F32(64.01) })
  fleet = Fleet { name: "boats", ages: Range { low: 1, high: 100 } }
  expect expect_count_agrees(sea, [fleet], [540_000_000]) == :whole_quotas
}

test "a subnormal amount of fish isn't overdrawn" {
  sea = [F32(1000), 0.0, 0.0, 0.0, F32.from_bits(3)]
  fleets = List.filled(4, Fleet { name: "boats", ages: Range { low: 1, high: 5 } })
  expect expect_count_agrees(sea, fleets, [200, 200, 200, 200]) == :whole_quotas
}

test "the catches of a great many fleets are counted, even when there's plenty" {
  (count, landings) = each(
    (max_uncounted_fleets, Landings.whole_quotas),
    (max_uncounted_fleets + 1, Landings.counted),
  )
  fleets = List.filled(count, Fleet { name: "boats", ages: Range { low: 1, high: 1 } })
  sea = [F32(100_001), 0.0, 0.0, 0.0, 0.0]
  expect expect_count_agrees(sea, fleets, List.filled(count, Tons(8))) == landings
}

test "an empty sea is never taken for plenty" {
  expect season([0, 0, 0], [Trip { quota: each(0, 1, units.max_tons), others: each(0, 50) }])
    == Aftermath { landed: [0], left: [0.0, 0.0, 0.0] }
}

test "scarce fish are landed in proportion to the quotas" with scenarios {
  first_year = output_for(all_prefer(samples.herring(), 11), "--follow 1").lines()[2]
  expect first_year.words().list()[4..10].join(" ") == "171000 48480 142500 40400 66500 18853"
}

test "a fleet that's entered as two halves doesn't change a risk" with scenarios {
  draft = all_prefer(only(samples.herring(), ["One quarter"]), 12, other_ages_percent: 5)
  expect output_for(each(draft, in_halves(draft, "Norland"))).contains("One quarter         13.15%")
}

test "two halves land what the whole fleet does, but for rounding each down" with scenarios {
  var whole = all_prefer(small_herring(years: 4, futures: 1), 11)
  whole.proposals = [fixed("Status quo", 380)]
  (draft, saved) = each((whole, "whole"), (in_halves(whole, "Vestmark"), "halves"))
  expect output_for(draft, "--follow 1") == expected("{saved}_followed")
}

test "a stock that's fished to nothing still gets a briefing, in lanes or not" with scenarios {
  var draft = small_herring(years: 300, futures: 3)
  draft.proposals = [fixed("Everything", units.max_tons)]
  expect output_for(draft, "--follow 1").lines()[301].words().list().join(" ")
    == "300 0 0 1000000000 450000000 0 375000000 0 175000000 0 0.0%"
  expect output_for(draft).contains("Everything        100.00%   100.00%  TOO RISKY")
  expect output_for(draft) == output_for(draft, "--plain")
}

test "fleets that all run short of their fish get a briefing, in lanes or not" with scenarios {
  whole = all_prefer(small_herring(years: 25, futures: 200, seed: 13), 12, other_ages_percent: 5)
  var draft = in_halves(whole, "Norland")
  draft.proposals = [
    fixed("Status quo", 380),
    named(draft, "One quarter"),
    Proposal { ..named(draft, "Island deal"), rule: sliding("Island deal", 500, 1400).rule },
  ]
  expect output_for(draft, each("", "--plain")) == expected("halves")
}

// No fish lives to 60. East's fleet also catches the other ages, and West's doesn't.
test "a fleet whose preferred ages are empty wants its quota from the others" with scenarios {
  var draft = samples.pond()
  draft.terms = treaty.Terms { ..draft.terms, years: 3, futures: 1 }
  draft.stock = Biology {
    ..draft.stock,
    unfished_tons: Range { low: 1000, high: 1000 },
    natural_death_percent: Range { low: 90, high: 90 },
    growth_rate: Range { low: 10.0, high: 10.0 },
    steepness: Range { low: 0.8, high: 0.8 },
    oldest_age: 60,
    catchable_percent: 55.55,
  }

  draft = all_prefer(draft, 60)
  draft.countries[0].fleets[0].other_ages_percent = 5
  draft.proposals = [fixed("Within reach", 500), fixed("Out of reach", 2000)]
  expect output_for(draft, "--follow 1") == expected("empty_ages_followed")
}

test "a sea that's empty from the start gets a briefing" with scenarios {
  var draft = only(herring_for(years: 5, futures: 70), ["Status quo", "One quarter"])
  draft.stock.starting_percent = Range { low: 0, high: 0 }
  expect output_for(draft) == expected("empty_sea")
}
