import sim
import server/scenarios
import ./main { expected, output_for }
import ./plain
import ./samples { fixed, herring_for, rate, small_herring, with_bases, with_shares }
import ./treaty { Plan, RateRule }

fn payments(limit: TonsRow, tons: [Tons]) -> List<TonsRow> {
  var paid = List.filled(tons.size, lanes.no_tons)
  Bases(tons).pay(limit, edit paid)
  paid
}

fn pay_one(limit: Tons, tons: [Tons]) -> List<Tons> {
  payments([limit; width], tons).map(paid => paid[0])
}

test "a limit that covers the bases pays them in full" {
  expect pay_one(each(40, 41, units.max_tons), [10, 0, 30]) == [10, 0, 30]
  expect pay_one(each(0, 5), [0, 0]) == [0, 0]
}

test "a limit that's short of the bases is divided in proportion to them" {
  expect pay_one(39, [10, 0, 30]) == [10, 0, 29]
  expect pay_one(20, [10, 0, 30]) == [5, 0, 15]
  expect pay_one(0, [10, 0, 30]) == [0, 0, 0]
  expect pay_one(7, [0, 30, 0]) == [0, 7, 0]
  expect pay_one(100, [50, 50, 50]) == [33, 34, 33]
  expect pay_one(1, [0, 9, 9]) == [0, 1, 0]
}

test "many of the largest bases don't overflow" {
  expect pay_one(units.max_tons, [units.max_tons; 40]) == [25_000_000; 40]
}

test "each lane pays what the plain run does, and leaves the rest" (countries: u8) {
  tons = List.filled_by(countries % 12 + 1, _ => samples.any_base())
  bases = Bases(tons)
  var limit = lanes.no_tons
  for edit lane in limit {
    wanted = sim.one_of([0, bases.total - 1, bases.total, Sim.below(2 * bases.total + 2)])
    lane = u32(wanted.clamp(0, units.max_tons))
  }

  (rows, rest) = (payments(limit, tons), bases.rest_of(limit))
  for k in 0..width {
    expect rows.map(paid => paid[k]) == plain.pay_bases(limit[k], tons)
    expect rows.sum(paid => Int(paid[k])) + rest[k] == limit[k]
    for country, paid in rows { expect paid[k] <= tons[country] }
  }
}

test "base tons come out of a fixed limit before the shares do" with scenarios {
  var draft = herring_for(years: 8, futures: 200)
  traded = with_shares(fixed("Base for share", 120_000), [51, 42.5, 6.5])
  draft.proposals = [
    fixed("By shares", 120_000),
    with_bases(fixed("Island base", 120_000), [("Skerry Isles", 20_000)]),
    with_bases(traded, [("Skerry Isles", 30_000), ("Norland", 0)]),
  ]
  expect output_for(draft, each("", "--plain")) == expected("bases_fixed")
}

test "a future that's followed shows whole quotas, with their bases" with scenarios {
  var draft = small_herring(years: 6, futures: 3, seed: 6)
  steady = rate("Two bases", RateRule { percent: 15, max_change_percent: 20 })
  draft.proposals = [
    with_bases(steady, [("Skerry Isles", 25), ("Vestmark", 8)]),
    with_bases(fixed("Odd tons", 101), [("Norland", 1), ("Skerry Isles", 97)]),
  ]
  expect output_for(draft, "--follow 2") == expected("bases_followed")
}

test "a rate can have base tons, for several countries" with scenarios {
  var draft = small_herring(years: 10, futures: 200)
  traded = with_shares(rate("Base for share", RateRule { percent: 15 }), [51, 42.5, 6.5])
  averaged = rate("Two bases", RateRule { percent: 12, surveys_averaged: 2 })
  draft.proposals = [
    rate("By shares", RateRule { percent: 15 }),
    with_bases(traded, [("Skerry Isles", 30)]),
    with_bases(averaged, [("Skerry Isles", 15), ("Vestmark", 10)]),
  ]
  expect output_for(draft, each("", "--plain")) == expected("bases_rates")
}

test "base tons and a plan each add their own column" with scenarios {
  var draft = small_herring(years: 10, futures: 200)
  draft.terms.rebuilding = Plan { target_percent: 45, by_year: 6, min_chance_percent: 60 }
  draft.proposals = [
    rate("By shares", RateRule { percent: 10 }),
    with_bases(rate("Island base", RateRule { percent: 10 }), [("Skerry Isles", 20)]),
    with_bases(rate("More for all", RateRule { percent: 22 }), [("Skerry Isles", 20)]),
  ]
  expect output_for(draft, each("", "--plain")) == expected("bases_plan")
}

test "bases of nothing leave the briefing as it was" with scenarios {
  var draft = herring_for(years: 5, futures: 200, seed: 2027)
  draft.proposals = [
    with_bases(fixed("Empty", 120_000), []),
    with_bases(fixed("Zero", 100_001), [("Skerry Isles", 0)]),
  ]
  expect output_for(draft) == expected("bases_zero")
}
