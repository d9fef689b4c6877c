import sim
import ./plain
import ./samples

fn payments(limit: TonsRow, tons: [Tons]) -> List<TonsRow> {
  var paid = List.filled(tons.size, lanes.no_tons)
  Bases(tons).pay(limit, edit paid)
  paid
}

fn pay_one(limit: Tons, tons: [Tons]) -> List<Tons> {
  payments([limit; width], tons).map(paid => paid[0])
}

test "a limit that covers the bases pays them in full" {
  expect pay_one(each(40, 41, units.max_tons), [10, 0, 30]) == [10, 0, 30]
  expect pay_one(each(0, 5), [0, 0]) == [0, 0]
}

test "a limit that's short of the bases is divided in proportion to them" {
  expect pay_one(39, [10, 0, 30]) == [10, 0, 29]
  expect pay_one(20, [10, 0, 30]) == [5, 0, 15]
  expect pay_one(0, [10, 0, 30]) == [0, 0, 0]
  expect pay_one(7, [0, 30, 0]) == [0, 7, 0]
  expect pay_one(100, [50, 50, 50]) == [33, 34, 33]
  expect pay_one(1, [0, 9, 9]) == [0, 1, 0]
}

test "many of the largest bases don't overflow" {
  expect pay_one(units.max_tons, [units.max_tons; 40]) == [25_000_000; 40]
}

test "each lane pays what the plain run does, and leaves the rest" (countries: u8) {
  tons = List.filled_by(countries % 12 + 1, _ => samples.any_base())
  bases = Bases(tons)
  var limit = lanes.no_tons
  for edit lane in limit {
    wanted = sim.one_of([0, bases.total - 1, bases.total, Sim.below(2 * bases.total + 2)])
    lane = u32(wanted.clamp(0, units.max_tons))
  }

  (rows, rest) = (payments(limit, tons), bases.rest_of(limit))
  for k in 0..width {
    expect rows.map(paid => paid[k]) == plain.pay_bases(limit[k], tons)
    expect rows.sum(paid => Int(paid[k])) + rest[k] == limit[k]
    for country, paid in rows { expect paid[k] <= tons[country] }
  }
}
