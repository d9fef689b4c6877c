import ./lanes { width }
import ./samples

// Half of these fish die each year, and their lengths at ages 1 to 3 are 1/2, 3/4 and 7/8.
fn small_stock(starting_share: F32) -> Stock {
  Stock(
    Biology {
      ..samples.herring().stock,
      oldest_age: 3,
      first_spawning_age: 2,
      full_spawning_age: 3,
    },
    Futures {
      unfished_tons: [902.0; width],
      starting_share: [starting_share; width],
      natural_death: [0.5; width],
      growth_rate: [F32(2).ln(); width],
      steepness: [0.75; width],
      years: [],
    },
  )
}

fn Stock.wait(edit self, years: Int, luck: F32 = 1.0) {
  for _ in 0..years { @pass_year([luck; width]) }
}

fn Stock.has_about(self, expected: [F32; 3]) -> Bool {
  every i in 0..3 { @tons_by_age[i][0].is_near(expected[i], 0.01) }
}

test "an unfished stock has the ages worked out by hand, and keeps them" {
  var fish = small_stock(1.0)
  fish.wait(each(0, 1, 50))
  expect fish.has_about([256.0, 432.0, 686.0])
  expect fish.spawners[0].is_near(902.0, 0.01)
}

test "steepness is the share of the young that a fifth of the spawners have" {
  var fish = small_stock(0.2)
  fish.wait(1)
  expect fish.has_about([192.0, 86.4, 137.2])
}

test "a good spawning year moves up through the ages" {
  var fish = small_stock(1.0)
  fish.wait(1, luck: 2.0)
  fish.wait(1)
  expect fish.has_about([256.0, 864.0, 686.0])
}

test "a depleted stock recovers if it's left alone" {
  var fish = small_stock(0.01)
  fish.wait(100)
  expect fish.has_about([256.0, 432.0, 686.0])
}

test "a stock that can't breed dies out, and doesn't come back" {
  var fish = small_stock(1.0)
  fish.wait(100, luck: 0.0)
  fish.wait(100)
  expect fish.tons_by_age.all(tons => tons == lanes.zeros)
}

test "a stock is out of range once any age in any lane is, even one that doesn't spawn" {
  var fish = small_stock(1.0), luck: Row = [1.0; width]
  expect fish.is_in_range
  fish.pass_year(luck)
  expect fish.is_in_range

  luck[each(0, 37, width - 1)] = each(F32(1e23), F32.infinity(), F32.nan())
  fish.pass_year(luck)
  fish.wait(each(0, 1, 2))
  expect not fish.is_in_range
}

test "a stock can start out of range" {
  expect not small_stock(each(F32(-1), 1e23, F32.nan())).is_in_range
}
