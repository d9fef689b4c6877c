// The true stock: how fish grow, die and breed. Each list has an item for each age from 1 up, and
// the last is for all that are at least the oldest age.
import ./futures { Futures }
import ./lanes { Row, row, width }
import ./treaty { Biology }

// Less than this is no fish at all. Without it a ruined stock would dwindle into subnormal floats,
// which are many times slower.
const trace_tons = 1e-20

// No real stock comes near this, and a hundred such ages still add up to far less than the largest
// float. But at a steepness of 0.2 nothing limits the young, and good years can pass any number.
pub const max_age_tons: F32 = 1e24

// A NaN isn't an amount, and nor is -0.
pub spec fn is_amount(tons: F32) -> Bool { tons > 0.0 or identical(tons, F32(0)) }

pub spec fn is_in_range(tons: F32) -> Bool { is_amount(tons) and tons <= max_age_tons }

// The fishing shortcuts are only right for such a sea.
pub spec fn all_in_range(sea: [Row]) -> Bool {
  every age in 0..sea.size, k in 0..width { is_in_range(sea[age][k]) }
}

spec fn none_negative(sea: [Row]) -> Bool {
  every age in 0..sea.size, k in 0..width { is_amount(sea[age][k]) or sea[age][k].is_nan() }
}

pub type Stock {
  pub tons_by_age: List<Row>,
  yearly_factor: List<Row>,  // what a ton of fish becomes in a year, by growing and by dying
  maturity: Maturity,
  unfished_tons: Row,
  unfished_young: Row,
  steepness: Row,

  // These are as the year began, before any fishing.
  pub readonly spawners: Row,
  pub readonly spawner_share: Row,  // of the unfished stock's
  pub readonly is_in_range: Bool,
} where unfished_tons.all(tons => tons >= 1.0)

// The share that spawns at each age below the full spawning age. All older fish spawn.
type Maturity { shares: List<F32> }
  claim every share in @shares { share >= 0.0 }

// The stock starts with the mix of ages that it would have if it were never fished.
pub simd fn Stock.new(biology: Biology, drawn: Futures) -> Stock {
  claim if result.is_in_range { all_in_range(result.tons_by_age) }

  maturity = Maturity(biology)
  yearly_factor = yearly_factors(biology.oldest_age, drawn)

  // This is the stock that one ton of young each year would build up.
  var tons_by_age: List<Row> = [[1.0; width]]
  oldest = biology.oldest_age - 1
  for i in 0..oldest {
    tons_by_age.push(row(k => tons_by_age[i][k] * yearly_factor[i][k]))
  }

  tons_by_age[oldest] = row(k => tons_by_age[oldest][k] / drawn.natural_death[k])

  spawners_per_young = maturity.spawners_in(tons_by_age)
  unfished_young = row(k => drawn.unfished_tons[k] / spawners_per_young[k])
  for edit tons in tons_by_age {
    tons = row(k => tons[k] * unfished_young[k] * drawn.starting_share[k])
  }

  spawners = maturity.spawners_in(tons_by_age)
  Stock {
    is_in_range: tons_by_age.all(
      tons => lanes.all(k => ((tons[k] > 0.0) | (tons[k].bits() == 0)) & (tons[k] <= max_age_tons))
    ),
    tons_by_age,
    yearly_factor,
    maturity,
    unfished_tons: drawn.unfished_tons,
    unfished_young,
    steepness: drawn.steepness,
    spawners,
    spawner_share: row(k => spawners[k] / drawn.unfished_tons[k]),
  }
}

// Ages the fish by a year, and adds the young of the year's spawners.
pub simd fn Stock.pass_year(edit self, luck: Row) {
  claim if @is_in_range { all_in_range(@tons_by_age) }
  claim if @is_in_range {
    every k in 0..width { @spawner_share[k] >= 0.0 }
  }

  var arriving =
    row(k => @unfished_young[k] * young_share(@spawner_share[k], @steepness[k]) * luck[k])
  oldest = @tons_by_age.size - 1
  for i, edit tons in @tons_by_age[..oldest] {
    invariant none_negative(@tons_by_age[..i])

    leaving = row(k => tons[k] * @yearly_factor[i][k])
    tons = without_traces(arriving)
    arriving = leaving
  }

  edit elders = @tons_by_age[oldest]
  elders = without_traces(row(k => arriving[k] + elders[k] * @yearly_factor[oldest][k]))
  @spawners = @maturity.spawners_in(@tons_by_age)
  @spawner_share = row(k => @spawners[k] / @unfished_tons[k])

  // The spawners already have all of the older ages, which saves adding those again.
  all_ages = add_up(@spawners, @tons_by_age[..@maturity.shares.size])
  @is_in_range = lanes.all(k => all_ages[k] <= max_age_tons)
}

inline fn without_traces(tons: Row) -> Row {
  row(k => if tons[k] < trace_tons { 0.0 } else { tons[k] })
}

// This is the Beverton-Holt curve, in shares of the unfished stock's spawners and young.
inline fn young_share(spawner_share: F32, steepness: F32) -> F32 {
  4.0 * steepness * spawner_share / (1.0 - steepness + (5.0 * steepness - 1.0) * spawner_share)
}

// It rises in even steps, from none in the year before the first spawning age.
fn Maturity.new(biology: Biology) -> Maturity {
  Biology { first_spawning_age: first, full_spawning_age: full, .. } = biology
  shares = List.filled_by(full - 1, i => F32(max(i + 2 - first, 0)) / F32(full - first + 1))
  Maturity { shares }
}

inline fn Maturity.spawners_in(self, tons_by_age: [Row]) -> Row {
  claim if none_negative(tons_by_age) { covers(result, tons_by_age[@shares.size..]) }

  var total = lanes.zeros
  for i, share in @shares {
    invariant if none_negative(tons_by_age) { covers(total, []) }

    tons = tons_by_age[i]
    total = row(k => total[k] + tons[k] * share)
  }

  add_up(total, tons_by_age[@shares.size..])
}

inline fn add_up(start: Row, ages: [Row]) -> Row {
  spec are_amounts = none_negative([start]) and none_negative(ages)
  claim if are_amounts { covers(result, [start]) and covers(result, ages) }

  var total = start
  for age, tons in ages {
    invariant if are_amounts { covers(total, [start]) and covers(total, ages[..age]) }

    total = row(k => total[k] + tons[k])
  }

  total
}

// Wherever the total is in range, so are its parts.
spec fn covers(total: Row, parts: [Row]) -> Bool {
  none_negative([total]) and every k in 0..width {
    if total[k] <= max_age_tons {
      every part in parts { part[k] <= max_age_tons }
    }
  }
}

inline fn yearly_factors(oldest_age: Int, drawn: Futures) -> List<Row> {
  survival = row(k => 1.0 - drawn.natural_death[k])
  var factors = List<Row>(), weight = weight_at(1, drawn.growth_rate)
  for age in 2..=oldest_age {
    grown = weight_at(age, drawn.growth_rate)
    factors.push(row(k => survival[k] * grown[k] / weight[k]))
    weight = grown
  }

  factors.push(survival)  // The oldest fish have stopped growing.
  factors
}

// This is von Bertalanffy's curve, as a share of a full-grown fish's weight.
inline fn weight_at(age: Int, growth_rate: Row) -> Row {
  length = row(k => 1.0 - (-growth_rate[k] * F32(age)).exp())
  row(k => length[k] * length[k] * length[k])
}
