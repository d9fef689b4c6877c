// The plain run: one future at a time, with no vectors. It's what the lanes are checked against, so
// it mustn't share their code. Its floats are worked out in the same order, to agree to the last
// bit.
import math { tau }
import random
import ./bases { paid_to }
import ./logbook { Year }
import ./outcome { Outcome, Prospect, Runaway }
import ./quotas { due_to }
import ./rebuilding { Recovery }
import ./treaty { Biology, Fleet, Proposal, RateRule, Rule, Terms, Treaty }
import ./units { BasisPoints, Hundredths, Percent, Tons, fraction }

pub fn run(draft: Treaty) -> List<Outcome> {
  draft.proposals.map(proposal => try_proposal(draft, proposal))
}

// One country's catches, with each future's yearly average.
type Ledger { tons: i128 = 0, early_tons: i128 = 0, lean_years: Int = 0, averages: List<u32> = [] }

fn try_proposal(draft: Treaty, proposal: Proposal) -> Outcome {
  terms = draft.terms
  var collapses = 0, total_short_years = 0, ledgers = List.filled(draft.countries.size, Ledger {})
  var on_target = List<Size>()
  if terms.rebuilding is not none { on_target.grow_to(terms.years, 0) }
  owed = draft.bases_under(proposal).sum(base => Int(base))
  for future in 0..terms.futures {
    years = follow(draft, proposal, future)
    collapses += Int(has_collapsed(years, terms))
    total_short_years += years.count(year => year.limit < owed)
    if terms.rebuilding is some(plan) {
      target = fraction(plan.target_percent)
      for index, year in years { on_target[index] += Int(year.ending_share >= target) }
    }

    for country, edit ledger in ledgers {
      catches = years.map(year => Int(year.catches[country]))
      ledger.tons += catches.sum()
      if terms.rebuilding is some(plan) { ledger.early_tons += catches[..plan.by_year].sum() }
      ledger.lean_years += catches.count(tons => tons < draft.countries[country].lean_below_tons)
      ledger.averages.push(u32(nearest(catches.sum(), terms.years)))
    }
  }

  Outcome {
    futures: terms.futures,
    collapses,
    recovery: terms.rebuilding.map(plan => Recovery {
      deadline: plan.by_year,
      on_target,
      early_tons: ledgers.map(ledger => nearest(ledger.early_tons, terms.futures * plan.by_year)),
    }),
    short_years: Hundredths.units(nearest(total_short_years * 100, terms.futures)),
    prospects: ledgers.map(ledger => ledger.prospect(terms)),
  }
}

fn has_collapsed(years: [Year<F32, Tons>], terms: Terms) -> Bool {
  for index, year in years {
    var level = terms.collapse_below_percent
    if terms.rebuilding is some(plan) and index + 1 < plan.by_year {
      level = plan.floor_percent else level
    }

    if year.ending_share < fraction(level) { return true }
  }

  false
}

fn Ledger.prospect(self, terms: Terms) -> Prospect {
  ranked = @averages.sorted()
  tenth = (ranked.size - 1) / 10
  Prospect {
    average_tons: nearest(@tons, terms.futures * terms.years),
    poor_tons: ranked[tenth],
    good_tons: ranked[ranked.size - 1 - tenth],
    lean_years: Hundredths.units(nearest(@lean_years * 100, terms.futures)),
  }
}

fn nearest(total: i128, count: Int) -> Int { Int((total + count / 2) / count) }

pub fn follow(draft: Treaty, proposal: Proposal, future: Size) -> List<Year<F32, Tons>> {
  biology = draft.stock
  var die = Die(draft.terms.seed, future)
  var stock = draw_stock(biology, edit die)
  bias = die.between(draft.survey.bias.low, draft.survey.bias.high)
  (bases, shares) = (draft.bases_under(proposal), draft.shares_under(proposal))

  var years = List<Year<F32, Tons>>(), surveys = List<F32>()
  var limit: Tons = 0, conditions: F32 = 0.0
  for year in 0..draft.terms.years {
    (change, miscount) = die.normal_pair()
    kept: F32 = if year == 0 { 0.0 } else { biology.spawning_persistence }
    conditions = kept * conditions + (1.0 - kept * kept).sqrt() * change

    spawners = spawning_tons(biology, stock.sea)
    surveyed = spawners * (bias * lognormal(miscount, draft.survey.noise))
    surveys.push(surveyed)
    limit = next_limit(proposal.rule, surveys, limit)
    quotas = national_quotas(limit, bases, shares)
    catches = fish(draft, quotas, edit stock.sea)
    stock.pass_year(spawners, lognormal(conditions, biology.spawning_noise))
    if not is_in_range(biology, stock.sea) { fail Runaway {} }
    ending_share = spawning_tons(biology, stock.sea) / stock.unfished
    years.push(Year { spawners, surveyed, limit, quotas, catches, ending_share })
  }

  years
}

type Die { a: u32, b: u32, c: u32, d: u32 }

fn Die.new(seed: Int, future: Size) -> Die {
  var source = random.stream(seed, future)
  words = List.filled_by(4, _ => u32.wrap(source.next()))
  Die { a: words[0] | 1, b: words[1], c: words[2], d: words[3] }
}

fn Die.between(edit self, low: F32, high: F32) -> F32 {
  word = (@a +% @d).rotate_left(7) +% @a
  shifted = @b <<% 9
  @c ^= @a
  @d ^= @b
  @b ^= @c
  @a ^= @d
  @c ^= shifted
  @d = @d.rotate_left(11)
  low + (high - low) * (F32(word / 256 + 1) / 16_777_216.0)
}

fn Die.normal_pair(edit self) -> (F32, F32) {
  radius = (-2.0 * @between(0.0, 1.0).ln()).sqrt()
  angle = @between(0.0, tau)
  (radius * angle.cos(), radius * angle.sin())
}

fn lognormal(normal: F32, noise: F32) -> F32 { (noise * normal - 0.5 * noise * noise).exp() }

type Stock {
  sea: List<F32>,
  factors: List<F32>,
  unfished: F32,
  unfished_young: F32,
  steepness: F32,
}

fn draw_stock(biology: Biology, edit die: Die) -> Stock {
  unfished = die.between(F32(biology.unfished_tons.low), F32(biology.unfished_tons.high))
  Biology { starting_percent: starts, natural_death_percent: deaths, .. } = biology
  start = die.between(fraction(starts.low), fraction(starts.high))
  death = die.between(fraction(deaths.low), fraction(deaths.high))
  growth = die.between(biology.growth_rate.low, biology.growth_rate.high)
  steepness = die.between(biology.steepness.low, biology.steepness.high)

  var factors = List<F32>(), per_young: List<F32> = [1.0]
  for age in 1..biology.oldest_age {
    factor = (1.0 - death) * weight(age + 1, growth) / weight(age, growth)
    factors.push(factor)
    per_young.push(per_young[age - 1] * factor)
  }

  factors.push(1.0 - death)
  per_young[biology.oldest_age - 1] /= death
  unfished_young = unfished / spawning_tons(biology, per_young)
  sea = per_young.map(tons => tons * unfished_young * start)
  Stock { sea, factors, unfished, unfished_young, steepness }
}

fn weight(age: Int, growth: F32) -> F32 {
  length = 1.0 - (-growth * F32(age)).exp()
  length * length * length
}

fn spawning_tons(biology: Biology, sea: [F32]) -> F32 {
  Biology { first_spawning_age: first, full_spawning_age: full, .. } = biology
  var total: F32 = 0.0
  for age in 1..=sea.size {
    mature = if age < full { F32(max(age - first + 1, 0)) / F32(full - first + 1) } else { 1.0 }
    total += sea[age - 1] * mature
  }

  total
}

// Like the lanes, this counts the spawners among the younger ages twice.
fn is_in_range(biology: Biology, sea: [F32]) -> Bool {
  var total = spawning_tons(biology, sea)
  for tons in sea[..biology.full_spawning_age - 1] { total += tons }
  total <= 1e24
}

fn Stock.pass_year(edit self, spawners: F32, luck: F32) {
  share = spawners / @unfished
  young = 4.0 * @steepness * share / (1.0 - @steepness + (5.0 * @steepness - 1.0) * share)
  var next = List.filled(@sea.size, F32(0))
  next[0] = @unfished_young * young * luck
  for i, tons in @sea { next[min(i + 1, next.size - 1)] += tons * @factors[i] }
  @sea = next.map(tons => if tons < 1e-20 { 0.0 } else { tons })
}

pub fn next_limit(rule: Rule, surveys: [F32], last: Tons) -> Tons {
  rate = match rule {
    :fixed(fixed) => return u32(fixed.tons)
    :rate(rate) => rate
  }

  now = estimate(rate, surveys)
  closed = F32(rate.closed_below_tons)
  full = F32(rate.full_tons())
  if now < closed { return 0 }

  var tons = now * fraction(rate.percent)
  if now < full { tons *= (now - closed) / (full - closed) }
  var limit = tons.round_half_even().to_int_clamped(0, units.max_tons)

  is_steady = last > 0 and now >= full and estimate(rate, surveys[..surveys.size - 1]) >= full
  if is_steady and rate.max_change_percent is some(percent) {
    step = (Int(last) * percent.units).ceil_div(10_000)
    limit = limit.clamp(last - step, last + step)
  }

  u32(min(limit, rate.max_tons))
}

fn estimate(rate: RateRule, surveys: [F32]) -> F32 {
  recent = surveys.last_items(rate.surveys_averaged)
  recent.sum() / F32(recent.size)
}

pub fn national_quotas(limit: Tons, bases: [Tons], percents: [Percent]) -> List<Tons> {
  require bases.size == percents.size

  spec left = max(limit - bases.sum(base => Int(base)), 0)
  claim result.size == bases.size
  claim every country in 0..bases.size {
    result[country]
      == paid_to(country, limit, bases) + due_to(country, left, percents.map(units.basis_points))
  }

  total = bases.sum(base => Int(base))
  if total == 0 { return split(limit, percents) }
  rest = u32(max(limit - total, 0))
  (paid, of_rest) = (pay_bases(limit, bases), split(rest, percents))
  List.filled_by(bases.size, country => paid[country] + of_rest[country])
}

// A limit that's short of the bases is divided as if they were shares.
pub fn pay_bases(limit: Tons, bases: [Tons]) -> List<Tons> {
  claim result.size == bases.size
  claim every country in 0..bases.size { result[country] == paid_to(country, limit, bases) }

  total = bases.sum(base => Int(base))
  if limit >= total { return bases }
  List.filled_by(bases.size, country => {
    start = bases[..country].sum(base => Int(base))
    end = start + bases[country]
    u32(nearest(i128(limit) * end, total) - nearest(i128(limit) * start, total))
  })
}

pub fn split(limit: Tons, percents: [Percent]) -> List<Tons> {
  shares = percents.map(units.basis_points)
  List.filled_by(shares.size, party => u32(quota(limit, shares, party)))
}

// Lays the shares end to end, and rounds each boundary between them to the nearest ton.
pub fn quota(limit: Tons, shares: [BasisPoints], party: Size) -> Int {
  require party < shares.size

  start = shares[..party].sum(share => Int(share))
  end = start + shares[party]
  (limit * end + 5000) / 10_000 - (limit * start + 5000) / 10_000
}

data Voyage { country: Int, fleet: read Fleet, quota: Tons, effort: F32, caught: F32 = 0.0 }

// Returns each country's catch.
fn fish(draft: Treaty, quotas: [Tons], edit sea: [F32]) -> List<Tons> {
  var voyages = List<Voyage>()
  for country, party in draft.countries {
    fleet_quotas = split(quotas[country], party.fleets.map(fleet => fleet.share_percent))
    for i, fleet in party.fleets {
      effort = needed_effort(fleet, fleet_quotas[i], sea)
      voyages.push(Voyage { country, fleet, quota: fleet_quotas[i], effort })
    }
  }

  most = fraction(draft.stock.catchable_percent)
  for i, edit left in sea {
    demand = voyages.sum(voyage => voyage.effort * liking(voyage.fleet, i + 1))
    reachable = if demand > most { left * most / demand } else { left }
    for edit voyage in voyages {
      sought = voyage.effort * liking(voyage.fleet, i + 1) * reachable
      taken = if sought < left { sought } else { left }
      left -= taken
      voyage.caught += taken
    }
  }

  var catches = List.filled(quotas.size, Tons(0))
  for voyage in voyages {
    catches[voyage.country] += u32(voyage.caught.to_int_clamped(0, voyage.quota))
  }

  catches
}

// A fleet aims a little over its quota, and less than a gram to catch counts as a gram.
const aim = 1.00002
const gram = 1e-6

fn needed_effort(fleet: Fleet, fleet_quota: Tons, sea: [F32]) -> F32 {
  var available: F32 = 0.0
  for i, tons in sea { available += tons * liking(fleet, i + 1) }
  F32(fleet_quota) * aim / max(available, gram)
}

fn liking(fleet: Fleet, age: Int) -> F32 {
  if fleet.ages.low <= age <= fleet.ages.high { 1.0 } else { fraction(fleet.other_ages_percent) }
}
