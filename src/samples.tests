// The tests' treaties: first the examples, then ways to change them, and then generated ones.
import sim
import unicode
import ./lanes { width }
import ./treaty {
  Age, AgreedChance, AgreedRisk, Biology, Country, EnteredTons, FixedRule, Fleet, FutureCount, Plan,
  Proposal, Range, RateRule, Rule, Terms, Treaty, Years,
}
import ./units { Hundredths, Percent, Tons }

const herring_bytes: [u8] = embed "../examples/herring.json"
const depleted_bytes: [u8] = embed "../examples/depleted.json"
const pond_bytes: [u8] = embed "../test/pond.json"
const depleted_pond_bytes: [u8] = embed "../test/depleted_pond.json"

pub fn herring_text() -> Text { herring_bytes.utf8_lossy() }
pub fn pond_text() -> Text { pond_bytes.utf8_lossy() }
pub fn depleted_pond_text() -> Text { depleted_pond_bytes.utf8_lossy() }

pub fn herring() -> Treaty { treaty.parse(herring_bytes) }

// The same herring, starting at 10% to 16%, with a plan to rebuild it.
pub fn depleted() -> Treaty { treaty.parse(depleted_bytes) }

// One year of a stock with no luck in it, which can be worked out by hand.
pub fn pond() -> Treaty { treaty.parse(pond_bytes) }

// A stock with no luck in it, which starts at 12%, and collapses below 20%.
pub fn depleted_pond() -> Treaty { treaty.parse(depleted_pond_bytes) }

pub fn herring_for(years: Years, futures: FutureCount, seed: Int = 1) -> Treaty {
  var draft = herring()
  draft.terms = Terms { ..draft.terms, years, futures, seed }
  draft
}

// It's a thousandth of the herring's size, so that odd tons show.
pub fn small_herring(years: Years, futures: FutureCount, seed: Int = 1) -> Treaty {
  var draft = herring_for(years, futures, seed)
  draft.stock.unfished_tons = Range { low: 3600, high: 4400 }
  for edit country in draft.countries { country.lean_below_tons /= 1000 }
  draft
}

// The small herring, with the depleted one's start and plan.
pub fn small_depleted(years: Years, futures: FutureCount, seed: Int = 1) -> Treaty {
  var draft = small_herring(years, futures, seed)
  draft.terms.rebuilding = depleted().terms.rebuilding
  draft.stock.starting_percent = depleted().stock.starting_percent
  draft
}

// The herring in 21 futures, with a fixed limit as its only proposal.
pub fn herring_at(tons: EnteredTons) -> Treaty {
  var draft = herring()
  draft.terms.futures = 21
  draft.proposals = [fixed("fixed", tons)]
  draft
}

// Nothing limits this stock's young, and it runs away in about one future in a hundred.
pub fn booming(seed: Int) -> Treaty {
  var draft = only(herring_for(years: 40, futures: 1, seed), ["Deep cut", "Steady hand"])
  draft.stock = Biology {
    ..draft.stock,
    steepness: Range { low: 0.2, high: 0.2 },
    natural_death_percent: Range { low: 90, high: 90 },
    growth_rate: Range { low: 10.0, high: 10.0 },
    first_spawning_age: 1,
    full_spawning_age: 2,
    spawning_noise: 2.0,
    spawning_persistence: 0.9,
  }

  draft
}

// Every future of this stock is the same. Unfished, it ends its years at 16.4%, 21.2%, 26.3%,
// 31.3%, 36.3% and 41.1%.
pub fn recovering(plan: Plan) -> Treaty {
  var draft = depleted_pond()
  draft.terms = Terms { ..draft.terms, years: 6, futures: 3, rebuilding: plan }
  draft.proposals = [fixed("closed", 0)]
  draft
}

pub fn risk_of(max_risk_percent: AgreedRisk) -> Terms {
  Terms { collapse_below_percent: 15, max_risk_percent }
}

// A plan with this agreed chance, and an agreed risk of 5%.
pub fn chance_of(min_chance_percent: AgreedChance) -> Terms {
  plan = Plan { target_percent: 30, by_year: 10, min_chance_percent }
  Terms { ..risk_of(5), rebuilding: plan }
}

pub fn named(draft: Treaty, name: Str) -> Proposal {
  draft.proposals.first_where(proposal => proposal.name == name) else panic("no such proposal")
}

// Keeps just these of the treaty's proposals.
pub fn only(draft: Treaty, names: [Str]) -> Treaty {
  Treaty { ..draft, proposals: names.map(name => named(draft, name)) }
}

pub fn fixed(name: Text, tons: EnteredTons) -> Proposal {
  Proposal { name, rule: :fixed(FixedRule { tons }) }
}

pub fn rate(name: Text, rule: RateRule) -> Proposal { Proposal { name, rule: :rate(rule) } }

pub fn sliding(name: Text, closed_below_tons: Int, full_above_tons: Int) -> Proposal {
  rate(name, RateRule { percent: 20, closed_below_tons, full_above_tons })
}

pub fn with_bases(proposal: Proposal, bases: [(Text, EnteredTons)]) -> Proposal {
  Proposal { ..proposal, base_tons: Map.of_pairs(bases) }
}

// The shares are for the herring's countries, in their order.
pub fn with_shares(proposal: Proposal, percents: [Percent; 3]) -> Proposal {
  shares: Map<Text, Percent> = Map.of_pairs([
    ("Norland", percents[0]),
    ("Vestmark", percents[1]),
    ("Skerry Isles", percents[2]),
  ])
  Proposal { ..proposal, share_percents: shares }
}

// Gives each country just one fleet, which prefers one age.
pub fn all_prefer(take draft: Treaty, age: Age, other_ages_percent: Percent = 0) -> Treaty {
  for edit country in draft.countries {
    country.fleets = [
      Fleet { name: "boats", ages: Range { low: age, high: age }, other_ages_percent },
    ]
  }

  draft
}

// Enters a country's only fleet as two.
pub fn in_halves(take draft: Treaty, country_name: Str) -> Treaty {
  edit country = draft.countries.first_where(country => country.name == country_name)
    else panic("no such country")
  half = Fleet { ..country.fleets[0], share_percent: 50 }
  country.fleets = [half, half]
  draft
}

// Makes a short, valid treaty, whose numbers are often at the very ends of their ranges.
pub fn any_treaty() -> Treaty {
  stock = any_biology()
  shares = any_shares(1 + Sim.below(3))
  countries = List.filled_by(shares.size, i => Country {
    name: "country {i}",
    share_percent: shares[i],
    lean_below_tons: any_tons(),
    fleets: any_shares(1 + Sim.below(2)).map(share => any_fleet(share, stock.oldest_age)),
  })

  proposals = List.filled_by(1 + Sim.below(2), i => Proposal { name: "plan {i}", rule: any_rule() })
  terms = Terms {
    years: 1 + Sim.below(6),
    futures: sim.one_of([1, 15, 16, 17, width - 1, width, width + 1]),
    seed: Sim.below(1000),
    collapse_below_percent: any_percent(),
    max_risk_percent: max(any_percent(), 0.01),
  }

  bias = sim.one_of([F32(1), 0.1, 10.0])
  survey = treaty.SurveyError { noise: any_noise(), bias: Range { low: bias, high: bias } }
  Treaty { terms, stock, survey, countries, proposals }
}

pub fn any_treaty_with_bases() -> Treaty {
  var draft = any_treaty()
  for edit proposal in draft.proposals {
    proposal.base_tons = Map.of(draft.countries, country => (country.name, any_base()))
  }

  draft
}

pub fn any_plan(terms: Terms) -> Plan {
  usual = terms.collapse_below_percent
  Plan {
    target_percent: max(any_percent(), usual),
    by_year: 1 + Sim.below(terms.years),
    min_chance_percent: Hundredths.units(sim.one_of([7000, 1, 9999])),
    floor_percent: if Sim.below(3) == 0 { none } else { min(any_percent(), usual) },
  }
}

fn any_biology() -> Biology {
  oldest_age = sim.one_of([6, 1, 2, 4, 9])
  full_spawning_age = 1 + Sim.below(min(oldest_age, 3))
  death = Hundredths.units(sim.one_of([2000, 100, 9900]))
  growth = sim.one_of([F32(0.3), 0.01, 5.0])
  Biology {
    name: "cod",
    unfished_tons: Range { low: 1, high: max(any_tons(), 1) },
    starting_percent: Range { low: 0, high: any_percent() },
    natural_death_percent: Range { low: death, high: death },
    growth_rate: Range { low: growth, high: growth * 2.0 },
    steepness: Range { low: sim.one_of([F32(0.6), 0.2, 0.21]), high: 0.99 },
    oldest_age,
    first_spawning_age: 1 + Sim.below(full_spawning_age),
    full_spawning_age,
    spawning_noise: any_noise(),
    spawning_persistence: sim.one_of([F32(0), 0.9]),
    catchable_percent: Hundredths.units(sim.one_of([9000, 100, 9900])),
  }
}

pub fn any_fleet(share_percent: Percent, oldest_age: Int) -> Fleet {
  high = 1 + Sim.below(oldest_age)
  low = 1 + Sim.below(high)
  Fleet {
    name: "boats",
    share_percent,
    ages: Range { low, high },
    other_ages_percent: any_percent(),
  }
}

fn any_rule() -> Rule {
  if Sim.below(4) == 0 { return :fixed(FixedRule { tons: any_tons() }) }
  full = any_tons()
  :rate(RateRule {
    percent: any_percent(),
    closed_below_tons: min(any_tons(), full),
    full_above_tons: full,
    surveys_averaged: 1 + Sim.below(3),
    max_change_percent: if Sim.below(2) == 0 { any_percent() } else { none },
    max_tons: max(any_tons(), any_tons()),
  })
}

pub fn any_shares(count: Int) -> List<Percent> {
  var shares = List<Percent>(), left = units.whole
  for _ in 1..count {
    share = Sim.below(left + 1)
    shares.push(Hundredths.units(share))
    left -= share
  }

  shares.push(Hundredths.units(left))
  shares
}

pub fn any_base() -> Tons { sim.one_of([0, any_tons(), u32(Sim.below(any_tons() + 1))]) }

fn any_tons() -> Tons {
  u32(sim.one_of([1_000_003, 0, 7, 30_001, 200_000, units.max_tons]))
}

fn any_percent() -> Percent {
  Hundredths.units(sim.one_of([2000, 0, 1, 777, 6000, 10_000]))
}

fn any_noise() -> F32 { sim.one_of([F32(0.4), 0.0, 2.0]) }

fn any_char_with(property: Str) -> Char {
  ranges = unicode.property_ranges(property) else panic("Unicode has this property")
  at = 2 * Sim.below(ranges.size / 2)
  code = ranges[at] + Sim.below(ranges[at + 1] - ranges[at] + 1)
  Char.of(u32(code)) else panic("no surrogate has this property")
}

pub fn any_invisible() -> Char { any_char_with("Default_Ignorable_Code_Point") }

fn any_spaces(count: Int) -> Text {
  var spaces = ""
  for _ in 0..count {
    spaces.push_char(sim.one_of([' ', any_char_with("Space_Separator"), '\u{2800}', '\u{1d159}']))
  }

  spaces
}

// Spells a name in another way, which a reader would take for the same.
pub fn respelled(name: Str) -> Text {
  var spelling = any_spaces(Sim.below(2))
  for c in sim.one_of([unicode.nfc(name), unicode.nfd(name)]).chars {
    if c == ' ' { spelling.add(any_spaces(1 + Sim.below(2))) } else { spelling.push_char(c) }

    if Sim.below(8) == 0 { spelling.push_char(any_invisible()) }
  }

  spelling + any_spaces(Sim.below(2))
}
