// Treaties that several modules' tests share.
import sim
import unicode
import ./lanes { width }
import ./treaty {
  Biology, Country, FixedRule, Fleet, Plan, Proposal, Range, RateRule, Rule, Terms, Treaty,
}
import ./units { Hundredths, Percent, Tons }

const herring_bytes: [u8] = embed "../examples/herring.json"

pub fn herring_text() -> Text { herring_bytes.utf8_lossy() }

pub fn herring() -> Treaty { treaty.parse(herring_bytes) }

const depleted_bytes: [u8] = embed "../examples/depleted.json"

// The same herring, starting at 10% to 16%, with a plan to rebuild it.
pub fn depleted() -> Treaty { treaty.parse(depleted_bytes) }

const pond_bytes: [u8] = embed "../test/depleted_pond.json"

// A stock with no luck in it, which starts at 12%, and collapses below 20%.
pub fn depleted_pond() -> Treaty { treaty.parse(pond_bytes) }

// Makes a short, valid treaty, whose numbers are often at the very ends of their ranges.
pub fn any_treaty() -> Treaty {
  stock = any_biology()
  shares = any_shares(1 + Sim.below(3))
  countries = List.filled_by(shares.size, i => Country {
    name: "country {i}",
    share_percent: shares[i],
    lean_below_tons: any_tons(),
    fleets: any_shares(1 + Sim.below(2)).map(share => any_fleet(share, stock.oldest_age)),
  })

  proposals = List.filled_by(1 + Sim.below(2), i => Proposal { name: "plan {i}", rule: any_rule() })
  terms = Terms {
    years: 1 + Sim.below(6),
    futures: sim.one_of([1, 15, 16, 17, width - 1, width, width + 1]),
    seed: Sim.below(1000),
    collapse_below_percent: any_percent(),
    max_risk_percent: max(any_percent(), 0.01),
  }

  bias = sim.one_of([F32(1), 0.1, 10.0])
  survey = treaty.SurveyError { noise: any_noise(), bias: Range { low: bias, high: bias } }
  Treaty { terms, stock, survey, countries, proposals }
}

pub fn any_treaty_with_bases() -> Treaty {
  var draft = any_treaty()
  for edit proposal in draft.proposals {
    proposal.base_tons = Map.of(draft.countries, country => (country.name, any_base()))
  }

  draft
}

pub fn any_plan(terms: Terms) -> Plan {
  usual = terms.collapse_below_percent
  Plan {
    target_percent: max(any_percent(), usual),
    by_year: 1 + Sim.below(terms.years),
    min_chance_percent: Hundredths.units(sim.one_of([7000, 1, 9999])),
    floor_percent: if Sim.below(3) == 0 { none } else { min(any_percent(), usual) },
  }
}

fn any_biology() -> Biology {
  oldest_age = sim.one_of([6, 1, 2, 4, 9])
  full_spawning_age = 1 + Sim.below(min(oldest_age, 3))
  death = Hundredths.units(sim.one_of([2000, 100, 9900]))
  growth = sim.one_of([F32(0.3), 0.01, 5.0])
  Biology {
    name: "cod",
    unfished_tons: Range { low: 1, high: max(any_tons(), 1) },
    starting_percent: Range { low: 0, high: any_percent() },
    natural_death_percent: Range { low: death, high: death },
    growth_rate: Range { low: growth, high: growth * 2.0 },
    steepness: Range { low: sim.one_of([F32(0.6), 0.2, 0.21]), high: 0.99 },
    oldest_age,
    first_spawning_age: 1 + Sim.below(full_spawning_age),
    full_spawning_age,
    spawning_noise: any_noise(),
    spawning_persistence: sim.one_of([F32(0), 0.9]),
    catchable_percent: Hundredths.units(sim.one_of([9000, 100, 9900])),
  }
}

pub fn any_fleet(share_percent: Percent, oldest_age: Int) -> Fleet {
  high = 1 + Sim.below(oldest_age)
  low = 1 + Sim.below(high)
  Fleet {
    name: "boats",
    share_percent,
    ages: Range { low, high },
    other_ages_percent: any_percent(),
  }
}

fn any_rule() -> Rule {
  if Sim.below(4) == 0 { return :fixed(FixedRule { tons: any_tons() }) }
  full = any_tons()
  :rate(RateRule {
    percent: any_percent(),
    closed_below_tons: min(any_tons(), full),
    full_above_tons: full,
    surveys_averaged: 1 + Sim.below(3),
    max_change_percent: if Sim.below(2) == 0 { any_percent() } else { none },
    max_tons: max(any_tons(), any_tons()),
  })
}

pub fn any_shares(count: Int) -> List<Percent> {
  var shares = List<Percent>(), left = units.whole
  for _ in 1..count {
    share = Sim.below(left + 1)
    shares.push(Hundredths.units(share))
    left -= share
  }

  shares.push(Hundredths.units(left))
  shares
}

pub fn any_base() -> Tons { sim.one_of([0, any_tons(), u32(Sim.below(any_tons() + 1))]) }

fn any_tons() -> Tons {
  u32(sim.one_of([1_000_003, 0, 7, 30_001, 200_000, units.max_tons]))
}

fn any_percent() -> Percent {
  Hundredths.units(sim.one_of([2000, 0, 1, 777, 6000, 10_000]))
}

fn any_noise() -> F32 { sim.one_of([F32(0.4), 0.0, 2.0]) }

fn any_char_with(property: Str) -> Char {
  ranges = unicode.property_ranges(property) else panic("Unicode has this property")
  at = 2 * Sim.below(ranges.size / 2)
  code = ranges[at] + Sim.below(ranges[at + 1] - ranges[at] + 1)
  Char.of(u32(code)) else panic("no surrogate has this property")
}

pub fn any_invisible() -> Char { any_char_with("Default_Ignorable_Code_Point") }

fn any_spaces(count: Int) -> Text {
  var spaces = ""
  for _ in 0..count {
    spaces.push_char(sim.one_of([' ', any_char_with("Space_Separator"), '\u{2800}', '\u{1d159}']))
  }

  spaces
}

// Spells a name in another way, which a reader would take for the same.
pub fn respelled(name: Str) -> Text {
  var spelling = any_spaces(Sim.below(2))
  for c in sim.one_of([unicode.nfc(name), unicode.nfd(name)]).chars {
    if c == ' ' { spelling.add(any_spaces(1 + Sim.below(2))) } else { spelling.push_char(c) }

    if Sim.below(8) == 0 { spelling.push_char(any_invisible()) }
  }

  spelling + any_spaces(Sim.below(2))
}
