// What the delegates enter. Every range is checked here, as the file is read.
//
// Each range is put straight on an Int, a decimal or a float. On a narrower type, such as a u32 or
// a Percent, a refusal could state that type's range in place of the field's.
import json { Json }
import unicode
import ./units { Hundredths, Percent, Tons }

pub type Name = Text where is_name(it), "must be one line of text that isn't blank"
pub type Age = Int where 1 <= it <= 100
pub type Years = Int where 1 <= it <= 1000
pub type FutureCount = Int where 1 <= it <= 10_000_000
pub type EnteredTons = Int where 0 <= it <= units.max_tons
pub type CatchablePercent = Hundredths where 1 <= it <= 99

// No number of futures can show a risk of nothing.
pub type AgreedRisk = Hundredths where 0.01 <= it <= 100

// Nor can any show a certainty, and a chance of nothing would ask for nothing.
pub type AgreedChance = Hundredths where 0.01 <= it <= 99.99

// These ranges are meant to keep the model's 32-bit floats finite, except at a steepness near 0.2.
// Nothing relies on that, since a run fails in any year that ends with the stock out of range.
pub type StockTons = Int where 1 <= it <= units.max_tons
pub type DeathPercent = Hundredths where 1 <= it <= 99
pub type GrowthRate = F32 where 0.01 <= it <= 10.0, "must be 0.01 to 10"
pub type Steepness = F32 where 0.2 <= it <= 0.99, "must be 0.2 to 0.99"
pub type Noise = F32 where 0.0 <= it <= 2.0, "must be 0 to 2"
pub type Persistence = F32 where 0.0 <= it <= 0.9, "must be 0 to 0.9"
pub type Bias = F32 where 0.1 <= it <= 10.0, "must be 0.1 to 10"

// Both ends are included.
pub data Range<T: Ordered> { low: T, high: T } where low <= high, "has its low above its high"
pub Range<T: Json + Ordered> is Json

pub data Terms is Json {
  years: Years = 40,
  futures: FutureCount = 10_000,
  seed: Int = 1,
  collapse_below_percent: Percent,  // of the unfished spawning stock
  max_risk_percent: AgreedRisk,
  rebuilding: Plan? = none,
}
  where (rebuilding?.by_year else years) <= years, "has a rebuilding.by_year after the last year",
    (rebuilding?.target_percent else collapse_below_percent) >= collapse_below_percent,
    "has a rebuilding.target_percent below collapse_below_percent",
    (rebuilding?.floor_percent else collapse_below_percent) <= collapse_below_percent,
    "has a rebuilding.floor_percent above collapse_below_percent"

// A target and a deadline for a depleted stock. It only judges the futures, and never changes one.
pub data Plan is Json {
  target_percent: Percent,  // of the unfished spawning stock
  by_year: Years,
  min_chance_percent: AgreedChance,
  floor_percent: Percent? = none,  // the level of a collapse before the deadline
}

// The level of a collapse before a plan's deadline.
pub fn Terms.floor_percent(self) -> Percent {
  @rebuilding?.floor_percent else @collapse_below_percent
}

// A future collapses if it ends this year below this level.
pub inline fn Terms.collapse_percent_in(self, year: Int) -> Percent {
  is_early = @rebuilding is some(plan) and year < plan.by_year
  if is_early { @floor_percent() } else { @collapse_below_percent }
}

// Each future draws its own value from each range.
pub data Biology is Json {
  name: Name,
  unfished_tons: Range<StockTons>,
  starting_percent: Range<Percent>,
  natural_death_percent: Range<DeathPercent>,
  growth_rate: Range<GrowthRate>,
  steepness: Range<Steepness>,
  oldest_age: Age,
  first_spawning_age: Age,
  full_spawning_age: Age,
  spawning_noise: Noise,
  spawning_persistence: Persistence = 0.0,
  // the most that all fleets can take of one age in a year
  catchable_percent: CatchablePercent = 90,
}
  where first_spawning_age <= full_spawning_age <= oldest_age,
    "needs first_spawning_age <= full_spawning_age <= oldest_age",
    share_reaching(full_spawning_age, natural_death_percent.high) >= 1e-6,
    "has fewer than one fish in a million living to full_spawning_age"

pub data SurveyError is Json { noise: Noise, bias: Range<Bias> = Range { low: 1.0, high: 1.0 } }

pub data Fleet is Json {
  name: Name,
  share_percent: Percent = 100,  // of its country's quota
  ages: Range<Age>,
  other_ages_percent: Percent = 0,
}

pub data Country is Json {
  name: Name,
  share_percent: Percent,
  lean_below_tons: EnteredTons,
  fleets: List<Fleet>,
}
  where is_whole(fleets.map(fleet => fleet.share_percent)),
    "needs fleets whose shares add up to 100"

pub type Rule = fixed(FixedRule) | rate(RateRule)
pub Rule is Json { tag = :member("kind") }

pub data FixedRule { tons: EnteredTons }

pub data RateRule {
  percent: Percent,
  closed_below_tons: EnteredTons = 0,
  full_above_tons: EnteredTons? = none,
  surveys_averaged: Years = 1,
  max_change_percent: Percent? = none,
  max_tons: EnteredTons = units.max_tons,
}
  where closed_below_tons <= (full_above_tons else closed_below_tons),
    "has closed_below_tons above full_above_tons"

// The estimate from which the whole rate applies.
pub fn RateRule.full_tons(self) -> EnteredTons { @full_above_tons else @closed_below_tons }

pub type NamedShares = Map<Text, Percent> where is_whole(it.values()), "must add up to 100"

// A proposal without shares of its own keeps those that the countries have.
pub data Proposal is Json {
  name: Name,
  rule: Rule,
  share_percents: NamedShares? = none,
  base_tons: Map<Text, EnteredTons> = Map(),  // what a country gets before the rest is shared
}

pub fn Proposal.base_of(self, country: Country) -> EnteredTons {
  @base_tons.get(country.name) else 0
}

pub data Treaty is Json {
  terms: Terms,
  stock: Biology,
  survey: SurveyError,
  countries: List<Country>,
  proposals: List<Proposal>,
}
  where is_whole(countries.map(country => country.share_percent)),
    "needs countries whose shares add up to 100",
    are_distinct(countries.map(country => country.name)), "has two countries with one name",
    countries.all(country => country.fleets.all(fleet => fleet.ages.high <= stock.oldest_age)),
    "has a fleet that prefers ages above oldest_age",
    not proposals.is_empty(), "needs a proposal",
    are_distinct(proposals.map(proposal => proposal.name)), "has two proposals with one name",
    proposals.all(proposal => proposal.shares_among(countries)),
    "has a proposal whose share_percents doesn't name exactly the treaty's countries",
    proposals.all(proposal => proposal.has_bases_among(countries)),
    "has a proposal whose base_tons has a name that isn't one of the treaty's countries"

pub fn parse(source: [u8]) -> Treaty { json.decode_strict<Treaty>(source) }

// Returns each country's share under a proposal, in the order of `countries`.
pub fn Treaty.shares_under(self, proposal: Proposal) -> List<Percent> {
  shares = proposal.share_percents else return @countries.map(country => country.share_percent)
  @countries.map(country => shares.get(country.name) else panic("a proposal names every country"))
}

// Returns each country's base under a proposal, in the order of `countries`.
pub fn Treaty.bases_under(self, proposal: Proposal) -> List<Tons> {
  @countries.map(country => Tons(proposal.base_of(country)))
}

// Returns true if any proposal has a base above 0.
pub fn Treaty.has_bases(self) -> Bool {
  @proposals.any(proposal => proposal.base_tons.any((_, tons) => tons > 0))
}

fn is_name(text: Str) -> Bool {
  not as_read(text).is_empty() and not text.chars.any(c => c < ' ' or c.is_unsafe_to_print())
}

fn is_whole(shares: [Percent]) -> Bool { shares.sum(share => share.units) == 10_000 }

fn are_distinct(names: [Name]) -> Bool {
  Set.of(names.map(name => as_read(name))).size == names.size
}

// Leaves out what a reader can't see: invisible characters, the kind and number of spaces, and how
// an accent was typed.
pub fn as_read(name: Str) -> Text {
  visible = unicode.split_where(name, unicode.is_default_ignorable).join("")
  spaced = unicode.split_where(visible, is_blank_symbol).join(" ")
  unicode.words(unicode.nfc(spaced)).join(" ")
}

// The Braille blank and the musical null notehead print as spaces, though Unicode calls them
// symbols.
fn is_blank_symbol(c: Char) -> Bool { c is '\u{2800}' | '\u{1d159}' }

fn share_reaching(age: Age, yearly_death: Percent) -> F32 {
  (1.0 - units.fraction(yearly_death)).powi(age - 1)
}

fn Proposal.shares_among(self, countries: [Country]) -> Bool {
  shares = @share_percents else return true
  shares.size == countries.size and countries.all(country => shares.has(country.name))
}

fn Proposal.has_bases_among(self, countries: [Country]) -> Bool {
  countries.count(country => @base_tons.has(country.name)) == @base_tons.size
}
