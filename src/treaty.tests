import sim
import server/scenarios { CommandResult }
import ./main { run_on }
import ./samples { named, with_bases }

fn complaint(original: Str, replacement: Str) -> Text {
  _ = parse(samples.herring_text().replace(original, replacement)) catch e { return "{e}" }
  "accepted"
}

test "the example is read, with defaults for what it leaves out" {
  draft = samples.herring()
  expect draft.countries[1].share_percent == 37.5
  expect draft.countries[1].fleets[0].share_percent == 100
  expect draft.stock.catchable_percent == 90
  expect named(draft, "Status quo").rule == :fixed(FixedRule { tons: 380_000 })
  expect named(draft, "One quarter").rule == :rate(RateRule { percent: 25 })
}

test "a value that's out of range is refused with its place" {
  expect complaint(`"years": 40`, `"years": 0`) == `"terms.years": must be 1 to 1000`
  expect complaint("0.85", "1") == `"stock.steepness.high": must be 0.2 to 0.99`
  expect complaint("0.85", `"NaN"`) == `"stock.steepness.high": must be 0.2 to 0.99`
  expect complaint("0.85", "0.5") == `"stock.steepness": has its low above its high`
  expect complaint("37.5", "37.499").contains("at most 2 digits")
  expect complaint("380000", "1000000001").contains("proposals[0].rule.tons")
  expect complaint("Deep cut", each(" ", `a\nb`, `\u001b[2J`)).contains("one line of text")
}

test "a refusal gives the field's range, and not a wider one" {
  expect complaint("380000", "-1") == `"proposals[0].rule.tons": must be 0 to 1000000000`
  expect complaint("3600000", each("-1", "0", "1000000001"))
    == `"stock.unfished_tons.low": must be 1 to 1000000000`
  expect complaint(`"high": 22`, `"high": 101`)
    == `"stock.natural_death_percent.high": must be 1 to 99`
  expect complaint(`"oldest_age"`, `"catchable_percent": 101, "oldest_age"`)
    == `"stock.catchable_percent": must be 1 to 99`
}

// Puts `number` after one of a treaty's colons, and returns the range that a refusal of it states.
fn range_stated(pieces: [Text], at: Size, number: Str) -> Text? {
  var changed = copy pieces
  changed[at] = "{number}{pieces[at][pieces[at].skip(0, number_chars)..]}"
  _ = parse(changed.join(":")) catch e {
    message = "{e}"
    return message.cut_text("must be ").1.map(range => copy range)
  }

  none
}

const number_chars = ascii_set("0123456789.")

test "every number's refusals state one range, whose ends aren't refused again" {
  // Encoding writes out the fields that the example leaves to their defaults.
  draft = each(samples.herring(), samples.depleted())
  pieces: List<Text> = json.encode(draft).split(':').map(piece => copy piece)
  numbers = ["-9000000000", "-1", "0", "1", "3", "100", "101", "1001", "1000000001", "9000000000"]
  for at, piece in pieces {
    if not piece[0].is_digit() or pieces[at - 1].ends_with(`"seed"`) { continue }
    ranges = Set.of(numbers.filter_map(number => range_stated(pieces, at, number))).keys()
    expect ranges.size == 1
    (low, some(high)) = ranges[0].cut_text(" to ") else panic("a range has two ends")
    expect range_stated(pieces, at, low) is none and range_stated(pieces, at, high) is none
  }
}

test "the agreed risk can't be nothing" {
  agreed = `"max_risk_percent": 5`
  expect complaint(agreed, `"max_risk_percent": 0`)
    == `"terms.max_risk_percent": must be 0.01 to 100`
  expect complaint(agreed, `"max_risk_percent": 0.01`) == "accepted"
}

// The example has 40 years, and collapses below 15%.
fn plan_complaint(original: Str, replacement: Str) -> Text {
  plan = `"target_percent": 30, "by_year": 10, "min_chance_percent": 70, "floor_percent": 7`
  complaint(`"seed"`, "\"rebuilding\": \{ {plan.replace(original, replacement)} }, \"seed\"")
}

test "a plan has to fit the rest of the terms, and the refusal names the field" {
  expect plan_complaint(": 10", each(": 1", ": 40")) == "accepted"
  expect plan_complaint(": 10", ": 41") == `"terms": has a rebuilding.by_year after the last year`
  expect plan_complaint(": 30", each(": 15", ": 100")) == "accepted"
  expect plan_complaint(": 30", ": 14.99")
    == `"terms": has a rebuilding.target_percent below collapse_below_percent`

  floor = `"floor_percent": 7`
  expect plan_complaint(floor, each(`"floor_percent": 0`, `"floor_percent": 15`)) == "accepted"
  expect plan_complaint(floor, `"floor_percent": 15.01`)
    == `"terms": has a rebuilding.floor_percent above collapse_below_percent`
}

test "a plan that doesn't fit the terms is refused by its field's name" with scenarios {
  (field, fitting, unfit) = each(
    ("by_year", "5", "13"),
    ("floor_percent", "10", "20.01"),
    ("target_percent", "30", "19.99"),
  )
  ended = run_on(samples.depleted_pond_text().replace("{field}\": {fitting}", "{field}\": {unfit}"))
  expect ended.exit_code == 1 and ended.stdout == "" and ended.stderr.contains(field)
}

test "the agreed chance can't be nothing or a certainty" {
  expect plan_complaint(": 70", each(": 0.01", ": 99.99")) == "accepted"
  expect plan_complaint(": 70", each(": 0", ": 100"))
    == `"terms.rebuilding.min_chance_percent": must be 0.01 to 99.99`
}

test "only a plan's floor can be left out" {
  expect plan_complaint(`, "floor_percent": 7`, "") == "accepted"
  (field, value) = each(("target_percent", 30), ("by_year", 10), ("min_chance_percent", 70))
  expect plan_complaint("\"{field}\": {value},", "") == "\"terms.rebuilding.{field}\": is needed"
  expect plan_complaint("floor_percent", "flor_percent").contains("Did you mean floor_percent?")
}

// Gives the example's second proposal these bases.
fn base_complaint(bases: Str) -> Text {
  complaint(`"Deep cut"`, "\"Deep cut\", \"base_tons\": \{ {bases} }")
}

test "bases go to the countries that they name, and the others have none" {
  draft = samples.herring()
  based = with_bases(named(draft, "Deep cut"), [("Skerry Isles", 20_000), ("Norland", 7)])
  expect draft.bases_under(based) == [7, 0, 20_000]
  expect draft.bases_under(named(draft, "Status quo")) == [0, 0, 0]
}

test "a base is a whole number from 0 to a billion, whatever the limit and the other bases" {
  expect base_complaint(each("", `"Norland": 0`, `"Norland": 1000000000, "Vestmark": 1000000000`))
    == "accepted"
  expect base_complaint(each(`"Norland": -1`, `"Norland": 1000000001`))
    == `"proposals[1].base_tons.*, line 52": must be 0 to 1000000000`
}

test "any other mistake in the bases is refused by the field's name" {
  mistake = each("0.5", "1e30", "99999999999999999999", "null", `"many"`, `1, "Norland": 2`)
  expect base_complaint("\"Norland\": {mistake}").contains("base_tons")
}

test "only the treaty's countries can have a base, even one of 0" {
  name = each("Skerry Isle", "norland", "Norland ", "trawlers", "")
  expect base_complaint("\"Vestmark\": 5, \"{name}\": {each(0, 20_000)}")
    == "has a proposal whose base_tons has a name that isn't one of the treaty's countries"
}

test "a base that's out of range, or for no country, makes the treaty invalid" with scenarios {
  (base, reason) = each(
    (`"Skerry Isle": 20000`, "the treaty's countries"),
    (`"Skerry Isles": -1`, "0 to 1000000000"),
  )
  source = samples.herring_text().replace(`"Deep cut"`, "\"Typo\", \"base_tons\": \{ {base} }")
  ended = run_on(source)
  expect ended.exit_code == 1 and ended.stdout == ""
  expect ended.stderr.contains("base_tons") and ended.stderr.contains(reason)
}

test "a misspelled field isn't mistaken for a missing one" {
  expect complaint(`"seed"`, `"sed"`).contains("Did you mean seed?")
}

test "every set of shares adds up to 100" {
  expect complaint("37.5", "37.49") == "needs countries whose shares add up to 100"
  expect complaint(": 70", ": 71") == `"countries[0]": needs fleets whose shares add up to 100`
  expect complaint("43.5", "43") == `"proposals[6].share_percents": must add up to 100`
}

test "parts that contradict each other are refused" {
  expect complaint("Deep cut", "Status quo") == "has two proposals with one name"
  expect complaint(`: "Vestmark"`, `: "Norland"`) == "has two countries with one name"
  expect complaint(`"Norland":`, `"Nordland":`).contains("exactly the treaty's countries")
  expect complaint("1200000", "499999").contains("closed_below_tons above full_above_tons")
  expect complaint(`"oldest_age": 12`, `"oldest_age": 4`).contains("<= oldest_age")
  expect complaint(`"high": 22`, `"high": 99`).contains("one fish in a million")
  expect complaint(`"oldest_age": 12`, `"oldest_age": 11`).contains("ages above oldest_age")
}

test "a space doesn't make a new name, and a filler isn't one" {
  expect complaint("Status quo", "Island deal ") == "has two proposals with one name"
  expect complaint("Island deal", "\u{3164}").contains("isn't blank")
}

test "a Braille or a musical blank doesn't make a new name, and isn't one" {
  blank = each("\u{2800}", "\u{1d159}")
  expect complaint("Status quo", each("Island deal{blank}", "Island{blank}deal"))
    == "has two proposals with one name"
  expect complaint("Island deal", blank).contains("isn't blank")
}

test "two proposals whose names differ by a blank make the treaty invalid" with scenarios {
  source = samples.herring_text().replace("Status quo", `Island deal\u2800`)
  expect run_on(source) == CommandResult {
    exit_code: 1,
    stderr: "fishstock: invalid treaty: has two proposals with one name\n",
  }
}

// Renames two of the example's proposals, or two of its countries.
fn accepts_names(first: Text, second: Text) -> Bool {
  (one, other) = each((`"Status quo"`, `"Island deal"`), (`"Norland"`, `"Vestmark"`))
  source =
    samples.herring_text().replace(one, json.encode(first)).replace(other, json.encode(second))
  _ = parse(source) catch _ { return false }
  true
}

test "no spelling of a name passes for another name, or of a blank for a name" (_run: u8) {
  name = sim.one_of(["Færøerne", "Île Verte", "한국 제안"])
  expect not accepts_names(samples.respelled(name), samples.respelled(name))
  expect not accepts_names(name, " {samples.any_invisible()}")
  expect not accepts_names(name, samples.respelled(" "))
}

test "no spelling of a blank passes for the name of a stock or a fleet" (_run: u8) {
  name = each(`"Northern Shelf herring"`, `"trawlers"`)
  expect complaint(name, json.encode(samples.respelled(" "))).contains("isn't blank")
}

test "names that a reader can tell apart are accepted" {
  (first, second) = each(
    ("Plan A", "Plan a"),
    ("Île", "Ile"),
    ("Rate 1 15", "Rate 11 5"),
    ("Plan 2 ", "Plan ²"),
    ("ماهی\u{200c}گیری", "ماهی"),
  )
  expect accepts_names(first, second)
}
