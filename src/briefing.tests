import sim
import server/scenarios
import ./main { expected, output_for }
import ./outcome { Prospect, with_rebuilt }
import ./samples { fixed, herring_for, only, with_bases }

// At the example's agreed risk, up to 1,386 collapses in these futures are acceptable, and over
// 1,500 are too risky. Few values make for ties.
fn any_outcome() -> Outcome {
  prospects = List.filled_by(3, _ => Prospect {
    average_tons: sim.one_of([0, 100, 250, 300]),
    poor_tons: 0,
    good_tons: 300,
    lean_years: Hundredths.units(Sim.below(2)),
  })

  Outcome { futures: 30_000, collapses: sim.one_of([0, 1386, 1387, 1500, 1501, 30_000]), prospects }
}

// In percent, the least that any country gets of its best catch.
fn least_percent(tried: Outcome, safe: [Outcome]) -> Int {
  var least = 100
  for country, prospect in tried.prospects {
    best = safe.map(other => other.prospects[country].average_tons).max() else 0
    if best > 0 { least = min(least, prospect.average_tons * 100 / best) }
  }

  least
}

test "every table marks just the proposals that are, or could be, over the agreed risk" (_run: u8) {
  draft = samples.herring()
  outcomes = draft.proposals.map(_ => any_outcome())
  printed = write(draft, outcomes)
  for index, proposal in draft.proposals {
    rows = printed.lines().filter(line => line.starts_with(proposal.name))
    is_too_risky = outcomes[index].collapses > 1500
    is_uncertain = 1386 < outcomes[index].collapses <= 1500
    expect rows.map(line => line.contains("UNCERTAIN")) == List.filled(4, is_uncertain)
    expect rows.map(line => line.contains("TOO RISKY")) == List.filled(4, is_too_risky)
    expect rows[0].contains("acceptable") == not (is_too_risky or is_uncertain)
    figures = rows[0].words().filter(word => word.ends_with("%"))
    expect (figures[0] == "5.01%") == (outcomes[index].collapses == 1501)
    expect (figures[1] == "5.01%") == (outcomes[index].collapses == 1387)
  }
}

test "one proposal is named, and it's as fair as any that's safe" (_run: u8) {
  draft = samples.herring()
  outcomes = draft.proposals.map(_ => any_outcome())
  printed = write(draft, outcomes)
  names = printed.lines().filter_map(line => line.strip_prefix("Recommended: "))
  safe = outcomes.filter(tried => tried.collapses <= 1386)
  expect names.size == min(safe.size, 1)

  best = safe.map(tried => least_percent(tried, safe)).max() else return
  chosen = draft.proposals.find_where(proposal => proposal.name == names[0]) else panic("unknown")
  expect outcomes[chosen].collapses <= 1386 and least_percent(outcomes[chosen], safe) == best
  expect printed.contains("at least {best}% of its best")
}

// Returns what's printed under "Improved on by", for a proposal that all of `names` improve on.
fn improvers_shown(names: [Text]) -> Text {
  var draft = only(samples.herring(), ["Status quo"])
  worst = Outcome { futures: 1, collapses: 1, prospects: [] }
  var outcomes: List<Outcome> = [worst]
  for name in names {
    draft.proposals.push(fixed(name, 0))
    outcomes.push(Outcome { ..worst, collapses: 0 })
  }

  printed = comparison(draft, outcomes).table
  printed.lines()[1].cut_text("TOO RISKY").1?.trim() else panic("the first row is too risky")
}

test "one proposal with a comma in its name isn't taken for two, nor a dash for none" {
  expect improvers_shown(["Steady, capped", "Ten-ton"]) == `"Steady, capped", Ten-ton`
  expect improvers_shown(["-"]) == `"-"`
  expect improvers_shown(["-\u{2800}"]) == "\"-\u{2800}\""
  expect improvers_shown([]) == "-"
}

test "names are only quoted where they're listed as improvements" with scenarios {
  var draft = herring_for(years: 5, futures: 200)
  draft.proposals = [
    fixed("Least", 40_000),
    fixed("-", 60_000),
    fixed("Steady, capped", 80_000),
    fixed(`The "big" one`, 100_000),
  ]
  expect output_for(draft) == expected("quoted_names")
}

test "no spelling of a dash is taken for none" (_run: u8) {
  name = samples.respelled("-")
  if name.chars.any(c => c.is_unsafe_to_print()) { return }  // A treaty can't have such a name.
  expect improvers_shown([name]) == "\"{name}\""
}

test "different lists of better proposals never read alike, however they're punctuated" {
  pieces: List<Text> = ["A", ", ", "-", "\""]
  short = pieces + pieces.flat_map(start => pieces.map(piece => start + piece))
  long = short[pieces.size..].flat_map(start => pieces.map(piece => start + piece))

  var seen = Set.of([improvers_shown([])])
  for name in short + long { expect seen.add(improvers_shown([name])) }
  for first in short {
    for second in short {
      if first != second { expect seen.add(improvers_shown([first, second])) }
    }
  }
}

test "the heading gives the plan, whose floor is the usual level unless it has its own" {
  var draft = samples.depleted()
  expect heading(draft).ends_with("""
    The agreed risk of one is at most 5%.
    The plan is to rebuild to 30% by year 10, with a chance of at least 70%.
    Before that year, a collapse is a fall below 7%.

    """)

  draft.terms.rebuilding = treaty.Plan {
    target_percent: 32.5,
    by_year: 1,
    min_chance_percent: 0.01,
  }

  expect heading(draft).ends_with("""
    The plan is to rebuild to 32.5% by year 1, with a chance of at least 0.01%.
    Before that year, a collapse is a fall below 15%.

    """)
}

test "the advice names the plan, unless every proposal is too risky" {
  draft = only(samples.depleted(), ["Closure"])
  tried = Outcome { futures: 1000, collapses: 0, prospects: [] }
  expect advice(draft, [with_rebuilt(tried, 1000)]) == """
    Recommended: Closure
    Each country gets at least 100% of its best average catch within the agreed risk and the plan.

    """
  expect advice(draft, [with_rebuilt(tried, each(0, 700))])
    == "No proposal is recommended: none is shown to be within the agreed risk and the plan.\n"
  expect advice(draft, [with_rebuilt(Outcome { ..tried, collapses: 51 }, each(0, 1000))])
    == "No proposal is recommended: each is over the agreed risk.\n"
}

// At the example's agreed chance, under 21,000 rebuilt in these futures is too slow, and it takes
// 21,239 to be acceptable.
test "with a plan, every table has the same standing, and it agrees with the figures" (_run: u8) {
  draft = samples.depleted()
  outcomes = draft.proposals.map(_ => {
    with_rebuilt(any_outcome(), sim.one_of([30_000, 0, 20_999, 21_000, 21_238, 21_239]))
  })

  printed = write(draft, outcomes)
  for index, proposal in draft.proposals {
    (collapses, rebuilt) = (outcomes[index].collapses, outcomes[index].under_plan().rebuilt())
    standing = if collapses > 1500 {
      "TOO RISKY"
    } else if rebuilt < 21_000 {
      "TOO SLOW"
    } else if collapses > 1386 or rebuilt < 21_239 {
      "UNCERTAIN"
    } else {
      "acceptable"
    }

    rows = printed.lines().filter(line => line.starts_with(proposal.name))
    expect rows[0].contains(standing) and rows.size == 4
    for mark in ["TOO RISKY", "TOO SLOW", "UNCERTAIN"] {
      expect rows.all(line => line.contains(mark) == (mark == standing))
    }

    expect standing == "acceptable" or not printed.contains("Recommended: {proposal.name}\n")
    figures = rows[0].words().filter(word => word.ends_with("%"))
    expect (figures[2] == "69.99%") == (rebuilt == 20_999)
    expect (figures[3] == "69.99%") == (rebuilt == 21_238)
  }
}

test "only a country with a base above 0 gets the column, which has each base as entered" {
  var draft = samples.herring()
  draft.proposals = [
    fixed("Status quo", 380_000),
    with_bases(fixed("Deep cut", 190_000), [("Vestmark", 1_000_000_000), ("Norland", 0)]),
  ]
  prospect = Prospect { average_tons: 2000, poor_tons: 1000, good_tons: 3000, lean_years: 4 }
  safe = Outcome { futures: 1000, collapses: 0, prospects: [prospect; 3] }
  outcomes = [safe, Outcome { ..safe, collapses: 1000 }]
  expect prospects(draft, outcomes, 1) == """
    Vestmark (a lean year is under 60,000 tons)
    Proposal     Share           Base  Average catch   Poor   Good  Lean years
    Status quo  37.50%              0          2,000  1,000  3,000        4.00
    Deep cut    37.50%  1,000,000,000          2,000  1,000  3,000        4.00  TOO RISKY

    """
  expect not prospects(draft, outcomes, each(0, 2)).contains("Base")
}
