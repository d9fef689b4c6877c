// Writes what the delegates read.
import unicode { Align }
import ./fairness
import ./improvements
import ./luck
import ./outcome { Outcome }
import ./standings { Standing }
import ./treaty { AgreedChance, AgreedRisk, FutureCount, Plan, Treaty }
import ./units { Hundredths, Percent }
import ./verdict

// `outcomes` has one for each of the treaty's proposals.
pub fn write(draft: Treaty, outcomes: [Outcome]) -> Text {
  claim result.starts_with("{heading(draft)}\n{advice(draft, outcomes)}")

  Comparison { table, legend } = comparison(draft, outcomes)
  var sections: List<Text> = [table]
  for country in 0..draft.countries.size { sections.push(prospects(draft, outcomes, country)) }
  sections.push(legend)
  "{heading(draft)}\n{advice(draft, outcomes)}\n{sections.join("\n")}"
}

const usual_legend = """
  Catches are in tons a year. One future in ten averages less than "Poor",
  and one in ten more than "Good". A proposal improves on another if it's no
  worse for any country's average catch or lean years, or for the risk of
  collapse, and is better for at least one of them.
  "Could be" allows for luck in the futures drawn. A proposal is UNCERTAIN if
  only that figure is over the agreed risk, and more futures may settle it.

  """

const plan_legend = """
  "Rebuilt" is the share of futures on target at the deadline, and "Early" is
  the average catch until then. Both count towards improving. "At least" allows
  for luck, and can make a proposal UNCERTAIN too. "First year" is the earliest
  deadline at which it would reach the agreed chance.

  """

const bases_legend = """
  "Short years" are those in which the limit is less than the bases together.
  The bases are then cut, and a country without one gets nothing.

  """

fn heading(draft: Treaty) -> Text {
  terms = draft.terms
  futures = if terms.futures == 1 { "future" } else { "futures" }
  years = terms.years.with_noun("year", "years")
  usual = """
    {draft.stock.name}: {terms.futures.with_commas()} {futures} of {years} (seed {terms.seed})
    A collapse is a fall below {percent_text(terms.collapse_below_percent)} of the unfished spawning stock.
    The agreed risk of one is at most {percent_text(terms.max_risk_percent)}.

    """
  plan = terms.rebuilding else return usual
  (target, chance) = (percent_text(plan.target_percent), percent_text(plan.min_chance_percent))
  usual + """
    The plan is to rebuild to {target} by year {plan.by_year}, with a chance of at least {chance}.
    Before that year, a collapse is a fall below {percent_text(terms.floor_percent())}.

    """
}

// allow(slow-guard): the outcomes are checked once for the whole briefing.
fn advice(draft: Treaty, outcomes: [Outcome]) -> Text {
  // It either names a proposal that's shown to be within the terms, or says why there's none.
  spec agreed = draft.terms.max_risk_percent
  claim if every tried in outcomes { standings.is_too_risky(tried, agreed) } {
    result == "No proposal is recommended: each is over the agreed risk.\n"
  } else if every tried in outcomes { not standings.is_acceptable(tried, draft.terms) } {
    result
      == if draft.terms.rebuilding is none {
        "No proposal is recommended: none is shown to be within the agreed risk.\n"
      } else {
        "No proposal is recommended: none is shown to be within the agreed risk and the plan.\n"
      }
  } else {
    any proposal in draft.proposals {
      result.starts_with("Recommended: {proposal.name}\n")
        and may_recommend(proposal.name, draft, outcomes)
    }
  }

  terms = draft.terms
  if outcomes.all(tried => standings.standing(tried, terms) is :too_risky) {
    return "No proposal is recommended: each is over the agreed risk.\n"
  }

  bounds = if terms.rebuilding is none { "the agreed risk" } else { "the agreed risk and the plan" }
  chosen = verdict.recommend(outcomes, terms)
    else return "No proposal is recommended: none is shown to be within {bounds}.\n"
  name = draft.proposals[chosen].name
  prove may_recommend(name, draft, outcomes)
  percent = fairness.least_percent_of_best(outcomes[chosen], outcomes, terms)
  """
    Recommended: {name}
    Each country gets at least {percent}% of its best average catch within {bounds}.

    """
}

// No proposal by this name is or could be over the agreed risk or short of the plan, is less fair
// than another that's acceptable, or is improved on.
spec fn may_recommend(name: Str, draft: Treaty, outcomes: [Outcome]) -> Bool {
  every index, proposal in draft.proposals {
    if proposal.name == name {
      index < outcomes.size
        and not standings.is_too_risky(outcomes[index], draft.terms.max_risk_percent)
        and not standings.is_too_slow(outcomes[index], draft.terms)
        and standings.is_acceptable(outcomes[index], draft.terms)
        and fairness.is_fairest(outcomes[index], outcomes, draft.terms)
        and every other in outcomes { not improvements.is_improvement(other, outcomes[index]) }
    }
  }
}

// A column has a cell for each proposal.
type Column { title: Text, cells: List<Text>, align: Align }

fn words(take title: Text, take cells: List<Text>) -> Column {
  Column { title, cells, align: :left }
}

fn figures(take title: Text, take cells: List<Text>) -> Column {
  Column { title, cells, align: :right }
}

fn tons(take title: Text, amounts: [Int]) -> Column {
  figures(title, amounts.map(amount => amount.with_commas()))
}

// Every table begins with the proposals' names.
fn format_columns(draft: Treaty, take columns: List<Column>) -> Text {
  alignments = [Align.left] + columns.map(column => column.align)
  var rows: List<List<Text>> = [["Proposal"]]
  for proposal in draft.proposals { rows.push([proposal.name]) }
  for column in take columns {
    Column { title, cells, .. } = take column
    rows[0].push(title)
    for index, cell in take cells { rows[index + 1].push(cell) }
  }

  unicode.format_table(rows, alignments)
}

// The first table, and the legend that ends the briefing, which grows with that table's columns.
type Comparison { table: Text, legend: Text }

fn comparison(draft: Treaty, outcomes: [Outcome]) -> Comparison {
  var legend: Text = usual_legend
  var columns: List<Column> = [
    figures("Collapse risk", outcomes.map(tried => "{shown_risk(tried)}%")),
    figures(
      "Could be",
      outcomes.map(tried => "{luck.highest_risk(tried.futures, tried.collapses)}%"),
    ),
  ]
  if draft.terms.rebuilding is some(plan) {
    columns.append(plan_columns(outcomes, plan))
    legend.add(plan_legend)
  }

  if draft.has_bases() {
    columns.push(figures("Short years", outcomes.map(tried => "{tried.short_years}")))
    legend.add(bases_legend)
  }

  columns.append([
    words("Standing", outcomes.map(tried => label(standings.standing(tried, draft.terms)))),
    words("Improved on by", outcomes.map(tried => name_list(improvers(draft, outcomes, tried)))),
  ])
  Comparison { table: format_columns(draft, columns), legend }
}

fn plan_columns(outcomes: [Outcome], plan: Plan) -> List<Column> {
  [
    figures("Rebuilt", outcomes.map(tried => {
      "{shown_chance(tried.futures, tried.under_plan().rebuilt())}%"
    })),
    figures("At least", outcomes.map(tried => {
      "{luck.lowest_chance(tried.futures, tried.under_plan().rebuilt())}%"
    })),
    figures("First year", outcomes.map(tried => {
      first = luck.first_year(tried.futures, tried.under_plan().on_target, plan.min_chance_percent)
      if first is some(year) { "{year}" } else { "never" }
    })),
  ]
}

table label(standing: Standing) -> Text {
  :acceptable => "acceptable"
  :uncertain  => "UNCERTAIN"
  :too_slow   => "TOO SLOW"
  :too_risky  => "TOO RISKY"
}

// Returns the names of the proposals that improve on `tried`.
fn improvers(draft: Treaty, outcomes: [Outcome], tried: Outcome) -> List<Text> {
  claim every name in result {
    any rival, other in outcomes {
      draft.proposals.get(rival)?.name == name and improvements.is_improvement(other, tried)
    }
  }

  claim result.size == outcomes.count(other => improvements.is_improvement(other, tried))

  var names = List<Text>()
  for rival, other in outcomes {
    if improvements.improves_on(other, tried) { names.push(draft.proposals[rival].name) }
  }

  names
}

fn name_list(names: [Text]) -> Text {
  if names.is_empty() { "-" } else { names.map(name => listed_name(name)).join(", ") }
}

// A name that could be taken for the list's own punctuation is quoted, as in CSV.
fn listed_name(name: Str) -> Text {
  is_dash = name.has('-') and treaty.as_read(name) == "-"
  if not (name.has(',') or name.has('"') or is_dash) { return name }
  doubled = name.replace(`"`, `""`)
  "\"{doubled}\""
}

// It's rounded up, so that a proposal that's just over the agreed risk never looks within it.
fn shown_risk(tried: Outcome) -> Hundredths {
  claim every agreed: AgreedRisk { (result > agreed) == standings.is_too_risky(tried, agreed) }
  claim result <= luck.highest_risk(tried.futures, tried.collapses)

  Hundredths.units((tried.collapses * units.whole).ceil_div(tried.futures))
}

// It's rounded down, so that a proposal that's just under the agreed chance never looks to reach
// it.
fn shown_chance(futures: FutureCount, rebuilt: Size) -> Hundredths {
  require rebuilt <= futures

  claim every agreed: AgreedChance {
    (result < agreed) == (rebuilt * 10_000 < agreed.units * futures)
  }

  claim result >= luck.lowest_chance(futures, rebuilt)

  Hundredths.units(rebuilt * units.whole / futures)
}

fn prospects(draft: Treaty, outcomes: [Outcome], country: Size) -> Text {
  party = draft.countries[country]
  shares = draft.proposals.map(proposal => draft.shares_under(proposal)[country])
  bases = draft.proposals.map(proposal => Int(proposal.base_of(party)))
  found = outcomes.map(tried => tried.prospects[country])

  var columns: List<Column> = [figures("Share", shares.map(share => "{share}%"))]
  if bases.any(base => base > 0) { columns.push(tons("Base", bases)) }
  columns.push(tons("Average catch", found.map(prospect => Int(prospect.average_tons))))
  if draft.terms.rebuilding is not none {
    columns.push(tons("Early", outcomes.map(tried => tried.under_plan().early_tons[country])))
  }

  columns.append([
    tons("Poor", found.map(prospect => prospect.poor_tons)),
    tons("Good", found.map(prospect => prospect.good_tons)),
    figures("Lean years", found.map(prospect => "{prospect.lean_years}")),
    words("", outcomes.map(tried => warning(standings.standing(tried, draft.terms)))),
  ])
  "{party.name} (a lean year is under {party.lean_below_tons.with_commas()} tons)\n"
    + format_columns(draft, columns)
}

fn warning(standing: Standing) -> Text {
  if standing is :acceptable { "" } else { label(standing) }
}

fn percent_text(percent: Percent) -> Text { "{percent.text().without_trailing_zeros()}%" }
