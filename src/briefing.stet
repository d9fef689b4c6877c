// Writes what the delegates read.
import unicode { Align }
import ./fairness
import ./improvements
import ./luck
import ./outcome { Outcome }
import ./standings { Standing }
import ./treaty { AgreedChance, AgreedRisk, FutureCount, Plan, Treaty }
import ./units { Hundredths, Percent }
import ./verdict

// `outcomes` has one for each of the treaty's proposals.
pub fn write(draft: Treaty, outcomes: [Outcome]) -> Text {
  claim result.starts_with("{heading(draft)}\n{advice(draft, outcomes)}")

  var sections: List<Text> = [comparison(draft, outcomes)]
  for country in 0..draft.countries.size { sections.push(prospects(draft, outcomes, country)) }
  var notes: Text = legend
  if draft.terms.rebuilding is not none { notes.add(plan_legend) }
  if draft.has_bases() { notes.add(bases_legend) }
  sections.push(notes)
  "{heading(draft)}\n{advice(draft, outcomes)}\n{sections.join("\n")}"
}

const legend = """
  Catches are in tons a year. One future in ten averages less than "Poor",
  and one in ten more than "Good". A proposal improves on another if it's no
  worse for any country's average catch or lean years, or for the risk of
  collapse, and is better for at least one of them.
  "Could be" allows for luck in the futures drawn. A proposal is UNCERTAIN if
  only that figure is over the agreed risk, and more futures may settle it.

  """

const plan_legend = """
  "Rebuilt" is the share of futures on target at the deadline, and "Early" is
  the average catch until then. Both count towards improving. "At least" allows
  for luck, and can make a proposal UNCERTAIN too. "First year" is the earliest
  deadline at which it would reach the agreed chance.

  """

const bases_legend = """
  "Short years" are those in which the limit is less than the bases together.
  The bases are then cut, and a country without one gets nothing.

  """

fn heading(draft: Treaty) -> Text {
  terms = draft.terms
  futures = if terms.futures == 1 { "future" } else { "futures" }
  years = terms.years.with_noun("year", "years")
  usual = """
    {draft.stock.name}: {terms.futures.with_commas()} {futures} of {years} (seed {terms.seed})
    A collapse is a fall below {percent_text(terms.collapse_below_percent)} of the unfished spawning stock.
    The agreed risk of one is at most {percent_text(terms.max_risk_percent)}.

    """
  plan = terms.rebuilding else return usual
  (target, chance) = (percent_text(plan.target_percent), percent_text(plan.min_chance_percent))
  usual + """
    The plan is to rebuild to {target} by year {plan.by_year}, with a chance of at least {chance}.
    Before that year, a collapse is a fall below {percent_text(terms.floor_percent())}.

    """
}

// allow(slow-guard): the outcomes are checked once for the whole briefing.
fn advice(draft: Treaty, outcomes: [Outcome]) -> Text {
  // It either names a proposal that's shown to be within the terms, or says why there's none.
  spec agreed = draft.terms.max_risk_percent
  claim if every tried in outcomes { standings.is_too_risky(tried, agreed) } {
    result == "No proposal is recommended: each is over the agreed risk.\n"
  } else if every tried in outcomes { not standings.is_acceptable(tried, draft.terms) } {
    result
      == if draft.terms.rebuilding is none {
        "No proposal is recommended: none is shown to be within the agreed risk.\n"
      } else {
        "No proposal is recommended: none is shown to be within the agreed risk and the plan.\n"
      }
  } else {
    any proposal in draft.proposals {
      result.starts_with("Recommended: {proposal.name}\n")
        and may_recommend(proposal.name, draft, outcomes)
    }
  }

  terms = draft.terms
  if outcomes.all(tried => standings.standing(tried, terms) is :too_risky) {
    return "No proposal is recommended: each is over the agreed risk.\n"
  }

  bounds = if terms.rebuilding is none { "the agreed risk" } else { "the agreed risk and the plan" }
  chosen = verdict.recommend(outcomes, terms)
    else return "No proposal is recommended: none is shown to be within {bounds}.\n"
  name = draft.proposals[chosen].name
  prove may_recommend(name, draft, outcomes)
  percent = fairness.least_percent_of_best(outcomes[chosen], outcomes, terms)
  """
    Recommended: {name}
    Each country gets at least {percent}% of its best average catch within {bounds}.

    """
}

// No proposal by this name is or could be over the agreed risk or short of the plan, is less fair
// than another that's acceptable, or is improved on.
spec fn may_recommend(name: Str, draft: Treaty, outcomes: [Outcome]) -> Bool {
  every index, proposal in draft.proposals {
    if proposal.name == name {
      index < outcomes.size
        and not standings.is_too_risky(outcomes[index], draft.terms.max_risk_percent)
        and not standings.is_too_slow(outcomes[index], draft.terms)
        and standings.is_acceptable(outcomes[index], draft.terms)
        and fairness.is_fairest(outcomes[index], outcomes, draft.terms)
        and every other in outcomes { not improvements.is_improvement(other, outcomes[index]) }
    }
  }
}

fn comparison(draft: Treaty, outcomes: [Outcome]) -> Text {
  has_bases = draft.has_bases()
  var figures: List<Text> = ["Collapse risk", "Could be"]
  if draft.terms.rebuilding is not none { figures.append(["Rebuilt", "At least", "First year"]) }
  if has_bases { figures.push("Short years") }
  var rows: List<List<Text>> = [["Proposal"] + figures + ["Standing", "Improved on by"]]
  for index, tried in outcomes {
    var cells: List<Text> = [
      draft.proposals[index].name,
      "{shown_risk(tried)}%",
      "{luck.highest_risk(tried.futures, tried.collapses)}%",
    ]
    if draft.terms.rebuilding is some(plan) { cells.append(plan_cells(tried, plan)) }
    if has_bases { cells.push("{tried.short_years}") }
    cells.push(label(standings.standing(tried, draft.terms)))
    cells.push(name_list(improvers(draft, outcomes, tried)))
    rows.push(cells)
  }

  format_figures(rows, figures.size)
}

fn plan_cells(tried: Outcome, plan: Plan) -> List<Text> {
  (futures, recovery) = (tried.futures, tried.under_plan())
  [
    "{shown_chance(futures, recovery.rebuilt())}%",
    "{luck.lowest_chance(futures, recovery.rebuilt())}%",
    if luck.first_year(futures, recovery.on_target, plan.min_chance_percent) is some(year) {
      "{year}"
    } else {
      "never"
    },
  ]
}

// Each row has a name, then this many figures, and then any words.
fn format_figures(rows: [List<Text>], figures: Size) -> Text {
  unicode.format_table(rows, [Align.left] + List.filled(figures, Align.right))
}

table label(standing: Standing) -> Str {
  :acceptable => "acceptable"
  :uncertain  => "UNCERTAIN"
  :too_slow   => "TOO SLOW"
  :too_risky  => "TOO RISKY"
}

// Returns the names of the proposals that improve on `tried`.
fn improvers(draft: Treaty, outcomes: [Outcome], tried: Outcome) -> List<Text> {
  claim every name in result {
    any rival, other in outcomes {
      draft.proposals.get(rival)?.name == name and improvements.is_improvement(other, tried)
    }
  }

  claim result.size == outcomes.count(other => improvements.is_improvement(other, tried))

  var names = List<Text>()
  for rival, other in outcomes {
    if improvements.improves_on(other, tried) { names.push(draft.proposals[rival].name) }
  }

  names
}

fn name_list(names: [Text]) -> Text {
  if names.is_empty() { "-" } else { names.map(name => listed_name(name)).join(", ") }
}

// A name that could be taken for the list's own punctuation is quoted, as in CSV.
fn listed_name(name: Str) -> Text {
  is_dash = name.has('-') and treaty.as_read(name) == "-"
  if not (name.has(',') or name.has('"') or is_dash) { return name }
  doubled = name.replace(`"`, `""`)
  "\"{doubled}\""
}

// It's rounded up, so that a proposal that's just over the agreed risk never looks within it.
fn shown_risk(tried: Outcome) -> Hundredths {
  claim every agreed: AgreedRisk { (result > agreed) == standings.is_too_risky(tried, agreed) }
  claim result <= luck.highest_risk(tried.futures, tried.collapses)

  Hundredths.units((tried.collapses * units.whole).ceil_div(tried.futures))
}

// It's rounded down, so that a proposal that's just under the agreed chance never looks to reach
// it.
fn shown_chance(futures: FutureCount, rebuilt: Size) -> Hundredths {
  require rebuilt <= futures

  claim every agreed: AgreedChance {
    (result < agreed) == (rebuilt * 10_000 < agreed.units * futures)
  }

  claim result >= luck.lowest_chance(futures, rebuilt)

  Hundredths.units(rebuilt * units.whole / futures)
}

fn prospects(draft: Treaty, outcomes: [Outcome], country: Size) -> Text {
  has_plan = draft.terms.rebuilding is not none
  bases = draft.proposals.map(proposal => proposal.base_of(draft.countries[country]))
  has_base = bases.any(base => base > 0)
  var figures: List<Text> = ["Share"]
  if has_base { figures.push("Base") }
  figures.push("Average catch")
  if has_plan { figures.push("Early") }
  figures.append(["Poor", "Good", "Lean years"])
  var rows: List<List<Text>> = [["Proposal"] + figures]
  for index, proposal in draft.proposals {
    prospect = outcomes[index].prospects[country]
    var cells: List<Text> = [proposal.name, "{draft.shares_under(proposal)[country]}%"]
    if has_base { cells.push(bases[index].with_commas()) }
    cells.push(prospect.average_tons.with_commas())
    if has_plan {
      cells.push(outcomes[index].under_plan().early_tons[country].with_commas())
    }

    cells.append([
      prospect.poor_tons.with_commas(),
      prospect.good_tons.with_commas(),
      "{prospect.lean_years}",
    ])
    standing = standings.standing(outcomes[index], draft.terms)
    if standing is not :acceptable { cells.push(label(standing)) }
    rows.push(cells)
  }

  party = draft.countries[country]
  "{party.name} (a lean year is under {party.lean_below_tons.with_commas()} tons)\n"
    + format_figures(rows, figures.size)
}

fn percent_text(percent: Percent) -> Text { "{percent.text().without_trailing_zeros()}%" }
