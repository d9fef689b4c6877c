// Tries every proposal on every future, on all cores.
import parallel
import ./futures
import ./lanes { row, width }
import ./outcome { Outcome, Tally }
import ./simulation { Policy, Simulation }
import ./treaty { Treaty }
import ./units

// There are many more parts than cores, so that the cores finish together.
const parts = 64

// Returns an outcome for each proposal.
pub fn run(draft: Treaty) -> List<Outcome> uses nothing {
  terms = draft.terms
  policies = draft.proposals.map(proposal => Policy(draft, proposal))
  tallies = parallel.fold(
    terms.futures.ceil_div(width),
    parts,
    List.filled(draft.proposals.size, Tally(terms.years, draft.countries.size)),
    (edit part, block) => {
      first = block * width
      var model = Simulation(draft, futures.draw(terms, draft.stock, draft.survey, first))
      used_lanes = min(width, terms.futures - first)
      for index, policy in policies {
        try_proposal(draft, policy, edit model, used_lanes, edit part[index])
      }
    },
    (edit total, take part) => {
      for index, edit tally in total { tally.merge(part[index]) }
    },
  )
  parallel.map(tallies, tally => tally.outcome())
}

data Fortunes { tons: [Int; width] = [0; width], lean_years: [u32; width] = [0; width] }

simd fn try_proposal(
  draft: Treaty,
  policy: Policy,
  edit model: Simulation,
  used_lanes: Int,
  edit tally: Tally,
) {
  collapse_below = units.fraction(draft.terms.collapse_below_percent)
  var collapsed = [u32(0); width], fortunes = List.filled(draft.countries.size, Fortunes {})
  model.follow(policy, year => {
    collapsed = row(k => collapsed[k] | u32(year.ending_share[k] < collapse_below))
    for country, edit fortune in fortunes {
      caught = year.catches[country]
      lean_below = draft.countries[country].lean_below_tons
      fortune.tons = row(k => fortune.tons[k] + caught[k])
      fortune.lean_years = row(k => fortune.lean_years[k] + u32(caught[k] < lean_below))
    }
  })

  for k in 0..used_lanes {
    tally.add_future(collapsed[k] != 0, i => (fortunes[i].tons[k], fortunes[i].lean_years[k]))
  }
}
