// Tries every proposal on every future, on all cores.
import masks
import parallel
import ./futures
import ./lanes { at_most, row, width }
import ./outcome { Fortunes, Outcome, Tally }
import ./sieve { Margin }
import ./simulation { Policy, Simulation }
import ./treaty { Proposal, Treaty }
import ./units

// At this margin, a sieve misses a few times in a million.
const usual_margin = 5.0

pub type CoreCount = Int where it >= 1

// Returns an outcome for each proposal. `cores` and `margin` only change the time and the memory.
pub fn run(draft: Treaty, cores: CoreCount = 1, margin: Margin = usual_margin) -> List<Outcome> {
  var tallies = tally_all(draft, cores, margin), outcomes = List<Outcome>()
  for index, edit tally in tallies {
    outcomes.push(tally.outcome() else retry(draft, draft.proposals[index], cores, margin))
  }

  outcomes
}

// A wide enough margin keeps every catch, so this can't go on forever.
fn retry(draft: Treaty, proposal: Proposal, cores: CoreCount, too_small: Margin) -> Outcome {
  run(Treaty { ..draft, proposals: [proposal] }, cores, 2.0 * too_small + 1.0)[0]
}

// `next` is the first future that no job has taken. There's a tally for each proposal.
type Agenda { next: Size = 0, tallies: List<Tally> }
type Job { start: Size, end: Size, tallies: List<Tally> }

fn tally_all(draft: Treaty, cores: CoreCount, margin: Margin) -> List<Tally> {
  policies = draft.proposals.map(proposal => Policy(draft, proposal))
  empty = Tally(draft.terms, draft.countries.size, margin)
  parallel.work_through(
    Agenda { tallies: List.filled(policies.size, empty) },
    at_once: cores,
    next: (edit agenda) => agenda.take_job(draft.terms.futures, cores),
    run: (take job) => carry_out(job, draft, policies),
    finish: (edit agenda, take branches) => {
      for index, edit tally in agenda.tallies { tally.merge(branches[index]) }
    },
  ).tallies
}

// Early jobs are small because their sieves still keep most catches, and late ones so that the
// cores finish together.
fn Agenda.take_job(edit self, total: Size, cores: CoreCount) -> Job? {
  start = @next
  if start == total { return none }
  blocks = 1 + min(start, total - start) / width / cores / 4
  @next = min(start + blocks * width, total)
  Job { start, end: @next, tallies: @tallies.map(tally => tally.branch()) }
}

fn carry_out(take job: Job, draft: Treaty, policies: [Policy]) -> List<Tally> uses nothing {
  var fortunes = List.filled(draft.countries.size, Fortunes())
  for first in job.start..job.end by width {
    var model = Simulation(draft, futures.draw(draft.terms, draft.stock, draft.survey, first))
    for index, policy in policies {
      collapsed = try_proposal(draft, policy, edit model, edit fortunes)
      job.tallies[index].add_block(min(width, job.end - first), collapsed, fortunes)
    }
  }

  job.tallies
}

// Sets each country's fortunes, and returns a bit for each lane whose stock collapsed.
simd fn try_proposal(
  draft: Treaty,
  policy: Policy,
  edit model: Simulation,
  edit fortunes: [Fortunes],
) -> u64 {
  collapse_below = units.fraction(draft.terms.collapse_below_percent)
  var lowest_share = [F32.infinity(); width]
  for edit fortune in fortunes { fortune = Fortunes() }
  model.follow(policy, year => {
    lowest_share = row(k => at_most(year.ending_share[k], lowest_share[k]))
    for country, edit fortune in fortunes {
      fortune.add_year(year.catches[country], draft.countries[country].lean_below_tons)
    }
  })

  masks.bitmask_x64(k => lowest_share[k] < collapse_below)
}
