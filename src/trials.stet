// Tries every proposal on every future, on all cores.
import parallel
import ./catches { Fortunes, add_catches }
import ./collapses { Collapses, has_collapsed }
import ./futures
import ./lanes { width }
import ./outcome { Outcome, Runaway, Tally }
import ./rebuilding { has_counted }
import ./sieve { Margin }
import ./simulation { Entry, Policy, Simulation }
import ./treaty { Proposal, Treaty }

// At this margin, a sieve misses a few times in a million.
const usual_margin = 5.0

pub type CoreCount = Int where it >= 1

// Returns an outcome for each proposal. `cores` and `margin` only change the time and the memory.
pub fn run(draft: Treaty, cores: CoreCount = 1, margin: Margin = usual_margin) -> List<Outcome> {
  var tallies = tally_all(draft, cores, margin), outcomes = List<Outcome>()
  for index, edit tally in tallies {
    outcomes.push(tally.outcome() else retry(draft, draft.proposals[index], cores, margin))
  }

  outcomes
}

// A wide enough margin keeps every catch, so this can't go on forever.
fn retry(draft: Treaty, proposal: Proposal, cores: CoreCount, too_small: Margin) -> Outcome {
  run(Treaty { ..draft, proposals: [proposal] }, cores, 2.0 * too_small + 1.0)[0]
}

// `next` is the first future that no job has taken. There's a tally for each proposal.
type Agenda { next: Size = 0, tallies: List<Tally>, has_runaway: Bool = false }
type Job { start: Size, end: Size, tallies: List<Tally> }

fn tally_all(draft: Treaty, cores: CoreCount, margin: Margin) -> List<Tally> {
  policies = draft.proposals.map(proposal => Policy(draft, proposal))
  empty = Tally(draft.terms, draft.countries.size, margin)
  done = parallel.work_through(
    Agenda { tallies: List.filled(policies.size, empty) },
    at_once: cores,
    next: (edit agenda) => {
      if agenda.has_runaway { none } else { agenda.take_job(draft.terms.futures, cores) }
    },
    run: (take job) => some(carry_out(job, draft, policies)) catch Runaway(_) { none },
    finish: (edit agenda, take found) => match found {
      some(branches) => for index, edit tally in agenda.tallies { tally.merge(branches[index]) }
      none => agenda.has_runaway = true
    },
  )

  if done.has_runaway { fail Runaway {} }
  done.tallies
}

// Early jobs are small because their sieves still keep most catches, and late ones so that the
// cores finish together.
fn Agenda.take_job(edit self, total: Size, cores: CoreCount) -> Job? {
  // No future is skipped, or given to two jobs.
  claim match result {
    some(job) => job.start == old @next and job.end == @next and @next <= total
    none => @next == total and old @next == total
  }

  start = @next
  if start == total { return none }
  blocks = 1 + min(start, total - start) / width / cores / 4
  @next = min(start + blocks * width, total)
  Job { start, end: @next, tallies: @tallies.map(tally => tally.branch()) }
}

fn carry_out(take job: Job, draft: Treaty, policies: [Policy]) -> List<Tally> uses nothing {
  claim if succeeds { result.size == job.tallies.size }
  claim if succeeds and job.start <= job.end {
    every index in 0..min(policies.size, result.size) {
      result[index].futures == job.tallies[index].futures + job.end - job.start
    }
  }

  var fortunes = List.filled(draft.countries.size, Fortunes())
  var first = job.start
  while first < job.end {
    count = min(width, job.end - first)
    drawn = futures.draw(draft.terms, draft.stock, draft.survey, first, count)
    var model = Simulation(draft, drawn)
    for index, policy in policies {
      try_proposal(draft, policy, count, edit model, edit fortunes, edit job.tallies[index])
    }

    first += count
  }

  job.tallies
}

// In how many of the first `count` futures a year's limit was less than the bases together.
spec fn count_short(entry: Entry, count: Int, policy: Policy) -> Int {
  owed = policy.sharing.bases.tons.sum(base => Int(base))
  range_list(0, count).count(k => 0 <= k < width and entry.year.limit[k] < owed)
}

// Follows a block of futures, and adds the first `count` to the tally. `fortunes` is scratch space.
simd fn try_proposal(
  draft: Treaty,
  policy: Policy,
  count: Size,
  edit model: Simulation,
  edit fortunes: [Fortunes],
  edit tally: Tally,
) {
  require tally.recovery?.plan == draft.terms.rebuilding

  claim if succeeds { tally.futures == old tally.futures + count }
  claim if succeeds {
    tally.collapses
      == old tally.collapses
        + range_list(0, count).count(k => has_collapsed(model.history, k, draft.terms))
  }

  claim if succeeds {
    has_counted(tally.recovery, old tally.recovery, model.history, count)
  }

  claim if succeeds {
    tally.total_short_years
      == old tally.total_short_years + model.history.sum(entry => count_short(entry, count, policy))
  }

  var years_done = 0, collapsed = Collapses(), total_short_years = 0
  for edit fortune in fortunes { fortune = Fortunes() }
  model.follow(policy, year => {
    invariant years_done == model.history.size
    invariant total_short_years == model.history.sum(entry => count_short(entry, count, policy))
    invariant collapsed.are_those_in(model.history, draft.terms)
    invariant has_counted(tally.recovery, old tally.recovery, model.history, count)

    years_done += 1
    collapsed.add_year(years_done, year.ending_share, draft.terms)
    add_catches(edit fortunes, year.catches, draft.countries)
    total_short_years += policy.sharing.bases.count_short(year.limit, count)
    tally.add_plan_year(years_done, year.ending_share, count, fortunes)
  })

  tally.add_block(count, collapsed.count(count), total_short_years, fortunes)
}
