import ./plain
import ./samples { herring_at, herring_for, recovering }
import ./treaty { Plan, Range }
import ./trials

test "unlimited fishing ruins every future" {
  expect trials.run(herring_at(units.max_tons))[0].collapses == 21
}

test "the collapses are the futures that end some year below the agreed level" {
  var draft = herring_for(years: 3, futures: 391, seed: 2027)
  draft.terms.collapse_below_percent = 35
  counted = draft.proposals.map(proposal => {
    histories = List.filled_by(391, future => plain.follow(draft, proposal, future))
    histories.count(years => years.any(year => year.ending_share < 0.35))
  })

  expect trials.run(draft, cores: 3).map(tried => tried.collapses) == counted
}

test "a collapse counts even if the stock recovers" {
  var draft = herring_at(0)
  draft.stock.starting_percent = Range { low: 10, high: 10 }
  expect plain.follow(draft, draft.proposals[0], 0)[39].ending_share > 0.5
  expect trials.run(draft)[0].collapses == 21
}

test "a stock that's exactly at the agreed level hasn't collapsed" {
  var draft = herring_at(0)
  draft.stock.starting_percent = Range { low: 0, high: 0 }
  draft.terms.collapse_below_percent = 0
  expect trials.run(draft)[0].collapses == 0
  draft.terms.collapse_below_percent = 0.01
  expect trials.run(draft)[0].collapses == 21
}

fn collapses_with(by_year: treaty.Years, floor_percent: Percent?) -> Size {
  draft = recovering(Plan { target_percent: 30, by_year, min_chance_percent: 70, floor_percent })
  expect trials.run(draft) == plain.run(draft)
  trials.run(draft)[0].collapses
}

test "the floor holds before the deadline year, and the usual level from that year on" {
  expect collapses_with(by_year: each(2, 6), floor_percent: 16) == 0
  expect collapses_with(by_year: 2, floor_percent: 17) == 3
  expect collapses_with(by_year: 2, floor_percent: none) == 3
  expect collapses_with(by_year: 1, floor_percent: 0) == 3
}
