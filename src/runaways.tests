// A stock that grows too large to count gets no figures.
import json
import server/scenarios { CommandResult }
import ./futures
import ./main { run_on }
import ./outcome { Runaway }
import ./plain
import ./samples { booming, fixed, only }
import ./treaty { Range }
import ./trials

test "a stock that runs away is refused from the same year on, in lanes or not" {
  (first_spawning_age, seed, fatal_year) = each((1, 169, 36), (2, 8071, 25))
  var draft = booming(seed)
  draft.stock.first_spawning_age = first_spawning_age
  draft.terms.years = fatal_year - 1
  expect plain.follow(draft, draft.proposals[0], 0).any(year => year.spawners > 1e20)
  expect trials.run(draft) == plain.run(draft)

  draft.terms.years = each(fatal_year, 200)
  expect trials.run(draft) fails Runaway {}
  expect plain.run(draft) fails Runaway {}
}

test "a runaway in a later job stops the run, but one past the last future doesn't" {
  var draft = booming(seed: 3)
  draft.terms.futures = 70
  expect trials.run(draft) == plain.run(draft)

  draft.terms.futures = each(71, 200)
  expect trials.run(draft, cores: 3) fails Runaway {}
  expect plain.run(draft) fails Runaway {}
}

fn refusal() -> CommandResult {
  reason = "has a stock that grows past 10^24 tons, so raise its steepness"
  CommandResult { exit_code: 1, stderr: "fishstock: invalid treaty: {reason}\n" }
}

test "a treaty whose stock runs away under a closure is invalid" with scenarios {
  var draft = booming(seed: 8071)
  (draft.terms.years, draft.stock.first_spawning_age) = (60, 2)
  draft.proposals = [fixed("Closure", 0)]
  expect run_on(json.encode(draft)) == refusal()
}

// This stock booms past the largest F32 in its 43rd year, and later dies out even with no fishing.
test "a stock that grows too large to count isn't taken for a safe one" with scenarios {
  var draft = only(samples.pond(), ["Timid"])
  draft.terms = treaty.Terms { ..draft.terms, years: 1000, futures: 1, seed: 8071 }
  draft.stock = treaty.Biology {
    ..draft.stock,
    unfished_tons: Range { low: 1_000_000, high: 1_000_000 },
    natural_death_percent: Range { low: 50, high: 50 },
    steepness: Range { low: 0.2, high: 0.2 },
    spawning_noise: 2.0,
    spawning_persistence: 0.9,
  }

  var share: F64 = 1.0
  for luck in futures.draw(draft.terms, draft.stock, draft.survey, 0).years {
    share *= 0.5 + 0.5 * F64(luck.spawning[0])
  }

  expect share < 1e-6
  expect run_on(json.encode(draft), each("", "--plain", "--follow 1")) == refusal()
}
