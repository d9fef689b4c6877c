# fishstock

Countries that share a fish stock have to agree on a rule that turns each year's survey into a catch
limit. This command tries their proposals on thousands of possible futures, and shows each country's
likely catch and lean years, the risk of collapse, and which proposals another improves on for everyone.

    stet build -o tmp/fishstock
    tmp/fishstock examples/herring.json              # the briefing
    tmp/fishstock examples/herring.json --plain      # the same, worked out one future at a time
    tmp/fishstock examples/herring.json --follow 17  # one future's surveys, quotas and catches
    tmp/fishstock examples/depleted.json             # a briefing with a rebuilding plan

The briefing begins like this, and goes on with a table for each country.

    Northern Shelf herring: 10,000 futures of 40 years (seed 2027)
    A collapse is a fall below 15% of the unfished spawning stock.
    The agreed risk of one is at most 5%.

    Recommended: Island deal
    Each country gets at least 97% of its best average catch within the agreed risk.

    Proposal       Collapse risk  Could be  Standing    Improved on by
    Status quo            96.42%    96.94%  TOO RISKY   One quarter, One tenth, Sliding scale, Steady hand, Island deal
    Deep cut               5.89%     6.64%  TOO RISKY   -
    One quarter           31.04%    32.45%  TOO RISKY   -
    One tenth              0.00%     0.09%  acceptable  -
    Sliding scale          0.08%     0.23%  acceptable  -
    Steady hand            0.04%     0.16%  acceptable  -
    Island deal            0.07%     0.21%  acceptable  -

It exits with 0 even if no proposal is recommended. It exits with 1 for an invalid treaty, 2 for a wrong option or an unreadable file, and 3 if its answer couldn't be
written. A treaty is also invalid if its stock grows past 10²⁴ tons in any future, which takes a steepness at or
very near 0.2 and very noisy spawning.

## The fairest proposal
Of the acceptable proposals, the fairest is recommended. Each country's printed average catch is taken as a share of its best
under any of them, or as 100% if its best is 0. The proposal whose smallest share is largest wins. Where those tie exactly, the
second smallest decides, and so on. The briefing gives the winner's smallest share, rounded down. The others are still
shown as acceptable, since the choice among them is political.

## Luck in the draw
"Collapse risk" is the share of the tried futures that collapsed, rounded up, which another seed would change. "Could be" allows
for that. If C of N futures collapsed, it's the least risk u, in steps of 0.01% from 0.01% up, for which
N·u − C ≥ 3·√(N·u·(1 − u)).

| Standing, without a plan | Meaning |
|-|-|
| `acceptable` | "Could be" is at most the agreed risk. Only these are recommended, or count towards a country's best catch |
| `UNCERTAIN` | Only "Could be" is over the agreed risk. More futures may settle it |
| `TOO RISKY` | The collapse risk itself is over the agreed one |

This makes a lucky pass rare, but not impossible. A proposal that's truly just over an agreed risk of up to 50% passes
on fewer than one seed in 400, and on more with a higher agreed risk and few futures. Each further seed or proposal is
another chance, so agree on the seed first. "Could be" doesn't allow for wrong assumptions about the stock, the survey or
the fleets, and more futures don't mend those.

Even if none collapses, an agreed risk of r% needs at least 900 / r − 9 futures. A proposal near that risk needs far more.

| Agreed risk | 10% | 5% | 1% | 0.1% | 0.01% |
|-|-|-|-|-|-|
| Fewest futures | 81 | 171 | 891 | 8,991 | 89,991 |

## Rebuilding a depleted stock
[examples/depleted.json](examples/depleted.json) starts the herring at 10% to 16% of its unfished spawning stock. By the
usual terms, even a closed fishery would have an 83% risk, and nothing could be recommended. So its `terms` have a plan.

    "rebuilding": { "target_percent": 30, "by_year": 10, "min_chance_percent": 70, "floor_percent": 7 }

A future is *rebuilt* if it ends year 10 with at least 30% of its own unfished spawning stock. Reaching that earlier and
falling back doesn't count. It collapses if it ends one of years 1 to 9 below the floor of 7%, or year 10 or a later one
below the usual 15%. A plan only judges: it changes no survey, limit, quota or catch, and `--follow` prints the same.

    Recommended: Late start
    Each country gets at least 100% of its best average catch within the agreed risk and the plan.

    Proposal       Collapse risk  Could be  Rebuilt  At least  First year  Standing    Improved on by
    Closure                0.00%     0.09%   96.28%    95.66%           8  acceptable  -
    One quarter           59.75%    61.22%   11.50%    10.57%       never  TOO RISKY   -
    Sliding scale          0.10%     0.25%   61.35%    59.87%          13  TOO SLOW    -
    Steady hand            0.05%     0.18%   71.77%    70.40%          10  acceptable  -
    Late start             0.00%     0.09%   85.61%    84.52%           9  acceptable  -

    Norland (a lean year is under 80,000 tons)
    Proposal        Share  Average catch   Early    Poor     Good  Lean years
    Closure        45.00%              0       0       0        0       40.00
    One quarter    45.00%        103,164  58,366  70,441  136,004       15.37  TOO RISKY
    Sliding scale  45.00%         99,515  38,361  72,099  128,274       16.81  TOO SLOW
    Steady hand    45.00%         87,237  31,454  68,193  104,749       13.02
    Late start     45.00%         94,225  28,038  66,372  123,626       19.88

| Column | Meaning |
|-|-|
| Rebuilt | The share of futures rebuilt, rounded down |
| At least | That share, allowing for luck: 100% less the "Could be" figure for the futures that aren't rebuilt |
| First year | The earliest deadline at which "At least" would reach the agreed chance, or `never` if none of the treaty's years would do |
| Early | A country's average catch from year 1 to the deadline, which shows who pays meanwhile |

A proposal's standing is the first of these that applies.

| Standing | Meaning |
|-|-|
| `TOO RISKY` | The collapse risk is over the agreed one |
| `TOO SLOW` | "Rebuilt" is under the agreed chance |
| `UNCERTAIN` | "Could be" is over the agreed risk, or "At least" is under the agreed chance |
| `acceptable` | None of those. The fairest of these is still chosen by average catch, and not by "Early" |

To improve on another, a proposal also has to rebuild no fewer futures and lower no country's "Early", and raising either
counts as better. An agreed chance of c% needs as many futures as an agreed risk of (100 − c)%.

"First year" may come after the deadline, and doesn't say that the stock stays on target. Moving the deadline also moves the end of the floor, and so can
change the risk: run the treaty again before agreeing on a new one. With a floor of 0, no fall before the deadline counts
as a collapse, however deep.

## Base tons
A small country may need a steady catch more than a larger share. So any proposal can offer fixed tons, by country name.

    "base_tons": { "Skerry Isles": 20000 }

Each year, a country's quota is its base plus its share of the rest of the limit. With this base, a limit of 120,000 and
shares of 45%, 37.5% and 17.5%, the quotas are 45,000, 37,500 and 37,500. The whole quota is split among the country's
fleets, and is what `--follow` shows.

A country that any proposal gives a base above 0 has a "Base" column. Here "Island base" is the herring's "Sliding scale"
with the base above.

    Skerry Isles (a lean year is under 34,000 tons)
    Proposal        Share    Base  Average catch    Poor    Good  Lean years
    Sliding scale  17.50%       0         46,578  35,534  58,064       12.96
    Island deal    20.00%       0         53,561  40,885  66,769       10.55
    Island base    17.50%  20,000         63,801  52,811  75,257        4.02

A base never raises the limit, so it isn't a guaranteed catch. **A limit that's less than the bases together is divided in
proportion to them,** and a country with no base gets nothing that year. With bases of 30,000 and 10,000, a limit of 20,000
gives 15,000 and 5,000, and a closed fishery stays closed. "Base" still shows the tons as entered.

So if any proposal has a base above 0, the first table has "Short years". It's the average number of years in a future whose
limit is less than that proposal's bases together, closed years included. It counts towards no standing, improvement or
recommendation.

    Proposal       Collapse risk  Could be  Short years  Standing    Improved on by
    Sliding scale          0.08%     0.23%         0.00  acceptable  -
    Island deal            0.07%     0.21%         0.00  acceptable  -
    Island base            0.07%     0.21%         0.13  acceptable  -

## Speed
Each SIMD lane follows one future, 64 at a time on every core. These times are for four cores with AVX-512.

| Treaty | Time | Memory |
|-|-|-|
| examples/herring.json | 0.01 s, or 1 s with `--plain` | 3 MB |
| The same with ten million futures | 4 s | 5 MB |
| [examples/summit.json](examples/summit.json): 500,000 futures, 50 years, 12 fleets, 24 proposals | 2.5 s, or 3.7 s with AVX2 | 6 MB |

The depleted herring's plan adds about 2%. One base in every proposal adds about 10% to the herring's time, and three
that no limit covers nearly double it.

No shortcut changes a figure. Catches are only added up in a year when some age runs short, and only the catches near each
percentile are kept. If bad luck leaves a percentile out of those, its proposal is run again.

## The treaty file
Start from [examples/herring.json](examples/herring.json), whose stock is made up. A *range* is
`{ "low": …, "high": … }`, and each future draws its own stock and survey bias evenly from those. Tons are
whole numbers up to a billion, and percents have up to two decimals. Defaults are in brackets.

| In | Field | Meaning |
|-|-|-|
| `terms` | `years` [40], `futures` [10000], `seed` [1] | Up to 1,000 years and ten million futures |
| | `collapse_below_percent` | A future collapses if its spawning stock ends any year below this much of the unfished one |
| | `max_risk_percent` | 0.01 to 100: the agreed risk of a collapse |
| | `rebuilding` [none] | A plan, with the fields below |
| `rebuilding` | `target_percent` | Of the unfished spawning stock, and not below `collapse_below_percent` |
| | `by_year` | The deadline, from 1 to `years` |
| | `min_chance_percent` | 0.01 to 99.99: the agreed chance of being on target then |
| | `floor_percent` [`collapse_below_percent`] | The level of a collapse before the deadline, and not above the usual one |
| `stock` | `name` | |
| | `unfished_tons`, `starting_percent` | Ranges: the spawning stock with no fishing (at least 1), and how much of it there is today |
| | `natural_death_percent` | Range, 1 to 99: the fish that die each year without fishing |
| | `growth_rate` | Range, 0.01 to 10: von Bertalanffy's *K* |
| | `steepness` | Range, 0.2 to 0.99: the share of the young that a fifth of the spawners still have (Beverton-Holt) |
| | `first_spawning_age`, `full_spawning_age`, `oldest_age` | 1 to 100. Older fish count as the oldest age |
| | `spawning_noise`, `spawning_persistence` [0] | 0 to 2: the log standard deviation of spawning. 0 to 0.9: its correlation with last year's |
| | `catchable_percent` [90] | 1 to 99: the most of one age that all fleets can catch in a year |
| `survey` | `noise`, `bias` [1] | 0 to 2: the log standard deviation of its count of spawners. Range, 0.1 to 10: a lasting factor on it |
| `countries` | `name`, `share_percent`, `fleets` | The shares add up to 100 |
| | `lean_below_tons` | A year with a smaller catch is lean |
| `fleets` | `name`, `share_percent` [100] | Its share of its country's quota |
| | `ages`, `other_ages_percent` [0] | The range of ages that it prefers, and how readily it catches the rest |
| `proposals` | `name`, `rule` | |
| | `share_percents` [the countries' own] | New shares, by country name |
| | `base_tons` [0 for each] | Tons that come before the shares, for any of the countries, by name |

A rule is `{ "kind": "fixed", "tons": … }`, or `{ "kind": "rate", "percent": … }`, which takes that much of
the estimated spawning stock. A rate can also have these.

| Field | Meaning |
|-|-|
| `surveys_averaged` [1] | How many of the latest surveys make the estimate |
| `closed_below_tons` [0], `full_above_tons` [the same] | The rate slides from nothing at the first estimate to all of it at the second |
| `max_change_percent` | The most that the limit moves in a year while the stock looks healthy |
| `max_tons` [a billion] | A cap on the limit |

No two proposals, or two countries, can have the same name. But look-alike letters of different alphabets, such as
a Latin and a Cyrillic "a", make different names, so two that read the same can both be in a briefing.

[NOTES.md](NOTES.md) has the model's finer points.

## What's proved, and what's tested
The proofs cover the steps below, for every input. Much of what joins those steps is only tested, and so is a briefing as a
whole. `--plain` and `--follow` use a second simulation, the *plain run*, of which only the split into quotas is proved.

**Proved:**
- **Quotas.** Each year's limit is split into whole-ton national quotas that add up to it exactly, whatever the bases.
  They're the ones that the plain run gives for that limit.
  - With no bases, each is less than a ton from its exact share. A country's quota is split among its fleets in that way too.
  - If the limit covers the bases, each quota is at least its base, and less than a ton from that plus the exact share
    of the rest.
  - If it doesn't, each is at most its base, and less than a ton from its part of the limit in proportion to the bases.
- **Catches.** No fleet or country lands more than its quota. A country's catch is what its fleets landed.
- **Fishing.** No fleet takes more fish of an age than the fleets before it have left.
  - A fleet with a gram or more to catch wants its whole quota, to within 0.003%, however little there is.
  - The shortcuts for speed change nothing: a season lands and leaves exactly what [a model with none](src/season_model.stet) does.
  - What the fleets land together has left the sea, as long as no age has over ten billion tons. Rounding may account
    for 0.001% of the landings, and for each fleet, a kilogram and a 16-millionth of the sea.
- **Limits.** A fixed rule gives its tons. A rate's estimate is the average of its latest surveys. Its limit is the sliding
  percent of that, held within `max_change_percent` and then capped. An estimate is *healthy* if it reaches `full_above_tons`.
  - The limit is 0 while the estimate is under `closed_below_tons`.
  - Between two healthy years, a limit that wasn't 0 never moves a whole ton more than `max_change_percent`.
  - Before it's held or capped, it's no more than its percent of an estimate of up to 10³⁰ tons, and is that
    much (or a billion) if the estimate is healthy. Both are to within two tons and a millionth.
- **Collapses.** Each batch of up to 64 futures counts just those that ended some year below that year's level, which is a
  plan's floor before its deadline. Adding two counts together loses none.
- **Rebuilding.** For each year, a batch counts just the futures that ended it at or above the target, and adding loses none
  of those either. The number rebuilt is the count for the deadline year. "At least" and "First year" are exactly as defined
  above. "At least" is never above "Rebuilt", and never falls when more of the same number of futures are rebuilt.
- **Short years.** Each batch counts just its futures' years whose limit is less than the bases together, and adding loses none.
- **Luck.** "Could be" is exactly the figure defined above. It's never below the collapse risk shown, and never falls
  when more of the same number of futures collapse. The fewest futures are as given above.
- **Standings.** A proposal is judged acceptable just when "Could be" is at most the agreed risk and, with a plan, "At least"
  reaches the agreed chance. It's too risky just when its collapse risk is over the agreed one, and otherwise too slow
  just when its share rebuilt is under the agreed chance. Rounding either figure never moves it across the agreed one.
- **Improvements.** One proposal improves on another just when none of these is worse and one is better: each country's
  average catch, early catch and lean years, the number of collapses and the number rebuilt.
- **The recommendation.** Going by the run's figures, the proposal that a printed briefing recommends is acceptable, so it's
  never too risky or too slow, and no other improves on it. One is named if any is acceptable, and otherwise the briefing
  gives the right reason.
  - No acceptable proposal is fairer, wherever it's listed. Shares compare just as their exact fractions do.
- **Lost output.** If writing a briefing, the years for `--follow` or the help fails, the exit code is 3.

**Enforced by the compiler,** except in the plain run: a catch rule's only inputs are its own terms and the surveys. That a
survey has the agreed noise and bias, and so doesn't give away the true stock, is only tested.

**Only tested:**
- That a valid treaty is read as it's written and gets an answer, with no crash. That a refusal states its field's own range.
- What joins the proved steps:
  - Every proposal meets the same futures. Each is followed for all the treaty's years, and counted just once for each
    proposal, on any number of cores and when a proposal is run again.
  - Each year's limit comes from the proposal's own rule and that year's survey.
  - The bases, shares, preferred ages, `catchable_percent` and `full_above_tons` that are used are those in the file, and go to
    the right countries and fleets.
  - Collapses and rebuilding go by the stock that was fished, as a share of its unfished spawning stock.
- That scarce fish are divided in proportion to what each fleet wants, and that entering a fleet as several with the same
  preferences changes no catch or stock, but for rounding.
- Which of several equally fair proposals is recommended, and the percent in "Each country gets at least…".
- That stocks, surveys, limits and catches match the plain run's to the last bit, and that `--plain` gives the same briefing,
  with or without a plan or base tons.
- That a plan changes no survey, limit, quota or catch.
- That a stock that grows past 10²⁴ tons stops the whole run, and that no other does.
- The biology, the random draws, the average and early catches, lean years, average short years and percentiles, and the
  briefing's tables, including that each row shows its own figures and standing.
- That a lucky pass is as rare as is said above, taking the futures to be independent.

**Checked on every run:**
- The treaty's ranges, that its shares add up to 100, that a plan fits its terms, that only its countries have bases, and
  that each proposal's figures come from the right number of futures.
- That the stock ends each year within 10²⁴ tons, so that one that has overflowed can't pass for safe. It isn't proved that
  it stays so. The proofs above are about the years that pass this check.
