# fishstock

Countries that share a fish stock have to agree on a rule that turns each year's survey into a catch limit. Nobody knows
exactly how large the stock is or how well it will breed, so this command tries each proposed rule on thousands of possible
*futures*. Its briefing shows the risk of collapse, each country's likely catch and lean years, and which proposals another
improves on for everyone. It recommends the fairest of those that are safe enough.

## Getting a briefing
The stock, the countries and their proposals go in one JSON file, the *treaty*. From the top of this project, build the
program and run it on an example.

    stet build -o tmp/fishstock
    tmp/fishstock examples/herring.json

The briefing begins like this. It goes on with a table for each of the other two countries, and ends with a legend.

```text
Northern Shelf herring: 10,000 futures of 40 years (seed 2027)
A collapse is a fall below 15% of the unfished spawning stock.
The agreed risk of one is at most 5%.

Recommended: Island deal
Each country gets at least 97% of its best average catch within the agreed risk.

Proposal       Collapse risk  Could be  Standing    Improved on by
Status quo            96.42%    96.94%  TOO RISKY   One quarter, One tenth, Sliding scale, Steady hand, Island deal
Deep cut               5.89%     6.64%  TOO RISKY   -
One quarter           31.04%    32.45%  TOO RISKY   -
One tenth              0.00%     0.09%  acceptable  -
Sliding scale          0.08%     0.23%  acceptable  -
Steady hand            0.04%     0.16%  acceptable  -
Island deal            0.07%     0.21%  acceptable  -

Norland (a lean year is under 80,000 tons)
Proposal        Share  Average catch    Poor     Good  Lean years
Status quo     45.00%         69,585  32,868  144,708       23.46  TOO RISKY
Deep cut       45.00%         84,824  85,500   85,500        0.37  TOO RISKY
One quarter    45.00%        127,880  96,372  160,426        6.32  TOO RISKY
One tenth      45.00%         92,202  74,557  110,993       16.25
Sliding scale  45.00%        119,771  91,373  149,308       11.46
Steady hand    45.00%        105,843  86,685  123,070        6.12
Island deal    43.50%        116,496  88,926  145,223       11.84
```

The first table is the same for everyone. "Collapse risk" is the share of the futures in which the stock collapsed, and
"Could be" is how high that risk could be if those futures were lucky. Both have to be within the agreed risk for a proposal
to be acceptable. One proposal *improves on* another if it's no worse for the risk, or for any country's average catch or
lean years, and is better for at least one of them.

Each country's table shows what it can expect. Catches are in tons a year.

| Column | Meaning |
|-|-|
| Share | This is the country's part of each year's limit. |
| Average catch | This is what it lands, over all the years and futures. It's less than its quota when its fleets run short of fish. |
| Poor, Good | One future in ten averages less than "Poor", and one in ten more than "Good". |
| Lean years | In an average future, its catch is under its own `lean_below_tons` in this many years. |

So under "Island deal", Norland can expect 116,496 tons a year, with about 12 lean years in the 40. "One quarter" would give
it more, but the stock collapses in nearly a third of the futures.

To try your own proposals, copy the example and change it, as [The treaty file](#the-treaty-file) describes. Two options let
you check an answer. `--plain` works out the same briefing slowly, one future at a time, and `--follow` prints one future's
surveys, quotas and catches, year by year.

    tmp/fishstock examples/herring.json --plain
    tmp/fishstock examples/herring.json --follow 17

The program exits with 0 when it has answered, even if no proposal is recommended. It exits with 1 for an invalid treaty,
2 for a wrong option or an unreadable file, and 3 if its answer couldn't be written. A treaty is also invalid if its stock
grows past 10²⁴ tons in any future, which takes a steepness at or very near 0.2 and very noisy spawning.

## Limits to know of
- An acceptable proposal that can't win can still change the winner, by raising a country's best catch. The next section
  says how the best catches count.
- `--follow` rounds "Stock left" to the nearest tenth, so a collapse below 15% can read as 15.0%.
- No two proposals, or two countries, can have the same name, and extra spaces don't make a new one ([NOTES.md](NOTES.md) says
  what counts as a space). But other characters that print as a blank can make a different name, as look-alike letters such
  as a Latin and a Cyrillic "a" do. So two names that read the same can both be in a briefing.

## The fairest proposal
Of the acceptable proposals, the fairest is recommended. Each country's printed average catch is taken as a share of its best
under any of them, or as 100% if its best is 0. The proposal whose smallest share is largest wins. Where those tie exactly, the
second smallest decides, and so on. The briefing gives the winner's smallest share, rounded down. The others are still
shown as acceptable, since the choice among them is political.

## Luck in the draw
"Collapse risk" is the share of the tried futures that collapsed, rounded up. Another seed would change it, and "Could be"
allows for that. If C of N futures collapsed, it's the least risk u, in steps of 0.01% from 0.01% up, for which
N·u − C ≥ 3·√(N·u·(1 − u)).

| Standing, without a plan | Meaning |
|-|-|
| `acceptable` | "Could be" is at most the agreed risk. Only these are recommended, or count towards a country's best catch |
| `UNCERTAIN` | Only "Could be" is over the agreed risk. More futures may settle it |
| `TOO RISKY` | The collapse risk itself is over the agreed one |

This makes a lucky pass rare, but not impossible. A proposal that's truly just over an agreed risk of up to 50% passes
on fewer than one seed in 400, and on more with a higher agreed risk and few futures. Each further seed or proposal is
another chance, so agree on the seed first. "Could be" doesn't allow for wrong assumptions about the stock, the survey or
the fleets, and more futures don't mend those.

Even if none collapses, an agreed risk of r% needs at least 900 / r − 9 futures. A proposal near that risk needs far more.

| Agreed risk | 10% | 5% | 1% | 0.1% | 0.01% |
|-|-|-|-|-|-|
| Fewest futures | 81 | 171 | 891 | 8,991 | 89,991 |

## Rebuilding a depleted stock
[examples/depleted.json](examples/depleted.json) starts the herring at 10% to 16% of its unfished spawning stock. By the
usual terms, even a closed fishery would have an 83% risk, and nothing could be recommended. So its `terms` have a plan.

    "rebuilding": { "target_percent": 30, "by_year": 10, "min_chance_percent": 70, "floor_percent": 7 }

A future is *rebuilt* if it ends year 10 with at least 30% of its own unfished spawning stock. Reaching that earlier and
falling back doesn't count. It collapses if it ends one of years 1 to 9 below the floor of 7%, or year 10 or a later one
below the usual 15%. A plan only judges: it changes no survey, limit, quota or catch, and `--follow` prints the same.

    tmp/fishstock examples/depleted.json

Here is part of what that prints.

```text
Recommended: Late start
Each country gets at least 100% of its best average catch within the agreed risk and the plan.

Proposal       Collapse risk  Could be  Rebuilt  At least  First year  Standing    Improved on by
Closure                0.00%     0.09%   96.28%    95.66%           8  acceptable  -
One quarter           59.75%    61.22%   11.50%    10.57%       never  TOO RISKY   -
Sliding scale          0.10%     0.25%   61.35%    59.87%          13  TOO SLOW    -
Steady hand            0.05%     0.18%   71.77%    70.40%          10  acceptable  -
Late start             0.00%     0.09%   85.61%    84.52%           9  acceptable  -

Norland (a lean year is under 80,000 tons)
Proposal        Share  Average catch   Early    Poor     Good  Lean years
Closure        45.00%              0       0       0        0       40.00
One quarter    45.00%        103,164  58,366  70,441  136,004       15.37  TOO RISKY
Sliding scale  45.00%         99,515  38,361  72,099  128,274       16.81  TOO SLOW
Steady hand    45.00%         87,237  31,454  68,193  104,749       13.02
Late start     45.00%         94,225  28,038  66,372  123,626       19.88
```

| Column | Meaning |
|-|-|
| Rebuilt | The share of futures rebuilt, rounded down |
| At least | That share, allowing for luck: 100% less the "Could be" figure for the futures that aren't rebuilt |
| First year | The earliest deadline at which "At least" would reach the agreed chance, or `never` if none of the treaty's years would do |
| Early | A country's average catch from year 1 to the deadline, which shows who pays meanwhile |

A proposal's standing is the first of these that applies.

| Standing | Meaning |
|-|-|
| `TOO RISKY` | The collapse risk is over the agreed one |
| `TOO SLOW` | "Rebuilt" is under the agreed chance |
| `UNCERTAIN` | "Could be" is over the agreed risk, or "At least" is under the agreed chance |
| `acceptable` | None of those. The fairest of these is still chosen by average catch, and not by "Early" |

To improve on another, a proposal also has to rebuild no fewer futures and lower no country's "Early", and raising either
counts as better. An agreed chance of c% needs as many futures as an agreed risk of (100 − c)%.

"First year" may come after the deadline, and doesn't say that the stock stays on target. Moving the deadline also moves the end of the floor, and so can
change the risk: run the treaty again before agreeing on a new one. With a floor of 0, no fall before the deadline counts
as a collapse, however deep.

## Base tons
A small country may need a steady catch more than a larger share. So any proposal can offer fixed tons, by country name.

    "base_tons": { "Skerry Isles": 20000 }

Each year, a country's quota is its base plus its share of the rest of the limit. With this base, a limit of 120,000 and
shares of 45%, 37.5% and 17.5%, the quotas are 45,000, 37,500 and 37,500. The whole quota is split among the country's
fleets, and is what `--follow` shows.

In [examples/bases.json](examples/bases.json), "Island base" is the herring's "Sliding scale" with the base above.

    tmp/fishstock examples/bases.json

A country that any proposal gives a base above 0 has a "Base" column.

```text
Skerry Isles (a lean year is under 34,000 tons)
Proposal        Share    Base  Average catch    Poor    Good  Lean years
Sliding scale  17.50%       0         46,578  35,534  58,064       12.96
Island deal    20.00%       0         53,561  40,885  66,769       10.55
Island base    17.50%  20,000         63,801  52,811  75,257        4.02
```

A base never raises the limit, so it isn't a guaranteed catch. **A limit that's less than the bases together is divided in
proportion to them,** and a country with no base gets nothing that year. With bases of 30,000 and 10,000, a limit of 20,000
gives 15,000 and 5,000, and a closed fishery stays closed. "Base" still shows the tons as entered.

So if any proposal has a base above 0, the first table has "Short years". It's the average number of years in a future whose
limit is less than that proposal's bases together, closed years included. It counts towards no standing, improvement or
recommendation.

```text
Proposal       Collapse risk  Could be  Short years  Standing    Improved on by
Sliding scale          0.08%     0.23%         0.00  acceptable  -
Island deal            0.07%     0.21%         0.00  acceptable  -
Island base            0.07%     0.21%         0.13  acceptable  -
```

## Speed
Each SIMD lane follows one future, 64 at a time on every core. These times are for four cores with AVX-512.

| Treaty | Time | Memory |
|-|-|-|
| examples/herring.json | 0.01 s, or 1 s with `--plain` | 3 MB |
| The same with ten million futures | 4 s | 5 MB |
| [examples/summit.json](examples/summit.json): 500,000 futures, 50 years, 12 fleets, 24 proposals | 2.5 s, or 3.7 s with AVX2 | 6 MB |

The depleted herring's plan adds about 2%. One base in every proposal adds about 10% to the herring's time, and three
that no limit covers nearly double it.

No shortcut changes a figure. Catches are only added up in a year when some age runs short, and only the catches near each
percentile are kept. If bad luck leaves a percentile out of those, its proposal is run again.

## The treaty file
Start from [examples/herring.json](examples/herring.json), whose stock is made up. A *range* is
`{ "low": …, "high": … }`, and each future draws its own stock and survey bias evenly from those. Tons are
whole numbers up to a billion, and percents have up to two decimals. Defaults are in brackets.

| In | Field | Meaning |
|-|-|-|
| `terms` | `years` [40], `futures` [10000], `seed` [1] | Up to 1,000 years and ten million futures |
| | `collapse_below_percent` | A future collapses if its spawning stock ends any year below this much of the unfished one |
| | `max_risk_percent` | 0.01 to 100: the agreed risk of a collapse |
| | `rebuilding` [none] | A plan, with the fields below |
| `rebuilding` | `target_percent` | Of the unfished spawning stock, and not below `collapse_below_percent` |
| | `by_year` | The deadline, from 1 to `years` |
| | `min_chance_percent` | 0.01 to 99.99: the agreed chance of being on target then |
| | `floor_percent` [`collapse_below_percent`] | The level of a collapse before the deadline, and not above the usual one |
| `stock` | `name` | |
| | `unfished_tons`, `starting_percent` | Ranges: the spawning stock with no fishing (at least 1), and how much of it there is today |
| | `natural_death_percent` | Range, 1 to 99: the fish that die each year without fishing |
| | `growth_rate` | Range, 0.01 to 10: von Bertalanffy's *K* |
| | `steepness` | Range, 0.2 to 0.99: the share of the young that a fifth of the spawners still have (Beverton-Holt) |
| | `first_spawning_age`, `full_spawning_age`, `oldest_age` | 1 to 100. Older fish count as the oldest age |
| | `spawning_noise`, `spawning_persistence` [0] | 0 to 2: the log standard deviation of spawning. 0 to 0.9: its correlation with last year's |
| | `catchable_percent` [90] | 1 to 99: the most of one age that all fleets can catch in a year |
| `survey` | `noise`, `bias` [1] | 0 to 2: the log standard deviation of its count of spawners. Range, 0.1 to 10: a lasting factor on it |
| `countries` | `name`, `share_percent`, `fleets` | The shares add up to 100 |
| | `lean_below_tons` | A year with a smaller catch is lean |
| `fleets` | `name`, `share_percent` [100] | Its share of its country's quota |
| | `ages`, `other_ages_percent` [0] | The range of ages that it prefers, and how readily it catches the rest |
| `proposals` | `name`, `rule` | |
| | `share_percents` [the countries' own] | New shares, by country name |
| | `base_tons` [0 for each] | Tons that come before the shares, for any of the countries, by name |

A rule is `{ "kind": "fixed", "tons": … }`, or `{ "kind": "rate", "percent": … }`, which takes that much of
the estimated spawning stock. A rate can also have these.

| Field | Meaning |
|-|-|
| `surveys_averaged` [1] | How many of the latest surveys make the estimate |
| `closed_below_tons` [0], `full_above_tons` [the same] | The rate slides from nothing at the first estimate to all of it at the second |
| `max_change_percent` | The most that the limit moves in a year while the stock looks healthy |
| `max_tons` [a billion] | A cap on the limit |

[NOTES.md](NOTES.md) has the model's finer points.

## What's proved, and what's only tested
The proofs cover single steps of the program, for every input. Much of what joins those steps is only tested, and so is a
briefing as a whole. `--plain` and `--follow` use a second simulation, the *plain run*, of which only the split into quotas
is proved.

### The promises of SPEC.md
1. **National quotas sum exactly to the limit in whole tons, matching a plain run.** It's proved that each year's limit is
   split into whole-ton quotas that add up to it exactly, whatever the bases, and that they're the ones that the plain run
   gives for that limit. It's only tested that the two runs reach the same limits, and print the same briefing.
2. **Catch rules see only the surveys.** The compiler enforces that a rule's only inputs are its own terms and the surveys,
   except in the plain run. It's only tested that a survey has the agreed noise and bias, and so doesn't give away the true
   stock.
3. **No fleet catches fish that aren't there.** It's proved that no fleet takes more fish of an age than the fleets before it
   have left, and that no fleet or country lands more than its quota. What the fleets land together is proved to have left
   the sea, to within the rounding below. The plain run's fishing is only tested.
4. **A proposal over the agreed collapse risk is never recommended.** Going by the run's figures, it's proved that the
   proposal that a printed briefing recommends is acceptable, so it's never too risky or too slow. The counting of collapses
   is proved for each batch of futures. It's only tested that each future is counted once, and is judged by the stock that
   was fished. The figures are estimates, so a risky proposal can still pass by [rare luck](#luck-in-the-draw).

### Tolerances in the proofs
- With no bases, each quota is less than a ton from its exact share. A country's quota is split among its fleets in that
  way too.
- If the limit covers the bases, each quota is at least its base, and less than a ton from that plus the exact share of the
  rest. If it doesn't, each is at most its base, and less than a ton from its part of the limit in proportion to the bases.
- That landed fish have left the sea is proved as long as no age has over ten billion tons. Rounding may account for 0.001%
  of the landings, and for each fleet, a kilogram and a 16-millionth of the sea.
- A fleet with a gram or more to catch wants its whole quota to within 0.003%, however little there is.
- Before a rate's limit is held or capped, it's no more than its percent of an estimate of up to 10³⁰ tons, and is that much
  (or a billion) if the estimate reaches `full_above_tons`. Both are to within two tons and a millionth.

### What else is proved
- **Fishing.** A country's catch is what its fleets landed. The shortcuts for speed change nothing: a season lands and leaves
  exactly what [a model with none](src/season_model.stet) does.
- **Limits.** A fixed rule gives its tons. A rate's estimate is the average of its latest surveys. Its limit is the sliding
  percent of that, held within `max_change_percent` and then capped. An estimate is *healthy* if it reaches `full_above_tons`.
  - The limit is 0 while the estimate is under `closed_below_tons`.
  - Between two healthy years, a limit that wasn't 0 never moves a whole ton more than `max_change_percent`.
- **Collapses.** Each batch of up to 64 futures counts just those that ended some year below that year's level, which is a
  plan's floor before its deadline. Adding two counts together loses none.
- **Rebuilding.** For each year, a batch counts just the futures that ended it at or above the target, and adding loses none
  of those either. The number rebuilt is the count for the deadline year. "At least" and "First year" are exactly as defined
  above. "At least" is never above "Rebuilt", and never falls when more of the same number of futures are rebuilt.
- **Short years.** Each batch counts just its futures' years whose limit is less than the bases together, and adding loses none.
- **Luck.** "Could be" is exactly the figure defined above. It's never below the collapse risk shown, and never falls
  when more of the same number of futures collapse. The fewest futures are as given above.
- **Standings.** A proposal is judged acceptable just when "Could be" is at most the agreed risk and, with a plan, "At least"
  reaches the agreed chance. It's too risky just when its collapse risk is over the agreed one, and otherwise too slow
  just when its share rebuilt is under the agreed chance. Rounding either figure never moves it across the agreed one.
- **Improvements.** One proposal improves on another just when none of these is worse and one is better: each country's
  average catch, early catch and lean years, the number of collapses and the number rebuilt.
- **The recommendation.** Going by the run's figures, no other proposal improves on the recommended one, and no acceptable
  one is fairer, wherever it's listed. Shares compare just as their exact fractions do. One is named if any is acceptable,
  and otherwise the briefing gives the right reason.
- **Lost output.** If writing a briefing, the years for `--follow` or the help fails, the exit code is 3.

### What else is only tested
- A valid treaty is read as it's written and gets an answer, with no crash. A refusal states its field's own range.
- The proved steps are joined up rightly:
  - Every proposal meets the same futures. Each is followed for all the treaty's years, and counted just once for each
    proposal, on any number of cores and when a proposal is run again.
  - Each year's limit comes from the proposal's own rule and that year's survey.
  - The bases, shares, preferred ages, `catchable_percent` and `full_above_tons` that are used are those in the file, and go to
    the right countries and fleets.
  - Collapses and rebuilding go by the stock that was fished, as a share of its unfished spawning stock.
- Scarce fish are divided in proportion to what each fleet wants. Entering a fleet as several with the same preferences
  changes no catch or stock, but for rounding.
- The right one of several equally fair proposals is recommended, and the percent in "Each country gets at least…" is right.
- Stocks, surveys, limits and catches match the plain run's to the last bit, with or without a plan or base tons.
- A plan changes no survey, limit, quota or catch.
- A stock that grows past 10²⁴ tons stops the whole run, and no other does.
- The biology and the random draws are right, and so are the average and early catches, lean years, average short years and
  percentiles. Each row of the briefing's tables shows its own figures and standing.
- A lucky pass is as rare as is said above, taking the futures to be independent.

### What's checked on every run
- The treaty's numbers are in range, its shares add up to 100, a plan fits its terms, and only its countries have bases.
- Each proposal's figures come from the right number of futures.
- The stock ends each year within 10²⁴ tons, so that one that has overflowed can't pass for safe. It isn't proved that it
  stays so. The proofs above are about the years that pass this check.

## Working on it
`stet prove --thorough` checks the proofs, and `stet test --thorough --scripts` runs the tests. A subject's tests are in the
file of its name in src/, such as src/rebuilding.tests. They build their treaties with src/samples.tests, and the whole
outputs that they expect are in test/expected/. test/run.sh tries the built program, and checks the tables on this page.

The plain run, the season model and the spec functions repeat the code that they check, on purpose. Keep them apart from it.
