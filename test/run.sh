#!/bin/sh
# Runs the built program, $PROGRAM, since only that uses the real vector instructions and threads.
set -eu

tests=$(cd "$(dirname "$0")" && pwd)
examples="$tests/../examples"
scratch=$PWD

title="setting up"
trap 'test $? -eq 0 || echo "failed: $title" >&2' EXIT

# Begins a check, in an empty folder of its own. The helpers below work on its treaty.json.
check() {
  title=$1
  cd "$(mktemp -d "$scratch/check.XXXXXX")"
}

fail() {
  echo "$1" >&2
  exit 1
}

start_from() { cp "$1" treaty.json; }

# rewrite NAME TEXT replaces every field with that name, however the file is laid out. It fails if
# there's none, or if one holds anything but a number or an object with no other inside it.
rewrite() {
  field="\"$1\"[[:space:]]*:[[:space:]]*([-+.0-9eE]+|[{][^{}]*[}])"
  tr -d '\n' < treaty.json > one_line
  named=$(grep -o "\"$1\"" one_line | wc -l)
  matched=$(grep -oE "$field" one_line | wc -l)
  test "$named" -gt 0 || fail "the treaty has no $1"
  test "$matched" -eq "$named" || fail "not every $1 can be replaced"
  sed -E "s/$field/$2/g" one_line > treaty.json
}

set_field() { rewrite "$1" "\"$1\": $2"; }
add_plan() { rewrite collapse_below_percent "&, \"rebuilding\": { $1 }"; }
add_bases_to_every_proposal() { rewrite rule "&, \"base_tons\": { $1 }"; }

# Later lines look at what the last of these printed.
run() { "$PROGRAM" treaty.json "$@" > printed; }

# Jobs finish in any order on real threads, and the number of cores changes nothing.
expect_plain_briefing() {
  "$PROGRAM" treaty.json --plain > plain
  run
  diff plain printed || fail "the lanes differ from the plain run"
  for cores in 1 3 16; do
    STET_CORES=$cores "$PROGRAM" treaty.json > printed
    diff plain printed || fail "the lanes differ from the plain run on $cores cores"
  done
}

expect_saved() { diff "$tests/expected/$1.out" printed || fail "the output isn't $1.out"; }
expect_line() { grep -q "$1" printed || fail "no line matches: $1"; }
expect_equal() { test "$1" = "$2" || fail "got '$1' in place of '$2'"; }

# In a logbook of three countries, the limit is column 4, and the quotas are 5, 7 and 9.
years_that_add_up() { awk '$1 ~ /^[0-9]+$/ && $4 == $5 + $7 + $9 { n++ } END { print n }' printed; }

expect_runaway() {
  code=0
  run "$@" 2> complaint || code=$?
  expect_equal "$code" 1
  test ! -s printed || fail "a refused treaty got an answer"
  grep -q 'grows past 10^24 tons' complaint || fail "it was refused for another reason"
}

# The most noise over the most years allowed, with a last block of futures that isn't full.
start_from_wild_stock() {
  start_from "$examples/herring.json"
  set_field years 1000
  set_field futures 101
  set_field unfished_tons '{ "low": 3600000, "high": 1000000000 }'
  set_field spawning_noise 2
  set_field spawning_persistence 0.9
  set_field noise 2
}

# The most futures allowed, for one year each, with the smallest risk that can be agreed.
start_from_most_futures() {
  start_from "$tests/pond.json"
  set_field futures 10000000
  set_field max_risk_percent 0.01
}

# Its limits are sometimes nothing, sometimes short of these bases and sometimes over them.
start_from_depleted_with_bases() {
  start_from "$examples/depleted.json"
  set_field futures 2001
  add_bases_to_every_proposal '"Skerry Isles": 30000, "Norland": 10001'
}

# The 71st of its futures runs away.
start_from_booming_stock() {
  start_from "$examples/herring.json"
  set_field seed 3
  set_field natural_death_percent '{ "low": 90, "high": 90 }'
  set_field growth_rate '{ "low": 10, "high": 10 }'
  set_field steepness '{ "low": 0.2, "high": 0.2 }'
  set_field first_spawning_age 1
  set_field full_spawning_age 2
  set_field spawning_noise 2
  set_field spawning_persistence 0.9
}

check "the herring gets the plain run's briefing"
start_from "$examples/herring.json"
expect_plain_briefing
expect_line '^Recommended: Island deal$'

check "the examples print every line that README.md shows of them"
for name in herring depleted bases; do "$PROGRAM" "$examples/$name.json"; done > printed
awk '/^```/ { is_output = !is_output; next } is_output' "$tests/../README.md" > shown
test -s shown || fail "README.md shows no output"
if grep -vxFf printed shown; then fail "no example prints those lines"; fi

check "a wild stock gets the plain run's briefing"
start_from_wild_stock
expect_plain_briefing
expect_line '^No proposal is recommended'

check "the printed quotas add up to the limit, in each of 7 proposals' 40 years"
start_from "$examples/herring.json"
run --follow 10000
expect_equal "$(years_that_add_up)" 280

check "the most futures show the smallest risk that can be agreed"
start_from_most_futures
run
expect_saved pond_most_futures

# With all of its futures, `--plain` would take many minutes.
check "a large negotiation gets its saved briefing"
start_from "$examples/summit.json"
run
expect_saved summit

check "a large negotiation in fewer futures gets the plain run's briefing"
start_from "$examples/summit.json"
set_field futures 2001
set_field years 15
expect_plain_briefing

check "a plan's figures are the plain run's"
start_from "$examples/depleted.json"
set_field futures 2001
expect_plain_briefing
expect_line '^Recommended: Late start$'

check "a wild stock's figures are the plain run's, with the latest deadline allowed"
start_from_wild_stock
add_plan '"target_percent": 15, "by_year": 1000, "min_chance_percent": 0.01, "floor_percent": 0.01'
expect_plain_briefing
expect_line 'by year 1000'

check "the most futures show the highest chance that can be agreed"
start_from_most_futures
add_plan '"target_percent": 85, "by_year": 1, "min_chance_percent": 99.99'
run
expect_line '^Timid  *0.00%  *0.01%  *100.00%  *99.99%  *1  acceptable'
expect_line '^A fifth  *0.00%  *0.01%  *0.00%  *0.00%  *never  TOO SLOW'

check "bases that are sometimes paid get the plain run's briefing"
start_from_depleted_with_bases
expect_plain_briefing
expect_line ' Base '

check "bases that no limit covers make all 1,000 years short, under all 7 proposals"
start_from_wild_stock
add_bases_to_every_proposal '"Skerry Isles": 1000000000, "Norland": 999999999, "Vestmark": 1000000000'
expect_plain_briefing
expect_line ' Base '
expect_equal "$(grep -c '%  *1000.00  ' printed)" 7

check "quotas with bases add up to the limit, and Vestmark, with none, gets nothing in a short year"
start_from_depleted_with_bases
run --follow 17
expect_equal "$(years_that_add_up)" 200
expect_equal "$(awk '$1 ~ /^[0-9]+$/ && $4 > 0 && $4 < 40001 { print $7 }' printed | sort -u)" 0

check "fleets that want far more old fish than there are get the plain run's briefing"
start_from "$examples/herring.json"
set_field futures 1001
set_field ages '{ "low": 12, "high": 12 }'
expect_plain_briefing

check "the futures before one that runs away get the plain run's briefing"
start_from_booming_stock
set_field futures 70
expect_plain_briefing

for futures in 71 10000000; do
  check "a runaway among $futures futures gets no briefing, whichever thread meets it"
  start_from_booming_stock
  set_field futures "$futures"
  expect_runaway
  expect_runaway --plain
done
