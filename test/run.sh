#!/bin/sh
# Runs the built program, $PROGRAM, since only that uses the real vector instructions and threads.
set -eu

example="$(dirname "$0")/../examples/herring.json"

# The lanes give exactly the plain run's briefing.
"$PROGRAM" "$example" > lanes
"$PROGRAM" "$example" --plain > plain
diff plain lanes
grep -qx 'Recommended: Island deal' lanes

# So they do for a wild stock over the most years allowed, with a last block that isn't full.
sed -e 's/"years": 40/"years": 1000/' -e 's/"futures": 10000/"futures": 101/' \
  -e 's/noise": 0\.[0-9]/noise": 2/' -e 's/persistence": 0.3/persistence": 0.9/' \
  -e 's/4400000/1000000000/' "$example" > wild.json
"$PROGRAM" wild.json > lanes
"$PROGRAM" wild.json --plain > plain
diff plain lanes
grep -q '^No proposal is recommended' lanes

# In each of 7 proposals' 40 years, the printed quotas add up to the printed limit.
"$PROGRAM" "$example" --follow 10000 > years
test "$(awk '$1 ~ /^[0-9]+$/ && $4 == $5 + $7 + $9' years | wc -l)" -eq 280

# The most futures allowed, for one year each, show the smallest risk that can be agreed.
sed -e 's/"futures": 171/"futures": 10000000/' -e 's/risk_percent": 5/risk_percent": 0.01/' \
  "$(dirname "$0")/pond.json" > many.json
"$PROGRAM" many.json > many
sed -e 's/171 futures/10,000,000 futures/' -e 's/at most 5%/at most 0.01%/' -e 's/ 5.00%/ 0.01%/' \
  "$(dirname "$0")/expected/pond.out" | diff - many

# A large negotiation's briefing is the saved one, since `--plain` would take many minutes.
summit="$(dirname "$0")/../examples/summit.json"
"$PROGRAM" "$summit" > summit
diff "$(dirname "$0")/expected/summit.out" summit

# Jobs finish in any order on real threads, and the number of cores changes nothing.
sed -e 's/"futures": 500000/"futures": 2001/' -e 's/"years": 50/"years": 15/' "$summit" > small.json
"$PROGRAM" small.json --plain > plain
for cores in 1 3 16; do
  STET_CORES=$cores "$PROGRAM" small.json > lanes
  diff plain lanes
done

# A plan's figures are the plain run's too, on any number of cores.
depleted="$(dirname "$0")/../examples/depleted.json"
sed -e 's/"futures": 10000/"futures": 2001/' "$depleted" > plan.json
"$PROGRAM" plan.json --plain > plain
grep -qx 'Recommended: Late start' plain
for cores in 1 3 16; do
  STET_CORES=$cores "$PROGRAM" plan.json > lanes
  diff plain lanes
done

# So they are for the wild stock, with the latest deadline allowed.
plan='"target_percent": 15, "by_year": 1000, "min_chance_percent": 0.01, "floor_percent": 0.01'
sed -e "s/\"seed\"/\"rebuilding\": { $plan }, \"seed\"/" wild.json > plan.json
"$PROGRAM" plan.json > lanes
"$PROGRAM" plan.json --plain > plain
diff plain lanes
grep -q 'by year 1000' lanes

# The most futures allowed show the highest chance that can be agreed.
plan='"target_percent": 85, "by_year": 1, "min_chance_percent": 99.99'
sed -e "s/\"years\"/\"rebuilding\": { $plan }, \"years\"/" many.json > plan.json
"$PROGRAM" plan.json > many
grep -q '^Timid  *0.00%  *0.01%  *100.00%  *99.99%  *1  acceptable' many
grep -q '^A fifth  *0.00%  *0.01%  *0.00%  *0.00%  *never  TOO SLOW' many

# The depleted herring's limits are sometimes nothing, sometimes short of these bases and sometimes
# over them. The wild stock's never cover its bases.
bases='"base_tons": { "Skerry Isles": 30000, "Norland": 10001 }'
sed -e 's/"futures": 10000/"futures": 2001/' -e "s/\"rule\"/$bases, \"rule\"/" "$depleted" > bases.json
bases='"base_tons": { "Skerry Isles": 1000000000, "Norland": 999999999, "Vestmark": 1000000000 }'
sed -e "s/\"rule\"/$bases, \"rule\"/" wild.json > wild_bases.json
for treaty in bases.json wild_bases.json; do
  "$PROGRAM" $treaty --plain > plain
  grep -q ' Base ' plain
  for cores in 1 3 16; do
    STET_CORES=$cores "$PROGRAM" $treaty > lanes
    diff plain lanes
  done
done

# So each of the wild stock's 1,000 years is short, under all 7 proposals.
test "$(grep -c '%  *1000.00  ' lanes)" -eq 7

# The printed quotas still add up to the limit, and a limit that's short goes to those with a base.
"$PROGRAM" bases.json --follow 17 > years
test "$(awk '$1 ~ /^[0-9]+$/ && $4 == $5 + $7 + $9' years | wc -l)" -eq 200
test "$(awk '$1 ~ /^[0-9]+$/ && $4 > 0 && $4 < 40001 { print $7 }' years | sort -u)" = 0

# Fleets that want far more old fish than there are get the plain run's briefing too.
sed -e 's/"futures": 10000/"futures": 1001/' -e 's/"ages": {[^}]*}/"ages": { "low": 12, "high": 12 }/' \
  "$example" > scarce.json
"$PROGRAM" scarce.json > lanes
"$PROGRAM" scarce.json --plain > plain
diff plain lanes

# The 71st of these futures runs away. The 70 before it get the plain run's briefing, and any more
# get none, whichever thread meets it.
sed -e 's/"futures": 10000/"futures": 70/' \
  -e 's/"seed": 2027/"seed": 3/' -e 's/persistence": 0.3/persistence": 0.9/' \
  -e 's/spawning_noise": 0.5/spawning_noise": 2/' -e 's/spawning_age": [0-9]/spawning_age": 1/' \
  -e 's/"steepness":.*/"steepness": { "low": 0.2, "high": 0.2 },/' \
  -e 's/"natural_death_percent":.*/"natural_death_percent": { "low": 90, "high": 90 },/' \
  -e 's/"growth_rate":.*/"growth_rate": { "low": 10, "high": 10 },/' \
  -e 's/full_spawning_age": 1/full_spawning_age": 2/' "$example" > runaway.json
"$PROGRAM" runaway.json > lanes
"$PROGRAM" runaway.json --plain > plain
diff plain lanes
for futures in 71 10000000; do
  sed -e "s/\"futures\": 70/\"futures\": $futures/" runaway.json > refused.json
  for option in "" --plain; do
    code=0
    "$PROGRAM" refused.json $option > briefing 2> complaint || code=$?
    test "$code" -eq 1
    test ! -s briefing
    grep -q 'grows past 10^24 tons' complaint
  done
done
