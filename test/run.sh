#!/bin/sh
# Runs the built program, $PROGRAM, since only that uses the real vector instructions and threads.
set -eu

example="$(dirname "$0")/../examples/herring.json"

# The lanes give exactly the plain run's briefing.
"$PROGRAM" "$example" > lanes
"$PROGRAM" "$example" --plain > plain
diff plain lanes
grep -qx 'Recommended: Island deal' lanes

# So they do for a wild stock over the most years allowed, with a last block that isn't full.
sed -e 's/"years": 40/"years": 1000/' -e 's/"futures": 10000/"futures": 101/' \
  -e 's/noise": 0\.[0-9]/noise": 2/' -e 's/persistence": 0.3/persistence": 0.9/' \
  -e 's/4400000/1000000000/' "$example" > wild.json
"$PROGRAM" wild.json > lanes
"$PROGRAM" wild.json --plain > plain
diff plain lanes
grep -q '^No proposal is recommended' lanes

# In each of 7 proposals' 40 years, the printed quotas add up to the printed limit.
"$PROGRAM" "$example" --follow 10000 > years
test "$(awk '$1 ~ /^[0-9]+$/ && $4 == $5 + $7 + $9' years | wc -l)" -eq 280

# The most futures allowed, for one year each.
sed -e 's/"futures": 3/"futures": 10000000/' "$(dirname "$0")/pond.json" > many.json
"$PROGRAM" many.json > many
sed 's/10,000,000 futures/3 futures/' many | diff "$(dirname "$0")/pond.out" -

# A large negotiation's briefing is the one that the program gave before it was tuned.
summit="$(dirname "$0")/../examples/summit.json"
"$PROGRAM" "$summit" > summit
diff "$(dirname "$0")/summit.out" summit

# Jobs finish in any order on real threads, and the number of cores changes nothing.
sed -e 's/"futures": 500000/"futures": 2001/' -e 's/"years": 50/"years": 15/' "$summit" > small.json
"$PROGRAM" small.json --plain > plain
for cores in 1 3 16; do
  STET_CORES=$cores "$PROGRAM" small.json > lanes
  diff plain lanes
done
