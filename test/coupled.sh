#!/bin/sh
# Runs the built program, $PROGRAM, on a 40 m by 30 m yard whose rods may be coupled.
set -eu
. "$(dirname "$0")/timer.sh"

# Takes the soil, the step and touch limits, and the end of the stock line.
yard() {
  cat <<END
soil $1
fault 2000 at 0,0,0.5
step-limit $2
touch-limit $3
property 0,0 40,0 40,30 0,30
yard 0,0 40,0 40,30 0,30
mesh 0,0 40,30 depth 0.5 wires 5 by 4 diameter 10
stock 500 rods length 3 diameter 16 $4
END
}

# Rods that reach the clay do the whole job.
yard '1000 to 5 then 50' 900 900 'coupled 3' > site
"$PROGRAM" site > out
grep -q '^  rod .* length 9 diameter 16$' out
[ "$(grep -c '^  wire ' out)" = 0 ]

# No copper meets this step limit. Single rods soon stop helping, but coupled ones go on.
yard '1000 to 8 then 20' 30 50000 '' > single
yard '1000 to 8 then 20' 30 50000 'coupled 3' > coupled
single=$(milliseconds_to_run single)
coupled=$(milliseconds_to_run coupled)
grep -q '^FAIL' out
echo "single: $single ms, coupled: $coupled ms"
[ "$coupled" -le $((3 * single)) ]
