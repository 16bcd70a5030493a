#!/bin/sh
# Runs the built program, $PROGRAM, on the larger example and on a large substation.
set -eu
. "$(dirname "$0")/timer.sh"

"$PROGRAM" "$(dirname "$0")/../examples/substation.grid" --svg map.svg --leakage leakage.csv > out
grep -q '^PASS' out
[ "$(grep -c 'floats at' out)" = 2 ]
[ -s map.svg ] && [ -s leakage.csv ] || exit 1

# 6 km of wire, in a surveyor's coordinates. Sverak's formula, which runs high, gives 0.41 ohms.
cat > site <<END
soil 150
fault 10000 at 512000,5403000,0.5
step-limit 1500
touch-limit 800
property 511990,5402990 512210,5402990 512210,5403160 511990,5403160
stock 40 rods length 6 diameter 16
mesh 512000,5403000 512200,5403150 depth 0.5 wires 21 by 16 diameter 12
END

"$PROGRAM" site > out
grep -q 'Resistance  *0\.39' out
grep -q 'Segments  *3175  *3[0-9][0-9][0-9]$' out
grep -q '^PASS' out

# The same grid in layers of the greatest contrast, which may take ten times as long to check.
uniform=$(milliseconds_to_run site --check)
sed 's/^soil 150$/soil 150 to 3 then 15000/' site > layered
layered=$(milliseconds_to_run layered --check)
grep -q 'Segments  *3175$' out
grep -q '^FAIL' out
echo "uniform: $uniform ms, layered: $layered ms"
[ "$layered" -le $((10 * uniform)) ]
