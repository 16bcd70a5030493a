#!/bin/sh
# Runs the built program, $PROGRAM, on large sites with thick metal, in layered soil.
set -eu
. "$(dirname "$0")/timer.sh"

# Takes the diameter of the metal.
piles() {
  for x in $(seq 5 10 65); do
    for y in $(seq 3 10 63); do echo "metal $x,$y,0.1 $x,$y,10 diameter $1"; done
  done
}

# Its underside dips into the clay.
pipeline() { echo "metal 80,-1000,1.6 80,1000,1.6 diameter $1"; }

# Takes the command that writes the metal.
time_to_check() {
  cat > site <<END
soil 300 to 2 then 30
fault 2000 at 0,0,0.5
step-limit 400
touch-limit 250
property 0,0 70,0 70,70 0,70
mesh 0,0 70,70 depth 0.5 wires 8 by 8 diameter 10
$("$@")
END
  milliseconds_to_run site --check
}

# Metal of 50 mm is solved as lines.
for metal in piles pipeline; do
  thin=$(time_to_check $metal 50)
  thick=$(time_to_check $metal 900)
  grep -q '^FAIL' out
  echo "$metal: $thin ms as lines, $thick ms with panels"
  [ "$thick" -le $((5 * thin)) ]
done
