#!/bin/sh
# Runs the built program, $PROGRAM, on a yard with a long bonded wire that runs west or diagonally.
set -eu
. "$(dirname "$0")/timer.sh"

# Takes the wire's far end, and any options.
time_with_wire_to() {
  cat > site <<END
soil 150
fault 10000 at 0,0,0.5
step-limit 900
touch-limit 250
property -4,-4 44,-4 44,34 -4,34
yard 0,0 40,0 40,30 0,30
mesh 0,0 40,30 depth 0.5 wires 5 by 4 diameter 10
wire 0,0,0.5 $1,0.5 diameter 10
END
  shift
  milliseconds_to_run site "$@"
}

expect_alike() {
  echo "west: $1 ms, diagonal: $2 ms"
  [ "$2" -le $((2 * $1)) ] && [ "$1" -le $((2 * $2)) ]
}

expect_alike "$(time_with_wire_to -2000,0 --check)" "$(time_with_wire_to -1414,-1414 --check)"
grep -q 'Worst touch  *70[45]\.' out
grep -q 'Worst step  *31[67]\.' out
grep -q '^FAIL' out

expect_alike "$(time_with_wire_to -6500,0 --check)" "$(time_with_wire_to -4596,-4596 --check)"
grep -q '^PASS' out

expect_alike "$(time_with_wire_to -2000,0)" "$(time_with_wire_to -1414,-1414)"
grep -q '^PASS' out
