#!/bin/sh
# Runs the built program, $PROGRAM, on one site that's turned to face many ways.
set -eu

for degrees in $(seq 0 3 87); do
  awk -v degrees="$degrees" '
    function at(x, y) { return sprintf("%.3f,%.3f", x * c - y * s, x * s + y * c) }
    BEGIN {
      c = cos(degrees * atan2(1, 1) / 45); s = sin(degrees * atan2(1, 1) / 45)
      print "soil 100\nfault 500 at 0,0,0.5\nstep-limit 1000\ntouch-limit 280"
      print "property 0,0", at(40, 0), at(40, 30), at(0, 30)
      print "wire 0,0,0.5", at(40, 0) ",0.5", at(40, 30) ",0.5", at(0, 30) ",0.5 0,0,0.5 diameter 10"
    }' > site
  "$PROGRAM" site > out || { echo "it didn't pass at $degrees°"; exit 1; }
done
