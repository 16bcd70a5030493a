#!/bin/sh
# Runs the built program, $PROGRAM, on the first worked example of IEEE Std 80.
set -eu

# Runs a command, saves what it prints in the files out and err, and checks its exit code.
expect_exit() {
  expected_code=$1
  shift
  code=0
  "$@" > out 2> err || code=$?
  if [ "$code" != "$expected_code" ]; then
    echo "$*: expected exit code $expected_code, but got $code: $(cat err)"
    exit 1
  fi
}

expect_text() {
  grep -q -- "$2" "$1" || { echo "expected '$2' in $1, but got: $(cat "$1")"; exit 1; }
}

cat > site <<END
soil 400
fault 1908 at 0,0,0.5
step-limit 2686
touch-limit 838
property -5,-5 75,-5 75,75 -5,75
stock 20 rods length 7.5 diameter 16
mesh 0,0 70,70 depth 0.5 wires 11 by 11 diameter 10
END

expect_exit 1 "$PROGRAM" site --check
expect_text out 'Resistance  *2\.6'
expect_text out '^FAIL'

expect_exit 0 "$PROGRAM" site
expect_text out '^PASS'

expect_exit 2 "$PROGRAM" missing
expect_text err 'no such file or folder'

expect_exit 0 "$PROGRAM" --help
expect_text out usage

# Neither output exists yet, but both names lead to one file.
mkdir maps
ln -s maps linked
expect_exit 2 "$PROGRAM" site --check --svg maps/both --leakage "$PWD/linked/both"
expect_text err 'both outputs are the same file'
ln -s later link
expect_exit 2 "$PROGRAM" site --check --svg later --leakage link
expect_text later '^<svg '
