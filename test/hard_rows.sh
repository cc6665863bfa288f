#!/bin/bash
# Times the built program, $PROGRAM, on long tables that have something that's hard to settle.
set -eu

# Runs the program, saves what it prints in the files out and err, and checks its exit code. That's
# 124 if it's too slow. No run here should take much over a second.
expect_exit() {
  expected_code=$1
  shift
  code=0
  timeout 20 "$PROGRAM" "$@" > out 2> err || code=$?
  if [ "$code" != "$expected_code" ]; then
    echo "$*: expected exit code $expected_code, but got $code: $(cat err)"
    exit 1
  fi
}

s_curve="--start 0 0 0 --end 100 30 0 --max-curvature 0.02 --tolerance 0.001"

# The S-curve's inflection is at 52.6466741 and then these digits, which make 400 places.
inflection=\
78037100822815438705689655300326023879895783198999504270289087373873149412746432\
24740259807798875143515573154607777883965695641584594084788883017212154019531307\
86935111300134876020794334238438969949482828735322706520614381064463010262859524\
80323519044736389911462654799303158883455389024305066328969188319250599098268039\
7646846571626833944607040416602281477619596120355008314240348014088958015

expect_exit 0 $s_curve --interval 0.01 --at "52.6466741$inflection"
test "$(wc -l < out)" -eq 10535
grep -qF ' 52.646674   50.000000  15.000000  25.028557  1.70300e-404' out

expect_exit 1 --start 0 0.0000005 -60 --end 60 0.0000005 60 --max-curvature 1 --tolerance 0.001 \
  --points 10001 --offsets 20
grep -qF 'precisely enough' err
test ! -s out
