#!/bin/bash
# Times the built program, $PROGRAM, on long tables that have something that's hard to settle.
set -eu

# Runs the program, saves what it prints in the files out and err, and checks its exit code. That's
# 124 if it's too slow. No run here should take much over a second.
expect_exit() {
  expected_code=$1
  shift
  code=0
  timeout 20 "$PROGRAM" "$@" > out 2> err || code=$?
  if [ "$code" != "$expected_code" ]; then
    echo "$*: expected exit code $expected_code, but got $code: $(cat err)"
    exit 1
  fi
}

s_curve="--start 0 0 0 --end 100 30 0 --max-curvature 0.02 --tolerance 0.001"

# The S-curve's inflection is at 52.6466741 and then these digits, which make 400 places.
inflection=\
78037100822815438705689655300326023879895783198999504270289087373873149412746432\
24740259807798875143515573154607777883965695641584594084788883017212154019531307\
86935111300134876020794334238438969949482828735322706520614381064463010262859524\
80323519044736389911462654799303158883455389024305066328969188319250599098268039\
7646846571626833944607040416602281477619596120355008314240348014088958015

expect_exit 0 $s_curve --interval 0.01 --at "52.6466741$inflection"
test "$(wc -l < out)" -eq 10535
grep -qF ' 52.646674   50.000000  15.000000  25.028557  1.70300e-404' out

expect_exit 1 --start 0 0.0000005 -60 --end 60 0.0000005 60 --max-curvature 1 --tolerance 0.001 \
  --points 10001 --offsets 20
grep -qF 'precisely enough' err
test ! -s out

# The same, and sets `ms` to the processor time that it took.
timed() {
  TIMEFORMAT=%3U
  { time expect_exit "$@"; } 2> seconds
  ms=$((10#$(tr -cd 0-9 < seconds)))
}

# Takes an exit code, a request with an @ in it, what the @ is in a hard request and in an easy one,
# and the options for a short table and a long one. What's hard should add as much time to the long
# table as to the short one. The bound is twice that, for a noisy machine.
expect_same_extra() {
  exit_code=$1 hard=${2//@/$3} easy=${2//@/$4} short=$5 long=$6
  timed 0 $easy $long
  bound=$((2 * ms + 100))
  timed "$exit_code" $hard $short
  bound=$((bound + 2 * ms))
  timed "$exit_code" $hard $long
  if [ "$ms" -gt "$bound" ]; then
    echo "$hard $long: expected at most $bound ms, but it took $ms"
    exit 1
  fi
}

# The sine of 45 degrees is 0.707106781 and then these digits.
sine=\
18654752440084436210484903928483593768847403658833986899536623923105351942519376\
71638207863675069231154561485124624180279253686063220607485499679157066113329637\
52796377899975250576391030285735054779985802985137267298431007364258709320444599\
30477616461524215435716072541988130181399762570399484362669827316590441482031030\
7629176197527372875143879980864917787610168765928505677187301

limits="--max-curvature 1 --tolerance 0.001"
even=("--points 5" "--points 4001")
round=("--interval 50" "--interval 0.03")

# Between the ends, a curvature is nearly zero, a station is nearly a tie, or a y is exactly one.
expect_same_extra 0 "$s_curve --at 52.646674@$inflection" 1 2 "${round[@]}"
expect_same_extra 0 "$s_curve --station -52.646674@$inflection" 6 7 "${even[@]}"
expect_same_extra 1 "--start 0 @ -60 --end 60 @ 60 $limits --offsets 20" 5e-7 4e-7 "${even[@]}"

# The last station is nearly a tie, on an S-curve of half the size.
request="--start 0 0 0 --end 50 15 0 $limits --station -52.646674@$inflection"
expect_same_extra 0 "$request" 6 7 "${even[@]}"
expect_same_extra 0 "$request" 6 7 "${round[@]}"

# An offset point is nearly a tie in the first row or the last, or the curvature is nearly the limit.
for request in \
  "--start 0 0 45 --end 100 30 10 $limits --offsets 7.0710678@${sine}e-7" \
  "--start 0 0 10 --end 100 30 45 $limits --offsets 7.0710678@${sine}e-7" \
  "--start 0 0 -45 --end 200 0 45 --tolerance 0.001 --max-curvature 0.0070710678@${sine}9"
do
  expect_same_extra 0 "$request" 1 2 "${even[@]}"
  expect_same_extra 0 "$request" 1 2 "${round[@]}"
done
