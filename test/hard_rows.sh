#!/bin/bash
# Times the built program, $PROGRAM, on long tables that have something that's hard to settle.
set -eu

. "$(dirname "$0")/helpers.sh"

# No run here should take much over a second.
time_limit=20

s_curve="--start 0 0 0 --end 100 30 0 --max-curvature 0.02 --tolerance 0.001"

# The S-curve's inflection is at 52.6466741 and then these digits, which make 400 places.
inflection=\
78037100822815438705689655300326023879895783198999504270289087373873149412746432\
24740259807798875143515573154607777883965695641584594084788883017212154019531307\
86935111300134876020794334238438969949482828735322706520614381064463010262859524\
80323519044736389911462654799303158883455389024305066328969188319250599098268039\
7646846571626833944607040416602281477619596120355008314240348014088958015

expect_exit 0 $s_curve --interval 0.01 --at "52.6466741$inflection"
test "$(wc -l < out)" -eq 10535
expect_text out ' 52.646674   50.000000  15.000000  25.028557  1.70300e-404'

expect_exit 1 --start 0 0.0000005 -60 --end 60 0.0000005 60 --max-curvature 1 --tolerance 0.001 \
  --points 10001 --offsets 20
expect_text err 'precisely enough'
test ! -s out

# Does what expect_exit does, and sets `ms` to the processor time that it took.
timed() {
  TIMEFORMAT=%3U
  { time expect_exit "$@"; } 2> seconds
  ms=$((10#$(tr -cd 0-9 < seconds)))
}

# What's hard should add as much time to a long table as to a short one. The bound is twice that, for
# a noisy machine. Each argument is NAME=VALUE:
#   request      the command line, with an @ in it
#   hard, easy   what the @ is in a hard request, and in an easy one
#   short, long  the options for a short table, and for a long one
#   exit_code    that of the hard request, which is 0 by default
expect_same_extra() {
  local request hard easy short long exit_code=0
  local "$@"
  local hard_request=${request//@/$hard} easy_request=${request//@/$easy}
  timed 0 $easy_request $long
  bound=$((2 * ms + 100))
  timed "$exit_code" $hard_request $short
  bound=$((bound + 2 * ms))
  timed "$exit_code" $hard_request $long
  if [ "$ms" -gt "$bound" ]; then
    echo "$hard_request $long: expected at most $bound ms, but it took $ms"
    exit 1
  fi
}

# The sine of 45 degrees is 0.707106781 and then these digits.
sine=\
18654752440084436210484903928483593768847403658833986899536623923105351942519376\
71638207863675069231154561485124624180279253686063220607485499679157066113329637\
52796377899975250576391030285735054779985802985137267298431007364258709320444599\
30477616461524215435716072541988130181399762570399484362669827316590441482031030\
7629176197527372875143879980864917787610168765928505677187301

limits="--max-curvature 1 --tolerance 0.001"
even=(short="--points 5" long="--points 4001")
round=(short="--interval 50" long="--interval 0.03")

# Between the ends, a curvature is nearly zero, a station is nearly a tie, or a y is exactly one.
expect_same_extra request="$s_curve --at 52.646674@$inflection" hard=1 easy=2 "${round[@]}"
expect_same_extra request="$s_curve --station -52.646674@$inflection" hard=6 easy=7 "${even[@]}"
expect_same_extra request="--start 0 @ -60 --end 60 @ 60 $limits --offsets 20" hard=5e-7 easy=4e-7 \
  exit_code=1 "${even[@]}"

# The last station is nearly a tie, on an S-curve of half the size.
request="--start 0 0 0 --end 50 15 0 $limits --station -52.646674@$inflection"
expect_same_extra request="$request" hard=6 easy=7 "${even[@]}"
expect_same_extra request="$request" hard=6 easy=7 "${round[@]}"

# An offset point is nearly a tie in the first row or the last, or the curvature is nearly the limit.
for request in \
  "--start 0 0 45 --end 100 30 10 $limits --offsets 7.0710678@${sine}e-7" \
  "--start 0 0 10 --end 100 30 45 $limits --offsets 7.0710678@${sine}e-7" \
  "--start 0 0 -45 --end 200 0 45 --tolerance 0.001 --max-curvature 0.0070710678@${sine}9"
do
  expect_same_extra request="$request" hard=1 easy=2 "${even[@]}"
  expect_same_extra request="$request" hard=1 easy=2 "${round[@]}"
done
