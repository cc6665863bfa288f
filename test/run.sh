#!/bin/sh
# Runs the built program, $PROGRAM, on ordinary ramps and on the largest inputs.
set -eu

. "$(dirname "$0")/helpers.sh"

limits="--max-curvature 0.02 --tolerance 0.001"

expect_exit 0 --help
expect_text out usage

expect_exit 1 --start 0 0 0 --end -100 100 270 $limits
expect_text err 'the curve loops'
test ! -s out

# A long table.
expect_exit 0 --start 0 0 0 --end 100 30 40 $limits --points 20001
test "$(wc -l < out)" -eq 20004
expect_text out ' 53.294086   52.773472   6.223088  15.089381  6.54980e-03'

# The longest table.
expect_exit 0 --start 0 0 0 --end 100 30 40 $limits --points 100000
test "$(wc -l < out)" -eq 100003
expect_text out '106.588171  100.000000  30.000000  40.000000  9.76616e-03'

# The longest staking table, and one with a station too many.
offsets=$(seq -s , -10 9)
expect_exit 0 --start 0 0 0 --end 100 30 40 $limits --interval 0.021322 --offsets "$offsets"
test "$(wc -l < out)" -eq 100003
expect_text out '106.588171    0.000000  100.000000  30.000000  40.000000  9.76616e-03'
expect_exit 1 --start 0 0 0 --end 100 30 40 $limits --interval 0.02132 --offsets "$offsets"
expect_text err 100000
test ! -s out

# The longest table with the most listed stations, and one that they make too long.
at=$(seq -s , -f %g.0005 0 99)
expect_exit 0 --start 0 0 0 --end 100 30 40 $limits --interval 0.021758 --at "$at" --offsets "$offsets"
test "$(wc -l < out)" -eq 100003
test "$(grep -c '^ *[0-9]*\.000500 ' out)" -eq 2000
expect_exit 1 --start 0 0 0 --end 100 30 40 $limits --interval 0.021757 --at "$at" --offsets "$offsets"
expect_text err 100000
test ! -s out

# The most listed stations, with the most digits, at the finest tolerance.
sevens=$(printf '%0400d' 0 | tr 0 7)
expect_exit 0 --start 0 0 0 --end 100 30 40 --max-curvature 1 --tolerance 1e-400 --interval 200 \
  --at "$(seq -s , 0 99 | sed "s/[0-9][0-9]*/&.$sevens/g")" --offsets "$offsets"
test "$(wc -l < out)" -eq 2043
expect_text out " 99.$sevens "

# This round station is some 1e-1598 of the length short of an S-curve's inflection.
expect_exit 0 --start 0 0 0 --end 1e399 1e-400 0 --max-curvature 1 --tolerance 1e-400 \
  --interval 5e398 --offsets 1e-400,-1e399
expect_text out ' 3.60000e-2796'

# The README's tie that can't be settled gives no table, until there's a place for its last digit.
tie="--start 0 0.0000005 -60 --end 60 0.0000005 60 --max-curvature 1 --points 5 --offsets 20"
expect_exit 1 $tie --tolerance 0.001
expect_text err 'precisely enough'
expect_text err --tolerance
test ! -s out
expect_exit 0 $tie --tolerance 1e-7
expect_text out ' -29.9999995 '

# The longest and straightest ramp: a shift d over a length L starts with the curvature 6 d / L^2.
expect_exit 0 --start 0 0 0 --end 1e399 1e-400 0 --max-curvature 1 --tolerance 1e-400
expect_text out ' 6.00000e-1198'

# The longest ramp that turns, at the finest tolerance.
expect_exit 0 --start 0 0 0 --end 100e397 30e397 40 --max-curvature 1 --tolerance 1e-400
expect_text out ' 9.76616e-400'

# Angles of -a and 2a from the chord leave only 16 a^3 / 35 L at the start.
expect_exit 0 --start 0 0 -1e-400 --end 1e399 0 2e-400 --max-curvature 1 --tolerance 1e-400
expect_text out ' 2.43044e-1605'

# This curvature is short of a tie by some 1e-1584 of itself, which takes the highest precision.
expect_exit 0 --start 0 0 0 --end 1e399 1.0000025e-393 0 --max-curvature 1 --tolerance 1e-400
expect_text out ' 6.00001e-1191'

# Output that's lost isn't a success.
if [ -w /dev/full ]; then
  code=0
  "$PROGRAM" --start 0 0 0 --end 100 30 40 $limits > /dev/full 2> err || code=$?
  test "$code" -eq 3
fi

# A reader that stops early ends the program quietly. The table is larger than a pipe holds.
{
  code=0
  "$PROGRAM" --start 0 0 0 --end 100 30 40 $limits --points 30000 2> err || code=$?
  echo "$code" > exit_code
} | head -n 1 > out
expect_text out 'length 106.588171'
test "$(cat exit_code)" -eq 141
test ! -s err
