# clothoid

This command lays out the centerline of a highway ramp. You give it the position and the heading of
the ramp's two ends, and it joins them with one clothoid. A clothoid is a curve whose curvature, which
is one over its turning radius, changes at a steady rate along its length. So a driver can follow it by
turning the wheel steadily.

The program prints the curve's length and a table of points along it. If the curve loops, turns too
sharply or misses the endpoint, it refuses, and says why.

## Fitting a ramp
Build the program, and then fit a ramp that starts at (0, 0) along the x axis, and ends at (100, 30)
after turning 40 degrees to the left:

    stet build -o clothoid
    ./clothoid --start 0 0 0 --end 100 30 40 --max-curvature 0.02 --tolerance 0.001 --points 5

That prints:

    length 106.588171

      distance           x          y    heading    curvature
      0.000000    0.000000   0.000000   0.000000  3.33345e-03
     26.647043   26.598128   1.372475   6.317036  4.94162e-03
     53.294086   52.773472   6.223088  15.089381  6.54980e-03
     79.941129   77.693317  15.539477  26.317036  8.15798e-03
    106.588171  100.000000  30.000000  40.000000  9.76616e-03

Each row is a point on the centerline, with its distance from the start along the curve. Its curvature
has six significant digits, and is positive in a left turn.

The first four options are needed. Use one unit for all distances.
- `--start` and `--end` each take `X Y HEADING`. Headings are in degrees, **counterclockwise from the
  x axis**, and not compass bearings.
- `--max-curvature` is one over the smallest radius that's allowed, in either direction. It may be 0.
- `--tolerance` is how far the curve may end from your endpoint, and has to be above 0. It also sets
  the decimal places of every length and position that's printed, along the curve or beside it. They
  have six, or if the tolerance is finer than 1e-6, enough for the last place to be within it. Headings
  always have six.
- `--points` is the number of evenly spaced points, from 2 to 100000, and is 11 by default.

Options may come in any order. Giving one more than once is a mistake, even with the same value.

**Use the table's coordinates.** The miss that's held to your tolerance is that of the fitted curve,
which is the one in the table. A curve that's rebuilt from the printed length and six-digit
curvatures can end farther away. From `0 0 0` to `-462 480 100`, it misses by 0.011.

## Staking tables
A survey crew marks a ramp on the ground with stakes. It names each point of the centerline by its
*station*, which is its distance along the road from some agreed zero. Stakes usually go at round
stations, and at fixed *offsets* to the side, such as the edges of a lane. This ramp starts at station
1234.5, and is staked every 50, on its centerline and 3.6 to each side:

    ./clothoid --start 0 0 0 --end 100 30 40 --max-curvature 0.02 --tolerance 0.001 \
      --station 1234.5 --interval 50 --offsets -3.6,0,3.6

That prints:

    length 106.588171

        station     offset           x          y    heading    curvature
    1234.500000  -3.600000    0.000000   3.600000   0.000000  3.37393e-03
    1234.500000   0.000000    0.000000   0.000000   0.000000  3.33345e-03
    1234.500000   3.600000    0.000000  -3.600000   0.000000  3.29392e-03
    1250.000000  -3.600000   15.279590   4.031517   3.375757  4.33552e-03
    1250.000000   0.000000   15.491572   0.437764   3.375757  4.26889e-03
    1250.000000   3.600000   15.703554  -3.155989   3.375757  4.20428e-03
    1300.000000  -3.600000   63.186212  13.269833  19.927554  7.48273e-03
    1300.000000   0.000000   64.413206   9.885385  19.927554  7.28645e-03
    1300.000000   3.600000   65.640200   6.500938  19.927554  7.10020e-03
    1341.088171  -3.600000   97.685965  32.757760  40.000000  1.01220e-02
    1341.088171   0.000000  100.000000  30.000000  40.000000  9.76616e-03
    1341.088171   3.600000  102.314035  27.242240  40.000000  9.43447e-03

- `--station S` is the station at the ramp's start, and 0 by default. With it or `--interval`, the
  first column is the station, which is S plus the distance along the centerline.
- `--interval D` puts rows at the start, at every whole multiple of D on the ramp, and at the end. A
  multiple that would print the same as an end's station is left out. D has to be at least 0.000001,
  and can't be given with `--points`.
- `--offsets A,B,...` takes 1 to 20 different numbers, with commas and no spaces. Each station has a
  row for each, in that order, and so does each of the points that `--points` counts. An offset is
  square to the centerline, and **positive to the driver's right.** The centerline only has rows if 0
  is listed.
- Such a row has the offset point's x and y, and the centerline's station and heading. Its curvature
  is the offset line's own, k / (1 + k × offset), where k is the centerline's. The length, the limit
  and the tolerance are the centerline's alone, so **an inner edge may be sharper than the limit.**
- Each row is worked out from its true station and offset, and not from the printed ones.

### Odd stations
To stake a culvert at 1263.42 and a sign at 1311.75 as well, list those stations:

    ./clothoid --start 0 0 0 --end 100 30 40 --max-curvature 0.02 --tolerance 0.001 \
      --station 1234.5 --interval 50 --at 1311.75,1263.42

That prints:

    length 106.588171

        station           x          y    heading    curvature
    1234.500000    0.000000   0.000000   0.000000  3.33345e-03
    1250.000000   15.491572   0.437764   3.375757  4.26889e-03
    1263.420000   28.855818   1.635367   6.969520  5.07880e-03
    1300.000000   64.413206   9.885385  19.927554  7.28645e-03
    1311.750000   75.268293  14.372795  25.071675  7.99557e-03
    1341.088171  100.000000  30.000000  40.000000  9.76616e-03

- `--at A,B,...` takes 1 to 100 stations, in any order, with commas and no spaces. It needs
  `--interval`. They're **stations, and not distances,** so they include `--station`.
- Each has a row in its place among the round ones, or with `--offsets` a row for each offset.
- One that would print the same as an end's station, or as a round one, is shown by that station's
  row. That row doesn't change, so its digits are those of the end or the round station.
- **Beside an inflection, such a listed station's own curvature may differ from that row's in every
  digit, and in sign.** From `0 0 0` to `100 0.01 0`, `--interval 50 --at 50.0000004` shows the
  3.60000e-14 of station 50, though the listed station has -1.20000e-14. A tolerance that's fine
  enough to print the two apart, here 1e-7, gets a row for each.
- Two listed stations that would print the same as each other are a mistake. That too depends on the
  tolerance.

## Refusals
A refusal prints its reason on standard error, prints no table, and exits with 1. A mistake in the
command line exits with 2, and a table that can't be written with 3. If its reader stops early, as
`head` does, the program may end quietly with 141. This ramp needs a radius of 40, where the limit is
50:

    ./clothoid --start 0 0 0 --end 40 40 90 --max-curvature 0.02 --tolerance 0.001

It's refused with:

    clothoid: refused: the curve turns too sharply: its curvature reaches 2.50000e-02, above the limit

A curve **loops** if its heading swings through more than 180 degrees between any two of its points.
So a U-turn passes, and a 270-degree cloverleaf doesn't.

A curve that breaks several rules is refused for the first of looping, sharpness and missing. After
those, there are three refusals for a staking table, in this order:
1. An offset line **folds** back on itself, because somewhere on the ramp it's on the inside of a turn
   and its offset equals or exceeds the radius. The first such offset is named. On the outside of a
   turn, any offset is fine.
2. A listed station is **outside** the ramp, because it would print below the start's station or
   above the end's. The first such station is named, with the two ends'.
3. The table would have more than 100000 rows, counting a row for each offset at each station.

**A tie may be refused as undecided.** On a curved ramp, between its ends and off its centerline, an x
or y that's exactly halfway between two roundings can't always be settled. Here a y is -29.9999995:

    ./clothoid --start 0 0.0000005 -60 --end 60 0.0000005 60 --max-curvature 1 --tolerance 0.001 \
      --points 5 --offsets 20

It's refused with:

    clothoid: refused: the curve couldn't be worked out precisely enough to be sure of it. A --tolerance that's fine enough to print another decimal place may get the table

A tolerance that's fine enough to add a place, here 1e-7, gets the table.

**Leave a little room in the limit.** Only the curve that meets your endpoint exactly is judged, and
the tolerance isn't used to find a gentler one. So a ramp that's drawn at exactly the smallest radius
is often refused once its ends are rounded to millimeters. Here is a 45-degree arc of radius 100 m:

    ./clothoid --start 0 0 0 --end 70.711 29.289 45 --max-curvature 0.01 --tolerance 0.001

It's refused with:

    clothoid: refused: the curve turns too sharply: its curvature reaches 1.00004e-02, above the limit

It passes with `--max-curvature 0.01002`. Of 400 such arcs and spirals, 30 to 120 m long with radii
of 50 to 500 m, 299 were refused, and none was over by as much as 0.2%.

## Why the digits can be trusted
Your numbers are read exactly, so large survey coordinates lose nothing. The cosine and sine of the
heading are integrated by their power series, with a bound on the part that's cut off. Newton
iteration starts from the small-angle solution, and its root is then bracketed by a change of sign.

Each result is a range that holds the true value, and a digit is only printed if the whole range agrees
on it. If a range is too wide to settle a digit or a refusal, the curve is fitted again with twice the
precision. Only that check, or that station and its rows, is then done again, so one hard row doesn't
slow down the rest of the table.

No range can settle a number that's exactly halfway between two roundings, so the numbers that
could be are worked out as exact fractions: those at the two ends, on straight lines, at the middle of
an S-curve and at a few points of circular arcs. The same goes for offset points at the two ends and
beside straight lines, and for an offset line's curvature on an arc.

Doubling also refines the curve until it meets the tolerance, however fine. The miss is still measured
on every run, but no input is known that's refused for it.

## What's proved, and what's tested
What's called proved here has been checked by the compiler's prover for every input. What's only tested
has been tried on examples and on random inputs. `stet prove` runs the proofs, and
`stet test --scripts` runs the tests.

The proofs share three gaps:
- **Finding the true curve is only tested.** The program never knows the curve exactly. It narrows each
  of the curve's numbers, such as its length, down to a tiny range. What's proved of "the curve" holds
  for every clothoid whose numbers are fractions within the narrowest ranges that the run found. That
  your true ramp is within those ranges is only tested.
- **Some x and y values are checked on every run, and not proved.** They're the ones that are worked
  out as exact fractions (see above), such as offset points beside a straight ramp or at an end. Their
  rounding is proved. But their values, and so their side of the road, are only checked against the
  proved ranges, and the program stops with no table if one is outside them. The centerline's two ends
  are fully proved.
- **That the program finishes without crashing is only tested.**

These things are proved, in the order that a run goes:
- **Reading.** A number that isn't too long is read as exactly what it spells, and no other text is
  taken for a number. Once an option is read, its numbers are used for that option.
- **The row limit.** No command line makes the program start on a table of more than 100000 rows,
  counting a row for each offset at each station.
- **The curve.** It's a clothoid with both of your headings, up to whole turns. Its curvatures,
  headings and positions all belong to that one curve.
- **The rules.** If you get a table, no two of the curve's headings are more than 180 degrees apart,
  its curvature is within your limit all along, and its far end is within your tolerance. These are
  checked on every run, and the proof is that no curve which breaks one gets past the checks.
- **Folding.** If you get a table, none of your offset lines folds anywhere along the curve.
- **The stations.** They go from the curve's start to its end, and none is off it. Each shows the
  start's station plus its distance. With `--points`, there are as many as you asked for, evenly
  spaced.
- **Round stations.** With `--interval`, every round station on the curve is shown. The only other
  stations between the ends are ones that you listed. Each prints as more than the one before, unless
  there are only the two ends.
- **Listed stations.** If you get a table, each station that you listed is shown, and no two of them
  print the same. Each has its own rows, unless it prints the same as an end or a round station. Then
  the digits are only proved right for that end or round station.
- **The rows.** Each station has a row for each offset, in your order. The length and each number in
  a row are the curve's, at the true station and offset. They're rounded to the nearest, and an exact
  tie goes away from zero. A curvature is its offset line's, has six significant digits, and is zero
  only if the true one is.
- **The side.** An offset point is square to the centerline, and to the driver's right by the offset.
- **The ends.** The centerline's first and last rows, if it has any, are your two ends, rounded, and
  the last is still within your tolerance. Its heading may differ from yours by whole turns.
- **Printing.** A ramp that isn't refused exits with 0, unless its table couldn't be written. It has
  then printed the length, the column names and a line for each row, with each number just as it was
  rounded. A refusal exits with 1, and prints nothing on standard output.
- **Three refusals are deserved.** What each one finds is proved. Putting that into its message is
  only tested.
  - *Too sharp:* the fitted curve is above your limit, and its peak curvature is right to six digits.
  - *Folds:* the offset folds at an end of the curve, and none before it in your list folds anywhere.
  - *Outside:* the station prints below the start's or above the end's, and none before it in your list
    does. The two ends' stations are those that a table would print.

Two more things are checked on every run. One is that there's a solution within the range that Newton
iteration gives, unless the curve is an exact arc or line, which needs no iteration. The other is that
fitting the curve again, more precisely, only narrows its ranges. From that it's proved that all of a
table's rows belong to the one curve.

These things are only tested:
- The mathematics behind the ranges is compared with values from mpmath, with closed forms for nearly
  straight ramps, with a plain model that uses Simpson's rule, and with itself at a higher precision.
  That covers pi, the start's cosine and sine, the equation that Newton iteration solves, the formula
  for the length, and the power series being that of the cosine and sine.
- The program can tell that two ends make an exact arc or line.
- It notices that a number is an exact tie. One that's missed gets the ramp refused as undecided, but
  can't give a wrong digit.
- A table is only refused for its size if it has more than 100000 rows, and that refusal is quick.
- A hard row adds about as much time to a long table as to a short one.
- A ramp that joins your ends exactly and keeps the rules is always found, and so a refusal for looping
  or missing is deserved. A gentler curve that only ends within the tolerance isn't looked for.
- The command line is split into options correctly, and each has the right name. So it's only tested
  that a good command line is accepted, that every value you type counts, that a repeated option is
  rejected, and that an option is only said to be needed if it's missing.
- Too many offsets, too many listed stations and equal offsets are rejected.
- The messages have the right text, the refusals come in the right order, and the columns line up.
