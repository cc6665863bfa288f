# clothoid

Fits one clothoid between the two ends of a highway ramp, and prints its length and a table of points
along its centerline. It refuses a curve that loops, turns too sharply or misses the endpoint.

    stet build -o clothoid
    ./clothoid --start 0 0 0 --end 100 30 40 --max-curvature 0.02 --tolerance 0.001 --points 5

prints

    length 106.588171

      distance           x          y    heading    curvature
      0.000000    0.000000   0.000000   0.000000  3.33345e-03
     26.647043   26.598128   1.372475   6.317036  4.94162e-03
     53.294086   52.773472   6.223088  15.089381  6.54980e-03
     79.941129   77.693317  15.539477  26.317036  8.15798e-03
    106.588171  100.000000  30.000000  40.000000  9.76616e-03

- Each end is `X Y HEADING`. Headings are in degrees, **counterclockwise from the x axis**, and not
  compass bearings. Use one unit for all distances.
- `--max-curvature` is one over the smallest radius that's allowed, in either direction.
- `--points` is the number of evenly spaced rows, 11 by default.
- Curvature has six significant digits, and is positive in a left turn.

## Refusals
A refusal prints its reason on standard error, prints no table, and exits with 1. A mistake in the
command line exits with 2, and output that can't be written with 3.

    ./clothoid --start 0 0 0 --end 40 40 90 --max-curvature 0.02 --tolerance 0.001

prints

    clothoid: refused: the curve turns too sharply: its curvature reaches 2.50000e-02, above the limit

A curve **loops** if its heading swings through more than 180 degrees between any two of its points.
So a U-turn passes, and a 270-degree cloverleaf doesn't.

## Why the digits can be trusted
Your numbers are read exactly, so large survey coordinates lose nothing. The cosine and sine of the
heading are integrated by their power series, with a bound on the part that's cut off. Newton
iteration starts from the small-angle solution, and its root is then bracketed by a change of sign.
Each result is an interval around the true value. If one is too wide to settle a digit or a refusal,
the work is done again with twice the bits.

That also refines the curve until it meets the tolerance, however fine. The miss is still measured
on every run, but no input is known that's refused for it.

## What's proved, and what's tested
Proved, for any fractions that lie in the intervals:
- Adding, subtracting, multiplying and inverting intervals never loses the true answer, and a
  comparison is only answered if it's right.
- A rounded number is the nearest to everything in its interval, or to its exact value if that's
  known. Only a true tie goes away from zero.
- On a curve that passes the loop check, no two headings are more than 180 degrees apart.
- A curve that passes the curvature check is within the limit all along, given the intervals for
  the curvature at its ends. The check of exact circular arcs and straight lines is only tested.
- A point that passes the endpoint check is within the tolerance of the endpoint.
- No row is worked out from a curve that hasn't passed all three checks.

Checked on every run: that the root is bracketed (an exact arc or line needs no iteration), and that
a curvature has exactly six digits.

Only tested:
- That the intervals hold the true curve, which rests on the series, its error bound and the formulas
  for length, position, heading and curvature. They're compared with values from mpmath, with closed
  forms for nearly straight ramps, and with a plain model that uses Simpson's rule.
- That a ramp which keeps the rules is always found, and not refused.
- Reading the numbers, passing the right values to each check, and writing the table as text.
