# Notes

## Open questions
- **May the tolerance be used to keep the limit?** Here it isn't: the curve that meets the endpoint
  exactly is the only one that's judged. So `--start 0 0 0 --end 70.711 29.289 45` is refused at a
  limit of 0.01 and a tolerance of 0.001, though an arc of radius 100 ends 0.0005 from there. Should
  the program look for a gentler curve that ends within the tolerance?
- **What counts as a loop?** The spec leaves the test to the builder. A clothoid never crosses
  itself, so a test for crossings would refuse nothing. Here a curve loops if its headings at any
  two points, followed along the curve, are more than 180 degrees apart. So an exact U-turn passes,
  and a cloverleaf's 270-degree loop ramp is refused. Should those be allowed?
- **Which six digits?** They're taken to be six significant digits. Six decimal places would show a
  nearly straight ramp's curvature as zero.
- **Whose miss is measured?** It's that of the fitted curve, which is the one in the table, and is
  refined until it meets any tolerance. A curve that's rebuilt from the printed length and curvatures
  typically ends a millionth of its length away, and may be over ten times that. So it can be outside
  the tolerance: from `0 0 0` to `-462 480 100` it misses by 0.011. Should that miss be reported, or
  refused?

## Rules that must always hold
1. Every digit that I'm shown is right, even on a nearly straight ramp or beside an inflection.
2. I'm never given a ramp that loops.
3. I'm never given a ramp that's sharper than my limit anywhere, even between the table's rows.
4. The ramp starts where I said, and ends within my tolerance, with the headings that I gave.
5. If a clothoid that keeps those rules joins my two ends exactly, I get it.
6. A refusal tells me why, and prints no table.
7. No command line makes the program start on a table of more than 100000 rows.
8. If I get a table, it was fitted and judged by every value that I typed. None was dropped in favor
   of another.

## Other rules
- A mistake in the command line comes before any refusal. If there are several, just one is named.
- An option that's repeated before `--help` is still a mistake. What comes after it isn't read.
- A curvature that's exactly the limit is allowed. The limit may be 0, and the tolerance has to be
  above 0.
- The limit is compared with the true curvature, and not with its six digits. So a refusal says when
  its curvature rounds to the limit or below, and a table's curvature may round to just above it.
- Ends at the same place are refused, whatever their headings.
- A curve that breaks several rules is refused for the first of looping, sharpness and missing.
- Whole turns in a heading make no difference. The table's headings carry on from the start's with no
  jump, so the last may differ from the one that was given by a multiple of 360.
- Headings have six decimal places. So do lengths and positions, unless the tolerance is finer than
  1e-6, when they have enough for the last place to be within it.
- A number that's exactly halfway between two roundings goes away from zero. Any other goes to the
  nearer one, however close to halfway it is. A curvature is printed as zero only if it's exactly
  zero.
- A number may have 400 digits on each side of its point, when it's written out in full, counting
  any zeros that were typed. The spec gives no limit, but without one an exponent could use up the
  memory.
- A ramp is also refused if Newton iteration doesn't converge, or if 16,384 bits don't settle a digit
  or a check. No input is known to do either.
