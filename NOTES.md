# Notes

## Rules that must always hold
1. Every digit that I'm shown is right, in every row of every table, even on a nearly straight ramp or
   beside an inflection. A curvature's six digits are six significant digits. A row is worked out from
   its true station and offset, and not the printed ones.
2. I'm never given a ramp that loops, which is one whose heading swings through more than 180 degrees.
3. I'm never given a ramp that's sharper than my limit anywhere, even between the table's rows. The
   limit is on the centerline, so an inner edge may be sharper.
4. The ramp starts where I said, and ends within my tolerance, with the headings that I gave. The
   miss is that of the fitted curve, and not of one that's rebuilt from the printed numbers.
5. If a clothoid that keeps those rules joins my two ends exactly, I get it. That's the only curve
   that's judged, so the tolerance isn't used to keep the curvature limit. Only the staking table
   that I ask for can still get it refused: by rule 7, 9 or 12, or for a tie that can't be settled.
6. A refusal tells me why, and prints no table.
7. No command line makes the program start on a table of more than 100000 rows, counting a row for
   each offset at each station.
8. If I get a table, it was fitted and judged by every value that I typed. None was dropped in favor
   of another.
9. I'm never given an offset line that folds back on itself anywhere along the ramp. One does if it's
   on the inside of a turn, and its offset equals or exceeds the radius.
10. With an interval, my table shows every round station on the ramp and every station that I listed,
    and none of them twice. Of those that would print the same, an end has the row before a round
    station, and a round station before a listed one. The digits are right for the one that has it.
11. Each offset point is on the side that I asked for: the driver's right if it's positive.
12. I'm never given a row for a point before the ramp's start or past its end. A listed station that
    would print below the start's station, or above the end's, is refused.
13. I'm never told that an option is needed when I gave it properly.
14. One row that's hard to settle costs about as much extra time in a long table as in a short one,
    wherever it is in the table.

## Other rules
- A mistake in the command line comes before any refusal. If there are several, just one is named.
- An end with fewer than three values before the next option, or the end of the line, is named as
  taking three numbers. So is one that's joined to a value by `=`. Of two such ends, the first is
  named. Here an option is `-h` or a word that starts with `--`, so `-.5` is a value.
- An option that's repeated before `--help` is still a mistake. What comes after it isn't read.
- A number may have 400 digits on each side of its point, when it's written out in full, counting
  any zeros that were typed.
- Offsets are compared by their exact values. So `0,-0` is a mistake, and two that only print the
  same aren't.
- A curvature that's exactly the limit is allowed.
- The limit is compared with the true curvature, and not with its six digits. So a refusal says when
  its curvature rounds to the limit or below, and a table's curvature may round to just above it.
- Ends at the same place are refused, whatever their headings.
- A ramp is also refused if Newton iteration doesn't converge, or if 16,384 bits don't settle a digit
  or a check. No input is known to do either, except for the ties that README.md describes.
- A listed station only counts toward the 100000 rows if it has rows of its own.
- The two ends always have their rows, even on a ramp so short that their stations print the same.
- Whole turns in a heading make no difference. The table's headings carry on from the start's with no
  jump.
