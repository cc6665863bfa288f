# Reviews

## 2027-01-06, at 729aa44 (after `--at`)
**No bug was found.** Three known gaps are listed below for the owner to decide.

### What was tried
All of it was on the built program.
- The 24 given cases, which pass.
- 6000 random requests, against a separate 90-digit model that integrates by quadrature and scans for
  every curve that doesn't loop. They had lines, arcs, U-turns, S-curves, nearly straight ramps, survey
  coordinates, ties, limits and offsets at the edge, and listed stations beside an end, a round station
  or an inflection. The model follows NOTES.md. It agreed on every digit of 3662 tables, and on 1973
  refusals and 365 mistakes.
- 4000 requests with numbers from 1e-400 to 1e399, and headings a hair off a line's or an arc's. Their
  digits weren't compared. None panicked, failed to converge, was undecided or took over 3 seconds.
- Some 50 odd command lines (empty items, spaces, signs, exponents, invalid UTF-8, repeats, 100 and 101
  stations), two refusals at once, and a full or closed output.
- The row limit from both sides. 100 listed stations in a table of nearly 100000 rows took 11 seconds,
  and 97041 rows of a sharp S-curve at a tolerance of 1e-12 took 55. Up to four timed runs shared the
  machine, here and below.

### For the owner to decide
1. **May a listed station lose its row to a round one that prints the same?** This is the open question
   in NOTES.md, which says that the last digit may differ. Beside an inflection, all six digits of the
   curvature can, and its sign:

       --start 0 0 0 --end 100 0.01 0 --max-curvature 0.02 --tolerance 0.001 --interval 50 --at 50.0000004

   The row at 50.000000 has `3.60000e-14`, which is right for 50. At the listed station it's
   `-1.20000e-14`, as `--interval 200` shows. Nothing warns of it. The ticket asks for every digit of a
   listed station's rows, and only excepts the ends. But README.md gives this rule, a second row would
   repeat a round station, and the two points are less than 0.000001 apart.
2. **May a good ramp be refused for a tie, after minutes?** README.md names this gap.

       --start 0 0.0000005 -60 --end 60 0.0000005 60 --max-curvature 1 --tolerance 0.001 --points 10001 --offsets 20

   This ran silently for 195 seconds, and was then refused as undecided. 1001 points took 21, so the row
   limit would take about half an hour (not run). With `--tolerance 1e-7`, the table comes in a second,
   but the refusal doesn't suggest that. It takes an exact arc and a coordinate that's an exact tie.
3. **Does the time matter with hundreds of digits?** No survey has such numbers. On README.md's first
   ramp, `--tolerance 1e-400 --interval 0.001066` took 7 minutes. From `0 0 0` to `100 30 0` with
   `--interval 0.01`, listing the inflection to 400 places took 80 seconds, against 1 for 15 places.
