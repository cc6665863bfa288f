# Reviews

## 2027-01-06, at 729aa44 (after `--at`)
**No bug was found.** Three known gaps are listed below for the owner to decide.

### What was tried
All of it was on the built program.
- The 24 given cases, which pass.
- 6000 random requests, against a separate 90-digit model that integrates by quadrature and scans for
  every curve that doesn't loop. They had lines, arcs, U-turns, S-curves, nearly straight ramps, survey
  coordinates, ties, limits and offsets at the edge, and listed stations beside an end, a round station
  or an inflection. The model follows NOTES.md. It agreed on every digit of 3662 tables, and on 1973
  refusals and 365 mistakes.
- 4000 requests with numbers from 1e-400 to 1e399, and headings a hair off a line's or an arc's. Their
  digits weren't compared. None panicked, failed to converge, was undecided or took over 3 seconds.
- Some 50 odd command lines (empty items, spaces, signs, exponents, invalid UTF-8, repeats, 100 and 101
  stations), two refusals at once, and a full or closed output.
- The row limit from both sides. 100 listed stations in a table of nearly 100000 rows took 11 seconds,
  and 97041 rows of a sharp S-curve at a tolerance of 1e-12 took 55. Up to four timed runs shared the
  machine, here and below.

### For the owner to decide
1. **May a listed station lose its row to a round one that prints the same?** This is the open question
   in NOTES.md, which says that the last digit may differ. Beside an inflection, all six digits of the
   curvature can, and its sign:

       --start 0 0 0 --end 100 0.01 0 --max-curvature 0.02 --tolerance 0.001 --interval 50 --at 50.0000004

   The row at 50.000000 has `3.60000e-14`, which is right for 50. At the listed station it's
   `-1.20000e-14`, as `--interval 200` shows. Nothing warns of it. The ticket asks for every digit of a
   listed station's rows, and only excepts the ends. But README.md gives this rule, a second row would
   repeat a round station, and the two points are less than 0.000001 apart.
2. **May a good ramp be refused for a tie, after minutes?** README.md names this gap.

       --start 0 0.0000005 -60 --end 60 0.0000005 60 --max-curvature 1 --tolerance 0.001 --points 10001 --offsets 20

   This ran silently for 195 seconds, and was then refused as undecided. 1001 points took 21, so the row
   limit would take about half an hour (not run). With `--tolerance 1e-7`, the table comes in a second,
   but the refusal doesn't suggest that. It takes an exact arc and a coordinate that's an exact tie.
3. **Does the time matter with hundreds of digits?** No survey has such numbers. On README.md's first
   ramp, `--tolerance 1e-400 --interval 0.001066` took 7 minutes. From `0 0 0` to `100 30 0` with
   `--interval 0.01`, listing the inflection to 400 places took 80 seconds, against 1 for 15 places.

## 2027-01-06, at 1632ee7 (a second look at the same code)
**No bug was found.** One misleading message is listed for the owner, and the three questions above
are still open.

### What was tried
All of it was on the built program, where the first review hadn't looked.
- A sweep of 54077 pairs of headings: every 2 degrees about one chord, and every 5 about four others,
  including ends that point straight back. A separate model scanned for curves that don't loop. It
  never found two, and it agreed on all 27377 lengths and 26700 refusals for looping.
- Three sets of requests against a separate model in mpmath, which agreed on every digit and verdict.
  None was undecided, or took over 2 seconds.
  - 5760 exact arcs and lines, along all eight compass chords, with offsets and coordinates that make
    ties. Those values aren't proved.
  - 1200 with extreme numbers, from about 1e-390 to 1e390, at up to 3570 digits. The first review
    didn't compare such digits.
  - 1500 built backward from a known curve, from 1e-12 to 1e-90 to either side of looping, the limit,
    a fold, a zero curvature, or a tie in the length or a listed station's x and y.
- Some 70 more command lines, such as `12+34.5`, `1,234.5`, `0x3`, `--`, `=` and options with no value.
- Output to a terminal, to a slow nonblocking pipe, across a stop and continue, and with other locales
  and variables, which was the same each time. A file that's cut short, even by one byte, exits with 3.
- README.md's six examples, which print what it shows. Six tables of 100000 offset rows took 2 to 36
  seconds, and under 90 MB.
- The gaps of a limit with no room and of a curve that's rebuilt from its printed numbers. They're as
  README.md says, and the owner has already decided both in a ticket.
- 1500 staking requests against themselves, with no model: mirrored, turned by 90 degrees, moved by
  1e30, in kilometers, restationed by up to 2^64 intervals, and driven backward with even rows. Every
  digit and verdict matched. No column was out of line, and no zero had a minus sign.
- The 1341 of those that got a table, fed back in. Listing a table's own stations in `--at` gave the
  same table. Fitting between two of a ramp's rows gave the points between them, to within 0.00001.
- A search for centerline coordinates that are simple fractions of the chord, on compass arcs of every
  half degree up to a U-turn. Each of the 5832 was moved onto a tie, and was rounded rightly.

### For the owner to decide
4. **May a mistake in an end be blamed on an option that was given properly?** `--offsets` and `--at`
   take commas, so a user may well write an end that way:

       --start 0 0 0 --end 100,30,40 --max-curvature 0.02 --tolerance 0.001

   This says `--max-curvature is needed`, though it's there, and doesn't name `--end`. With
   `--start 0,0,0` as well, it says `--end is needed`. An end with two numbers gets the helpful
   `--start and --end take three numbers`. It isn't counted as a bug, since the exit code is rightly
   2, no table is printed, and nothing gives this message's words.
