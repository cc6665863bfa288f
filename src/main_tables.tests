// Tables of evenly spaced stations along the centerline.
import server/scenarios { CommandResult, run_command }
import ./main { run_to, with_tool }

// The numbers come from mpmath's quadrature, at 100 digits.
test "it prints the length and the table" with scenarios {
  expected = """
    length 106.588171

      distance           x          y    heading    curvature
      0.000000    0.000000   0.000000   0.000000  3.33345e-03
     26.647043   26.598128   1.372475   6.317036  4.94162e-03
     53.294086   52.773472   6.223088  15.089381  6.54980e-03
     79.941129   77.693317  15.539477  26.317036  8.15798e-03
    106.588171  100.000000  30.000000  40.000000  9.76616e-03

    """
  with_tool(() => {
    expect run_to("100 30 40", "--points 5") == CommandResult { stdout: expected }
  })
}

test "it takes negative numbers, and prints 11 rows by default" with scenarios {
  with_tool(() => {
    lines = run_to("100 -30 -4e1").stdout.lines().map(line => line.words().list().join(" "))
    expect lines.size == 3 + 11
    expect lines[13] == "106.588171 100.000000 -30.000000 -40.000000 -9.76616e-03"
  })
}

test "an end that's just short of halfway isn't rounded up" with scenarios {
  (x, printed) = each(
    ("100.00000049999999999999999999999999999999999999999", "100.000000"),
    ("100.0000005", "100.000001"),
  )
  with_tool(() => {
    expect run_to("{x} 30 40").stdout.lines()[13].words().get(1) == printed
  })
}

test "with a station, the first column counts from it" with scenarios {
  expected = """
    length 106.588171

       station           x          y    heading    curvature
    -50.000000    0.000000   0.000000   0.000000  3.33345e-03
      3.294086   52.773472   6.223088  15.089381  6.54980e-03
     56.588171  100.000000  30.000000  40.000000  9.76616e-03

    """
  with_tool(() => {
    expect run_to("100 30 40", "--points 3 --station -50") == CommandResult { stdout: expected }
    expect run_to("100 30 40", "--station 0").stdout.lines()[2].words().first() == "station"
  })
}

test "headings carry on past 360" with scenarios {
  expected = """
    length 184.383845

      distance            x            y     heading    curvature
      0.000000  1000.000000  2000.000000  350.000000  2.91907e-03
     18.438385  1018.236239  1997.292726  353.125449  2.99786e-03
     36.876769  1036.594072  1995.597107  356.334132  3.07665e-03
     55.315154  1055.018386  1994.945072  359.626048  3.15544e-03
     73.753538  1073.449311  1995.365480  363.001197  3.23422e-03
     92.191923  1091.822285  1996.883585  366.459581  3.31301e-03
    110.630307  1110.068177  1999.520482  370.001197  3.39180e-03
    129.068692  1128.113460  2003.292536  373.626048  3.47058e-03
    147.507076  1145.880455  2008.210795  377.334132  3.54937e-03
    165.945461  1163.287633  2014.280403  381.125449  3.62816e-03
    184.383845  1180.250000  2021.500000  385.000000  3.70694e-03

    """
  ends = "--start 1000 2000 350 --end 1180.25 2021.5 385"
  options = "--max-curvature 0.01 --tolerance 0.001"
  with_tool(() => {
    expect run_command("{ends} {options}") == CommandResult { stdout: expected }
  })
}

test "a U-turn to the right may be exactly at the limit" with scenarios {
  expected = """
    length 314.159265

      distance           x            y      heading     curvature
      0.000000    0.000000     0.000000     0.000000  -1.00000e-02
     78.539816   70.710678   -29.289322   -45.000000  -1.00000e-02
    157.079633  100.000000  -100.000000   -90.000000  -1.00000e-02
    235.619449   70.710678  -170.710678  -135.000000  -1.00000e-02
    314.159265    0.000000  -200.000000  -180.000000  -1.00000e-02

    """
  ends = "--start 0 0 0 --end 0 -200 180"
  options = "--max-curvature 0.01 --tolerance 0.001 --points 5"
  with_tool(() => {
    expect run_command("{ends} {options}") == CommandResult { stdout: expected }
  })
}

test "a nearly straight ramp in survey coordinates has all of its digits" with scenarios {
  expected = """
    length 500.00000000

          station                x                 y    heading     curvature
    -250.00000000  500000.10000000  5400000.20000000  36.869898   4.46040e-18
     -83.33333333  500133.43333333  5400100.20000000  36.869898   1.48680e-18
      83.33333333  500266.76666667  5400200.20000000  36.869898  -1.48680e-18
     250.00000000  500400.10000000  5400300.20000000  36.869898  -4.46040e-18

    """
  ends = "--start 500000.1 5400000.2 36.869897645844 --end 500400.1 5400300.2 36.869897645844"
  options = "--max-curvature 0.001 --tolerance 5e-8 --points 4 --station -250"
  with_tool(() => {
    expect run_command("{ends} {options}") == CommandResult { stdout: expected }
  })
}
