// Tables of evenly spaced stations along the centerline.
import server/scenarios { CommandResult, run_command }
import ../main { run_to, with_tool }

// The numbers come from mpmath's quadrature, at 100 digits.
test "it prints the length and the table" with scenarios {
  expected = """
    length 106.588171

      distance           x          y    heading    curvature
      0.000000    0.000000   0.000000   0.000000  3.33345e-03
     26.647043   26.598128   1.372475   6.317036  4.94162e-03
     53.294086   52.773472   6.223088  15.089381  6.54980e-03
     79.941129   77.693317  15.539477  26.317036  8.15798e-03
    106.588171  100.000000  30.000000  40.000000  9.76616e-03

    """
  with_tool(() => {
    expect run_to("100 30 40", "--points 5") == CommandResult { stdout: expected }
  })
}

test "it takes negative numbers, and prints 11 rows by default" with scenarios {
  with_tool(() => {
    lines = run_to("100 -30 -4e1").stdout.lines().map(line => line.words().list().join(" "))
    expect lines.size == 3 + 11
    expect lines[13] == "106.588171 100.000000 -30.000000 -40.000000 -9.76616e-03"
  })
}

test "an end that's just short of halfway isn't rounded up" with scenarios {
  (x, printed) = each(
    ("100.00000049999999999999999999999999999999999999999", "100.000000"),
    ("100.0000005", "100.000001"),
  )
  with_tool(() => {
    expect run_to("{x} 30 40").stdout.lines()[13].words().get(1) == printed
  })
}

test "with a station, the first column counts from it" with scenarios {
  expected = """
    length 106.588171

       station           x          y    heading    curvature
    -50.000000    0.000000   0.000000   0.000000  3.33345e-03
      3.294086   52.773472   6.223088  15.089381  6.54980e-03
     56.588171  100.000000  30.000000  40.000000  9.76616e-03

    """
  with_tool(() => {
    expect run_to("100 30 40", "--points 3 --station -50") == CommandResult { stdout: expected }
    expect run_to("100 30 40", "--station 0").stdout.lines()[2].words().first() == "station"
  })
}
