// These tests run the real main on a simulated machine.
import server/scenarios { CommandResult, run_command }
import ./helpers { ends_at, number, numbers }

fn with_tool(scene: fn()) { scenarios.run(main, autostart: false, scene) }

fn run_to(
  end: Str,
  options: Str = "",
  limit: Str = "0.02",
  tolerance: Str = "0.001",
) -> CommandResult {
  run_command("--start 0 0 0 --end {end} --max-curvature {limit} --tolerance {tolerance} {options}")
}

fn refused(reason: Str) -> CommandResult {
  CommandResult { exit_code: 1, stderr: "clothoid: refused: {reason}\n" }
}

fn rejected(message: Str) -> CommandResult {
  CommandResult { exit_code: 2, stderr: "clothoid: {message} (see --help)\n" }
}

// The numbers come from mpmath's quadrature, at 100 digits.
test "it prints the length and the table" with scenarios {
  expected = """
    length 106.588171

      distance           x          y    heading    curvature
      0.000000    0.000000   0.000000   0.000000  3.33345e-03
     26.647043   26.598128   1.372475   6.317036  4.94162e-03
     53.294086   52.773472   6.223088  15.089381  6.54980e-03
     79.941129   77.693317  15.539477  26.317036  8.15798e-03
    106.588171  100.000000  30.000000  40.000000  9.76616e-03

    """
  with_tool(() => {
    expect run_to("100 30 40", "--points 5") == CommandResult { stdout: expected }
  })
}

test "it takes negative numbers, and prints 11 rows by default" with scenarios {
  with_tool(() => {
    lines = run_to("100 -30 -4e1").stdout.lines().map(line => line.words().list().join(" "))
    expect lines.size == 3 + 11
    expect lines[13] == "106.588171 100.000000 -30.000000 -40.000000 -9.76616e-03"
  })
}

test "an end that's just short of halfway isn't rounded up" with scenarios {
  (x, printed) = each(
    ("100.00000049999999999999999999999999999999999999999", "100.000000"),
    ("100.0000005", "100.000001"),
  )
  with_tool(() => {
    expect run_to("{x} 30 40").stdout.lines()[13].words().get(1) == printed
  })
}

test "a refusal gives its reason, and no table" with scenarios {
  with_tool(() => {
    expect run_to("-100 100 270")
      == refused("the curve loops: its heading swings through more than 180 degrees")
    expect run_to("40 40 90")
      == refused("the curve turns too sharply: its curvature reaches 2.50000e-02, above the limit")
    expect run_to("0 0 0")
      == refused("the two ends are at the same place, so any curve between them is a loop")
  })
}

// The first is an arc whose radius is the smallest allowed, with its end rounded to six places. The
// second's curvature is 0.00976616424.
test "a curvature that's above the limit isn't shown as if its six digits were" with scenarios {
  (end, limit, shown) = each(
    ("70.710678 29.289322 45", "0.01", "1.00000e-02"),
    ("100 30 40", "0.009766164", "9.76616e-03"),
  )
  with_tool(() => {
    expect run_to(end, limit: limit) == refused(
      "the curve turns too sharply: its curvature is just above the limit, though it rounds to {shown}"
    )
  })
}

// This is the README's arc of radius 100, with its end rounded to millimeters. The true arc ends
// within the tolerance of that, and keeps the limit.
test "the tolerance isn't used to keep the limit, so the limit needs a little room" with scenarios {
  expected = """
    length 78.539995

     distance          x          y    heading    curvature
     0.000000   0.000000   0.000000   0.000000  9.99956e-03
    39.269998  38.268482   7.611858  22.499533  9.99998e-03
    78.539995  70.711000  29.289000  45.000000  1.00004e-02

    """
  with_tool(() => {
    expect run_to("70.711 29.289 45", limit: "0.01")
      == refused("the curve turns too sharply: its curvature reaches 1.00004e-02, above the limit")
    expect run_command(
      "--points 3 --tolerance 0.001 --max-curvature 0.01002 --end 70.711 29.289 45 --start 0 0 0"
    ) == CommandResult { stdout: expected }
  })
}

test "a tie that can't be settled is refused with what to try" with scenarios {
  ends = "--start 0 0.0000005 -60 --end 60 0.0000005 60"
  with_tool(() => {
    expect run_command("{ends} --max-curvature 1 --tolerance 0.001 --points 2001 --offsets 20")
      == refused(
        "the curve couldn't be worked out precisely enough to be sure of it. A --tolerance that's fine enough to print another decimal place may get the table"
      )
  })
}

test "mistakes in the command line" with scenarios {
  with_tool(() => {
    expect run_command("") == rejected("--start is needed")
    expect run_to("100 30 40", "--points 1") == rejected("--points: has to be at least 2")
    expect run_to("100 30 40", tolerance: "0") == rejected("--tolerance: has to be above 0")
    expect run_to("100 30 40", limit: "-1") == rejected("--max-curvature: can't be negative")
    expect run_to("100 30") == too_short("--end")
    expect run_to("100 30 40 50")
      == rejected("--start and --end take three numbers, and other options one")
    expect run_to("100 30 {each("nan", "1e400")}") == rejected(
      "--end has to be a number such as -12.5 or 1e-6, with at most 400 digits on each side of its point"
    )
  })
}

fn too_short(flag: Str) -> CommandResult {
  rejected("{flag} takes three numbers, each after a space: X Y HEADING")
}

test "an end with too few values is named, and not the option after it" with scenarios {
  limits = "--max-curvature 0.02 --tolerance 0.001"
  with_tool(() => {
    expect run_to("100,30,40") == too_short("--end")
    expect run_command("--end 100 30 40 --max-curvature 0.02 --start 0,0,0 --tolerance 0.001")
      == too_short("--start")
    expect run_command("--start 0 0 0 --end 100 30 --tolerance=0.001 --max-curvature 0.02")
      == too_short("--end")
    expect run_command("--start 0,0,0 --end 100,30,40 {limits}") == too_short("--start")
    expect run_command("--start 0 0 0 {limits} --end 100 30 {each("", "-h", "--help", "--")}")
      == too_short("--end")
  })
}

test "an end's negative numbers are values, and a missing option is still needed" with scenarios {
  expected = """
    length 105.823649

      distance           x           y     heading     curvature
      0.000000  -10.000000   -0.500000  -10.000000   3.22708e-03
     52.911825   42.214146   -8.993139  -12.608349  -4.94784e-03
    105.823649   90.000000  -30.500000  -40.000000  -1.31228e-02

    """
  ends = "--start -10 -.5 -1e1 --end 90 -30.5 -40"
  with_tool(() => {
    expect run_command("{ends} --max-curvature 0.02 --tolerance 0.001 --points 3")
      == CommandResult { stdout: expected }
    expect run_command("{each(ends, "--start 0 0 0 --end 100 -30 -40")} --tolerance 0.001")
      == rejected("--max-curvature is needed")
  })
}

test "too many rows is a mistake, which comes before any refusal" with scenarios {
  too_many = rejected("--points: has to be at most 100000")
  with_tool(() => {
    expect run_to("100 30 40", "--points 100000", limit: "0.004")
      == refused("the curve turns too sharply: its curvature reaches 9.76616e-03, above the limit")
    expect run_to("100 30 40", "--points 100001", limit: "0.004") == too_many
    expect run_to("100 30 40", "--points 1000000000") == too_many
    expect run_command("--help").stdout.contains("2 to 100000")
  })
}

test "an option that's given twice is a mistake, even with the same value" with scenarios {
  with_tool(() => {
    expect run_to("100 30 40", "--max-curvature 0.02", limit: "0.004")
      == rejected("--max-curvature was given twice")
    expect run_to("100 30 40", "--end 100 30 40") == rejected("--end was given twice")
    expect run_command(
      "--points=3 --start 0 0 0 --end 100 30 40 --max-curvature 0.02 --tolerance 0.001 --points 3"
    ) == rejected("--points was given twice")
  })
}

test "with a station, the first column counts from it" with scenarios {
  expected = """
    length 106.588171

       station           x          y    heading    curvature
    -50.000000    0.000000   0.000000   0.000000  3.33345e-03
      3.294086   52.773472   6.223088  15.089381  6.54980e-03
     56.588171  100.000000  30.000000  40.000000  9.76616e-03

    """
  with_tool(() => {
    expect run_to("100 30 40", "--points 3 --station -50") == CommandResult { stdout: expected }
    expect run_to("100 30 40", "--station 0").stdout.lines()[2].words().first() == "station"
  })
}

// The staking tables in this file are the owner's examples.
test "an interval puts rows at round stations" with scenarios {
  expected = """
    length 106.588171

        station           x          y    heading    curvature
    1234.500000    0.000000   0.000000   0.000000  3.33345e-03
    1240.000000    5.499668   0.052090   1.102758  3.66538e-03
    1260.000000   25.457700   1.249483   5.994543  4.87240e-03
    1280.000000   45.200674   4.382370  12.269475  6.07942e-03
    1300.000000   64.413206   9.885385  19.927554  7.28645e-03
    1320.000000   82.617640  18.117573  28.968779  8.49347e-03
    1340.000000   99.162720  29.304969  39.393150  9.70049e-03
    1341.088171  100.000000  30.000000  40.000000  9.76616e-03

    """
  with_tool(() => {
    expect run_to("100 30 40", "--station 1234.5 --interval 20")
      == CommandResult { stdout: expected }
    expect run_to("100 30 40", "--interval 20").stdout.lines()[2].words().first() == "station"
  })
}

test "each round station has a row for each offset" with scenarios {
  expected = """
    length 170.218169

        station     offset              x               y     heading     curvature
    2480.000000   5.400000  512338.278091  4181205.574340  200.000000   5.90131e-03
    2480.000000   0.000000  512340.125000  4181200.500000  200.000000   6.09555e-03
    2480.000000  -3.600000  512341.356273  4181197.117107  200.000000   6.23232e-03
    2500.000000   5.400000  512319.375145  4181197.475728  206.095254   4.43390e-03
    2500.000000   0.000000  512321.750415  4181192.626182  206.095254   4.54267e-03
    2500.000000  -3.600000  512323.333928  4181189.393152  206.095254   4.61819e-03
    2550.000000   5.400000  512275.826722  4181171.581595  213.548187   6.58112e-04
    2550.000000   0.000000  512278.810968  4181167.081120  213.548187   6.60459e-04
    2550.000000  -3.600000  512280.800465  4181164.080803  213.548187   6.62033e-04
    2600.000000   5.400000  512234.025624  4181144.800209  209.879404  -3.27879e-03
    2600.000000   0.000000  512236.715775  4181140.118000  209.879404  -3.22175e-03
    2600.000000  -3.600000  512238.509209  4181136.996527  209.879404  -3.18481e-03
    2650.000000   5.400000  512189.554977  4181125.520454  195.088907  -7.38735e-03
    2650.000000   0.000000  512190.960691  4181120.306630  195.088907  -7.10396e-03
    2650.000000  -3.600000  512191.897835  4181116.830747  195.088907  -6.92682e-03
    2650.218169   5.400000  512189.352377  4181125.465999  195.000000  -7.40567e-03
    2650.218169   0.000000  512190.750000  4181120.250000  195.000000  -7.12090e-03
    2650.218169  -3.600000  512191.681749  4181116.772667  195.000000  -6.94292e-03

    """
  ends = "--start 512340.125 4181200.5 200 --end 512190.75 4181120.25 195"
  options =
    "--max-curvature 0.01 --tolerance 0.001 --station 2480 --interval 50 --offsets 5.4,0,-3.6"
  with_tool(() => {
    expect run_command("{ends} {options}") == CommandResult { stdout: expected }
  })
}

test "a staking table's ties go away from zero, and a multiple that prints as an end is left out"
    with scenarios {
  expected = """
    length 40.000000

       station     offset           x          y     heading    curvature
    -20.000000  -0.000001   10.000000  -0.000001  180.000000  0.00000e+00
    -20.000000   2.000000   10.000000   2.000000  180.000000  0.00000e+00
      0.000000  -0.000001  -10.000000  -0.000001  180.000000  0.00000e+00
      0.000000   2.000000  -10.000000   2.000000  180.000000  0.00000e+00
     20.000000  -0.000001  -30.000000  -0.000001  180.000000  0.00000e+00
     20.000000   2.000000  -30.000000   2.000000  180.000000  0.00000e+00

    """
  ends = "--start 10 0 180 --end -30.0000004 0 180"
  options = "--max-curvature 0 --tolerance 0.001 --station -20 --interval 20 --offsets -0.0000005,2"
  with_tool(() => {
    expect run_command("{ends} {options}") == CommandResult { stdout: expected }
  })
}

test "offsets go with evenly spaced rows too, and an inner edge may be above the limit"
    with scenarios {
  expected = """
    length 157.079633

      distance      offset           x            y    heading    curvature
      0.000000   -3.600000    0.000000     3.600000   0.000000  1.03734e-02
      0.000000    2.400000    0.000000    -2.400000   0.000000  9.76563e-03
      0.000000  250.000000    0.000000  -250.000000   0.000000  2.85714e-03
     78.539816   -3.600000   68.165094    31.834906  45.000000  1.03734e-02
     78.539816    2.400000   72.407734    27.592266  45.000000  9.76563e-03
     78.539816  250.000000  247.487373  -147.487373  45.000000  2.85714e-03
    157.079633   -3.600000   96.400000   100.000000  90.000000  1.03734e-02
    157.079633    2.400000  102.400000   100.000000  90.000000  9.76563e-03
    157.079633  250.000000  350.000000   100.000000  90.000000  2.85714e-03

    """
  ends = "--start 0 0 0 --end 100 100 90"
  options = "--max-curvature 0.01 --tolerance 0.001 --points 3 --offsets -3.6,2.4,250"
  with_tool(() => {
    expect run_command("{ends} {options}") == CommandResult { stdout: expected }
  })
}

const both_spacings = "--interval and --points can't be given together"

test "mistakes in a station or an interval" with scenarios {
  with_tool(() => {
    expect run_to("100 30 40", "--points 11 --interval 20") == rejected(both_spacings)
    expect run_to("100 30 40", "--interval {each("0.00000099999999999999999", "0", "-20")}")
      == rejected("--interval: has to be at least 0.000001")
    option = each("--station", "--interval")
    expect run_to("100 30 40", "{option} 20 {option}=20") == rejected("{option} was given twice")
    expect run_to("100 30 40", "{option} 12+34.5") == rejected(
      "{option} has to be a number such as -12.5 or 1e-6, with at most 400 digits on each side of its point"
    )
  })
}

test "too many round stations are refused at once, but after a curve's own faults" with scenarios {
  with_tool(() => {
    expect run_to(each("100 30 40", "100e397 30e397 40"), "--interval 0.000001")
      == refused("the table would have more than 100000 rows")
    expect run_to("40 40 90", "--interval 0.000001").stderr.contains("too sharply")
  })
}

fn folds(offset: Str) -> CommandResult {
  refused("the line at offset {offset} folds back on itself: it reaches the center of the turn")
}

test "an offset that folds is named as it was typed, and too many rows are refused" with scenarios {
  long = "-{"0".repeat(390)}100.{"0".repeat(400)}"
  with_tool(() => {
    expect run_to("100 100 90", "--interval 20 --offsets 100,-99.999,-100", limit: "0.01")
      == folds("-100")
    expect run_to("100 -30 -40", "--interval 0.000001 --offsets -200,102.39,102.40,150")
      == folds("102.40")
    expect run_to("100 100 90", "--offsets {long}") == folds(long)
    expect run_to("50000 0 0", "{each("--interval 1", "--points 50001")} --offsets -3.6,3.6")
      == refused("the table would have more than 100000 rows")
  })
}

test "mistakes in the offsets" with scenarios {
  twenty = List.filled_by(20, i => "{i}").join(",")
  with_tool(() => {
    for offsets in ["", ",", "1,", ",1", "1,,2", "1,left", "1;2", "1,1e400"] {
      expect run_to("100 30 40", "--offsets={offsets}") == rejected(
        "--offsets has to be numbers with commas between them, such as -3.6,0,3.6, and at most 400 digits on each side of each point"
      )
    }

    for offsets in ["3.6,3.60", "0,1,-0", "-20,5,-2e1"] {
      expect run_to("100 30 40", "--offsets {offsets}")
        == rejected("--offsets: two are equal (is a minus sign missing?)")
    }

    expect run_to("100 30 40", "--offsets {twenty}").stdout.lines().size == 3 + 11 * 20
    expect run_to("100 30 40", "--offsets {twenty},20")
      == rejected("--offsets: takes at most 20 numbers")
    expect run_to("100 30 40", "--offsets 1 --offsets=2") == rejected("--offsets was given twice")
  })
}

test "a space among the offsets is put down to them" with scenarios {
  with_tool(() => {
    expect run_to("100 30 40", each("--offsets 3.6, -3.6", "--offsets=3.6 2")) == rejected(
      "--start and --end take three numbers, --offsets a list with commas and no spaces, and other options one"
    )
  })
}

test "a listed station has its row among the round ones" with scenarios {
  expected = """
    length 106.588171

        station           x          y    heading    curvature
    1234.500000    0.000000   0.000000   0.000000  3.33345e-03
    1240.000000    5.499668   0.052090   1.102758  3.66538e-03
    1260.000000   25.457700   1.249483   5.994543  4.87240e-03
    1263.420000   28.855818   1.635367   6.969520  5.07880e-03
    1280.000000   45.200674   4.382370  12.269475  6.07942e-03
    1300.000000   64.413206   9.885385  19.927554  7.28645e-03
    1311.750000   75.268293  14.372795  25.071675  7.99557e-03
    1320.000000   82.617640  18.117573  28.968779  8.49347e-03
    1340.000000   99.162720  29.304969  39.393150  9.70049e-03
    1341.088171  100.000000  30.000000  40.000000  9.76616e-03

    """
  with_tool(() => {
    expect run_to("100 30 40", "--station 1234.5 --interval 20 --at 1311.75,1263.42")
      == CommandResult { stdout: expected }
  })
}

test "a listed station has a row for each offset" with scenarios {
  expected = """
    length 232.793773

       station     offset              x               y    heading     curvature
    -40.250000   3.600000  512349.205729  4123456.071275  78.500000  -4.99255e-03
    -40.250000  -3.600000  512342.150271  4123457.506725  78.500000  -4.81931e-03
    -12.500000   3.600000  512356.392851  4123482.369240  71.045595  -4.54565e-03
    -12.500000  -3.600000  512349.583254  4123484.707913  71.045595  -4.40159e-03
      0.000000   3.600000  512360.707582  4123493.889312  67.912105  -4.34481e-03
      0.000000  -3.600000  512354.036004  4123496.596718  67.912105  -4.21301e-03
    100.000000   3.600000  512414.020223  4123576.399728  47.860710  -2.74829e-03
    100.000000  -3.600000  512408.681309  4123581.230462  47.860710  -2.69496e-03
    150.005000   3.600000  512449.468300  4123611.031100  41.178805  -1.95671e-03
    150.005000  -3.600000  512444.727740  4123616.450242  41.178805  -1.92952e-03
    192.543773   3.600000  512482.292058  4123637.686393  37.250000  -1.28682e-03
    192.543773  -3.600000  512477.933942  4123643.417607  37.250000  -1.27501e-03

    """
  ends = "--start 512345.678 4123456.789 78.5 --end 512480.113 4123640.552 37.25"
  options = "--station -40.25 --interval 100 --offsets 3.6,-3.6 --at -12.5,150.005"
  with_tool(() => {
    expect run_command("{ends} --max-curvature 0.02 --tolerance 0.001 {options}")
      == CommandResult { stdout: expected }
  })
}

test "a listed station that prints as an end is shown by that end's row" with scenarios {
  expected = """
    length 106.588171

        station           x          y    heading    curvature
    1234.500000    0.000000   0.000000   0.000000  3.33345e-03
    1250.000000   15.491572   0.437764   3.375757  4.26889e-03
    1300.000000   64.413206   9.885385  19.927554  7.28645e-03
    1341.088170   99.999999  29.999999  39.999999  9.76616e-03
    1341.088171  100.000000  30.000000  40.000000  9.76616e-03

    """
  options = "--station 1234.5 --interval 50 --at 1341.088171,1234.4999996,1341.08817"
  with_tool(() => {
    expect run_to("100 30 40", options) == CommandResult { stdout: expected }
  })
}

test "a listed station that's a tie goes away from zero" with scenarios {
  expected = """
    length 30.000000

      station          x         y   heading    curvature
     0.000000   0.000000  0.000000  0.000000  0.00000e+00
    12.345679  12.345679  0.000000  0.000000  0.00000e+00
    20.000000  20.000000  0.000000  0.000000  0.00000e+00
    30.000000  30.000000  0.000000  0.000000  0.00000e+00

    """
  with_tool(() => {
    expect run_to("30 0 0", "--interval 20 --at 12.3456785", limit: "0")
      == CommandResult { stdout: expected }
  })
}

test "listing a round station doesn't show it twice, or change its row" with scenarios {
  (options, at) = ("--station 1234.5 --interval 20", each("1260", "1260.0000004", "1259.9999995"))
  with_tool(() => {
    expect run_to("100 30 40", "{options} --at {at}") == run_to("100 30 40", options)
  })
}

test "beside an inflection that row is still the round station's, until the two print apart"
    with scenarios {
  expected = """
    length 100.000001

       station           x         y   heading     curvature
      0.000000    0.000000  0.000000  0.000000   6.00000e-06
     50.000000   50.000000  0.005000  0.008594   3.60000e-14
    100.000000   99.999999  0.010000  0.000000  -6.00000e-06
    100.000001  100.000000  0.010000  0.000000  -6.00000e-06

    """
  options = "--interval 50 --at 50.0000004"
  with_tool(() => {
    expect run_to("100 0.01 0", options) == CommandResult { stdout: expected }

    apart = run_to("100 0.01 0", options, tolerance: "1e-7").stdout
    expect apart.lines()[4..6].map(line => line.words().list()).map(row => "{row[0]} {row[4]}")
      == ["50.0000000 3.60000e-14", "50.0000004 -1.20000e-14"]
  })
}

test "a listed station that's the inflection to 400 places has all of its digits" with scenarios {
  expected = """
    length 105.293348

       station           x          y    heading     curvature
      0.000000    0.000000   0.000000   0.000000   1.65948e-02
     50.000000   47.601445  13.881154  24.965302   8.34261e-04
     52.646674   50.000000  15.000000  25.028557  1.70300e-404
    100.000000   94.712954  29.775435   4.779962  -1.49263e-02
    105.293348  100.000000  30.000000   0.000000  -1.65948e-02

    """
  at = "52.646674178037100822815438705689655300326023879895783198999504270289087373873149"
    + "412746432247402598077988751435155731546077778839656956415845940847888830172121540"
    + "195313078693511130013487602079433423843896994948282873532270652061438106446301026"
    + "285952480323519044736389911462654799303158883455389024305066328969188319250599098"
    + "2680397646846571626833944607040416602281477619596120355008314240348014088958015"
  with_tool(() => {
    expect run_to("100 30 0", "--interval 50 --at {at}") == CommandResult { stdout: expected }
  })
}

fn outside(station: Str, start: Str = "1234.500000", end: Str = "1341.088171") -> CommandResult {
  refused("station {station} is outside the ramp, which runs from {start} to {end}")
}

test "the first station that's outside is named as it was typed, with the two ends" with scenarios {
  options = "--station 1234.5 --interval 20 --at"
  with_tool(() => {
    expect run_to("100 30 40", "{options} 1263.42,1341.088172,28.92") == outside("1341.088172")
    expect run_to("100 30 40", "{options} 28.92") == outside("28.92")
    expect run_to("100 30 40", "{options} +2.8920E1", tolerance: "1e-7")
      == outside("+2.8920E1", start: "1234.5000000", end: "1341.0881714")
  })
}

test "that refusal is whole, however long its numbers" with scenarios {
  (nines, zeros) = ("9".repeat(400), "0".repeat(400))
  options = "--station {nines} --interval 20 --at -{nines}.{nines}"
  with_tool(() => {
    expect run_to("1 0 0", options, tolerance: "1e-400")
      == outside("-{nines}.{nines}", start: "{nines}.{zeros}", end: "1{zeros}.{zeros}")
  })
}

test "mistakes in the listed stations, which come before any refusal" with scenarios {
  hundred = List.filled_by(100, i => "{i}.5").join(",")
  with_tool(() => {
    for options in ["--at 28.92", "--at 28.92 --points 5"] {
      expect run_to("40 40 90", options) == rejected("--at needs --interval")
    }

    for at in ["", ",", "1,", ",1", "1,,2", "12+34.5", "1,1e400"] {
      expect run_to("40 40 90", "--interval 20 --at={at}") == rejected(
        "--at has to be numbers with commas between them, such as -3.6,0,3.6, and at most 400 digits on each side of each point"
      )
    }

    expect run_to("100 30 40", "--interval 200 --at {hundred}").stdout.lines().size == 3 + 102
    expect run_to("40 40 90", "--interval 200 --at {hundred},101")
      == rejected("--at: takes at most 100 stations")
    expect run_to("40 40 90", "--interval 20 --at 1 --at=2") == rejected("--at was given twice")
  })
}

test "two listed stations mustn't print the same, with the tolerance's places" with scenarios {
  same = rejected("--at: two stations would print the same")
  with_tool(() => {
    for at in ["28.92,28.9200001", "7,500,7", "-0.0000004,0.0000004", "1.0000005,1.0000014"] {
      expect run_to(each("100 30 40", "40 40 90"), "--interval 20 --at {at}") == same
    }

    expect run_to("100 30 40", "--interval 200 --at 1.0000004,1.0000005").stdout.lines().size == 7
    expect run_to("100 30 40", "--interval 200 --at 28.92,28.9200001", tolerance: "1e-7").stdout
        .lines().size
      == 7
  })
}

test "a space among the listed stations is put down to them" with scenarios {
  with_tool(() => {
    expect run_to("100 30 40", "--interval 20 {each("--at 5, 7", "--at=5 7")}") == rejected(
      "--start and --end take three numbers, --at a list with commas and no spaces, and other options one"
    )
    expect run_to("100 30 40", "--interval 20 --offsets 1 --at 5 7") == rejected(
      "--start and --end take three numbers, --at and --offsets a list with commas and no spaces, and other options one"
    )
  })
}

test "after `--`, a word that starts with --offsets is taken for it, but not so for --at"
    with scenarios {
  with_tool(() => {
    expect run_to("100 30 40", "-- --offsets3.6 --attach") == rejected(
      "--start and --end take three numbers, --offsets a list with commas and no spaces, and other options one"
    )
  })
}

test "the help lists the staking options" with scenarios {
  option = each("--station S", "--interval D", "--at A,B,...", "--offsets A,B,...")
  with_tool(() => { expect run_command("--help").stdout.contains(option) })
}

test "the help says that --points counts stations, as it does, and not rows" with scenarios {
  with_tool(() => {
    expect run_to("100 30 40", "--points 3 --offsets -3.6,0,3.6").stdout.lines().size == 3 + 9
    expect run_command("--help").stdout
      .contains("the number of evenly spaced stations (11 by default) (2 to 100000)")
  })
}

// Each option has two values, which lead to different answers.
table Option    | flag: Str         | usual: Str  | other: Str   | is_needed: Bool {
  start         | "--start"         | "0 0 0"     | "1 2 3"      | true
  end           | "--end"           | "100 30 40" | "90 -20 -30" | true
  max_curvature | "--max-curvature" | "0.02"      | "0.004"      | true
  tolerance     | "--tolerance"     | "0.001"     | "1e-8"       | true
  points        | "--points"        | "3"         | "2"          | false
  station       | "--station"       | "1234.5"    | "-7"         | false
  interval      | "--interval"      | "50"        | "33.3"       | false
  at            | "--at"            | "60,7.5"    | "1300"       | false
  offsets       | "--offsets"       | "-3.6,0"    | "2,-150"     | false
}

data Use { option: Option, is_usual: Bool = true, has_equals: Bool = false }

type Uses = List<Use> where it.size <= 6

fn Use.value(self) -> Text {
  if @is_usual { @option.usual } else { @option.other }
}

// An end's three numbers can't be joined to its name.
fn Use.written(self) -> Text {
  separator = if @has_equals and @option is not :start | :end { "=" } else { " " }
  "{@option.flag}{separator}{@value()}"
}

// Returns what the program should do with these values, without reading a command line.
fn answer_for(values: Map<Option, Text>) -> CommandResult {
  if values.has(:points) and values.has(:interval) { return rejected(both_spacings) }
  if values.has(:at) and not values.has(:interval) { return rejected("--at needs --interval") }

  accepted = ramp.design(Request {
    ends: ends_at(values[:start], values[:end]),
    limits: Limits {
      max_curvature: number(values[:max_curvature]),
      tolerance: number(values[:tolerance]),
    },
    spacing: if values.get(:interval) is some(step) {
      :round(number(step), values.get(:at).map(text => numbers(text)) else [])
    } else {
      :even((values.get(:points) else "11").to_int() else panic("not a row count"))
    },
    station: values.get(:station).map(text => number(text)),
    offsets: values.get(:offsets).map(text => numbers(text)) else [],
  }) catch refusal {
    return refused(refusal.reason())
  }

  CommandResult { stdout: report.text(accepted) }
}

test "in any order, every value that's typed counts, or else a repeated option is named" (
  drawn: Uses,
) with scenarios {
  left_out =
    Option.all.filter(option => option.is_needed and not drawn.any(use => use.option == option))
  typed = drawn + left_out.map(option => Use { option })
  repeated = Option.all.filter(option => typed.count(use => use.option == option) > 1)
  with_tool(() => {
    answer = run_command(typed.map(use => use.written()).join(" "))
    if repeated.is_empty() {
      expect answer == answer_for(Map.of(typed, use => (use.option, use.value())))
    } else {
      expect repeated.map(option => rejected("{option.flag} was given twice")).has(answer)
    }
  })
}

// Returns a command line with no mistake in it, which begins with the drawn options.
fn well_formed(drawn: Uses) -> List<Use> {
  var typed = List<Use>()
  for use in drawn + Option.all.filter(option => option.is_needed).map(option => Use { option }) {
    if not typed.any(earlier => earlier.option == use.option) { typed.push(use) }
  }

  clash = if typed.any(use => use.option == :interval) { Option.points } else { Option.at }
  typed.filter(use => use.option != clash)
}

test "wherever an end with too few values is, it's the option that's named" (drawn: Uses)
    with scenarios {
  end = each(Option.start, Option.end)
  with_tool(() => {
    for values in ["", " -.5", " 1,2,3", " 1 -2e1", " -1,2 3", "=1,2,3", "=1 2"] {
      typed = well_formed(drawn)
        .map(use => if use.option == end { "{end.flag}{values}" } else { use.written() })
      expect run_command(typed.join(" ")) == too_short(end.flag)
    }
  })
}

test "in any order, the option that's said to be needed is the one that's missing" (drawn: Uses)
    with scenarios {
  with_tool(() => {
    for missing in Option.all.filter(option => option.is_needed) {
      typed = well_formed(drawn).filter(use => use.option != missing).map(use => use.written())
      expect run_command(typed.join(" ")) == rejected("{missing.flag} is needed")
    }
  })
}
