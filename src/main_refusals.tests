// Ramps that are refused, which exit with 1.
import server/scenarios { CommandResult, run_command }
import ./main { refused, run_to, with_tool }

fn folds(offset: Str) -> CommandResult {
  refused("the line at offset {offset} folds back on itself: it reaches the center of the turn")
}

fn outside(station: Str, start: Str = "1234.500000", end: Str = "1341.088171") -> CommandResult {
  refused("station {station} is outside the ramp, which runs from {start} to {end}")
}

test "a refusal gives its reason, and no table" with scenarios {
  with_tool(() => {
    expect run_to("-100 100 270")
      == refused("the curve loops: its heading swings through more than 180 degrees")
    expect run_to("40 40 90")
      == refused("the curve turns too sharply: its curvature reaches 2.50000e-02, above the limit")
    expect run_to("0 0 0")
      == refused("the two ends are at the same place, so any curve between them is a loop")
  })
}

test "a loop is named before its sharpness, and ends are compared by their values" with scenarios {
  with_tool(() => {
    expect run_to("-100 100 270", limit: "0.001")
      == refused("the curve loops: its heading swings through more than 180 degrees")
    expect run_command("--start 12.50 7 0 --end 12.5 7.0 90 --max-curvature 0.02 --tolerance 0.001")
      == refused("the two ends are at the same place, so any curve between them is a loop")
  })
}

// The first is an arc whose radius is the smallest allowed, with its end rounded to six places. The
// second's curvature is 0.00976616424.
test "a curvature that's above the limit isn't shown as if its six digits were" with scenarios {
  (end, limit, shown) = each(
    ("70.710678 29.289322 45", "0.01", "1.00000e-02"),
    ("100 30 40", "0.009766164", "9.76616e-03"),
  )
  with_tool(() => {
    expect run_to(end, limit: limit) == refused(
      "the curve turns too sharply: its curvature is just above the limit, though it rounds to {shown}"
    )
  })
}

// This is the README's arc of radius 100, with its end rounded to millimeters. The true arc ends
// within the tolerance of that, and keeps the limit.
test "the tolerance isn't used to keep the limit, so the limit needs a little room" with scenarios {
  expected = """
    length 78.539995

     distance          x          y    heading    curvature
     0.000000   0.000000   0.000000   0.000000  9.99956e-03
    39.269998  38.268482   7.611858  22.499533  9.99998e-03
    78.539995  70.711000  29.289000  45.000000  1.00004e-02

    """
  with_tool(() => {
    expect run_to("70.711 29.289 45", limit: "0.01")
      == refused("the curve turns too sharply: its curvature reaches 1.00004e-02, above the limit")
    expect run_command(
      "--points 3 --tolerance 0.001 --max-curvature 0.01002 --end 70.711 29.289 45 --start 0 0 0"
    ) == CommandResult { stdout: expected }
  })
}

test "a tie that can't be settled is refused with what to try" with scenarios {
  ends = "--start 0 0.0000005 -60 --end 60 0.0000005 60"
  with_tool(() => {
    expect run_command("{ends} --max-curvature 1 --tolerance 0.001 --points 2001 --offsets 20")
      == refused(
        "the curve couldn't be worked out precisely enough to be sure of it. A --tolerance that's fine enough to print another decimal place may get the table"
      )
  })
}

test "an offset that folds is named as it was typed, and too many rows are refused" with scenarios {
  long = "-{"0".repeat(390)}100.{"0".repeat(400)}"
  with_tool(() => {
    expect run_to("100 100 90", "--interval 20 --offsets 100,-99.999,-100", limit: "0.01")
      == folds("-100")
    expect run_to("100 -30 -40", "--interval 0.000001 --offsets -200,102.39,102.40,150")
      == folds("102.40")
    expect run_to("100 100 90", "--offsets {long}") == folds(long)
    expect run_to("50000 0 0", "{each("--interval 1", "--points 50001")} --offsets -3.6,3.6")
      == refused("the table would have more than 100000 rows")
  })
}

test "the first station that's outside is named as it was typed, with the two ends" with scenarios {
  options = "--station 1234.5 --interval 20 --at"
  with_tool(() => {
    expect run_to("100 30 40", "{options} 1263.42,1341.088172,28.92") == outside("1341.088172")
    expect run_to("100 30 40", "{options} 28.92") == outside("28.92")
    expect run_to("100 30 40", "{options} +2.8920E1", tolerance: "1e-7")
      == outside("+2.8920E1", start: "1234.5000000", end: "1341.0881714")
  })
}

test "that refusal is whole, however long its numbers" with scenarios {
  (nines, zeros) = ("9".repeat(400), "0".repeat(400))
  options = "--station {nines} --interval 20 --at -{nines}.{nines}"
  with_tool(() => {
    expect run_to("1 0 0", options, tolerance: "1e-400")
      == outside("-{nines}.{nines}", start: "{nines}.{zeros}", end: "1{zeros}.{zeros}")
  })
}

test "too many round stations are refused at once, but after a curve's own faults" with scenarios {
  with_tool(() => {
    expect run_to(each("100 30 40", "100e397 30e397 40"), "--interval 0.000001")
      == refused("the table would have more than 100000 rows")
    expect run_to("40 40 90", "--interval 0.000001").stderr.contains("too sharply")
  })
}
