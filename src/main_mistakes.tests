// Mistakes in the command line, which exit with 2.
import server/scenarios { CommandResult, run_command }
import ./main { both_spacings, refused, rejected, run_to, too_short, with_tool }

test "mistakes in the command line" with scenarios {
  with_tool(() => {
    expect run_command("") == rejected("--start is needed")
    expect run_to("100 30 40", "--points 1") == rejected("--points: has to be at least 2")
    expect run_to("100 30 40", tolerance: "0") == rejected("--tolerance: has to be above 0")
    expect run_to("100 30 40", limit: "-1") == rejected("--max-curvature: can't be negative")
    expect run_to("100 30") == too_short("--end")
    expect run_to("100 30 40 50")
      == rejected("--start and --end take three numbers, and other options one")
    expect run_to("100 30 {each("nan", "1e400")}") == rejected(
      "--end has to be a number such as -12.5 or 1e-6, with at most 400 digits on each side of its point"
    )
  })
}

test "an option that's given twice is a mistake, even with the same value" with scenarios {
  with_tool(() => {
    expect run_to("100 30 40", "--max-curvature 0.02", limit: "0.004")
      == rejected("--max-curvature was given twice")
    expect run_to("100 30 40", "--end 100 30 40") == rejected("--end was given twice")
    expect run_command(
      "--points=3 --start 0 0 0 --end 100 30 40 --max-curvature 0.02 --tolerance 0.001 --points 3"
    ) == rejected("--points was given twice")
  })
}

test "too many rows is a mistake, which comes before any refusal" with scenarios {
  too_many = rejected("--points: has to be at most 100000")
  with_tool(() => {
    expect run_to("100 30 40", "--points 100000", limit: "0.004")
      == refused("the curve turns too sharply: its curvature reaches 9.76616e-03, above the limit")
    expect run_to("100 30 40", "--points 100001", limit: "0.004") == too_many
    expect run_to("100 30 40", "--points 1000000000") == too_many
    expect run_command("--help").stdout.contains("2 to 100000")
  })
}

test "mistakes in a station or an interval" with scenarios {
  with_tool(() => {
    expect run_to("100 30 40", "--points 11 --interval 20") == rejected(both_spacings)
    expect run_to("100 30 40", "--interval {each("0.00000099999999999999999", "0", "-20")}")
      == rejected("--interval: has to be at least 0.000001")
    option = each("--station", "--interval")
    expect run_to("100 30 40", "{option} 20 {option}=20") == rejected("{option} was given twice")
    expect run_to("100 30 40", "{option} 12+34.5") == rejected(
      "{option} has to be a number such as -12.5 or 1e-6, with at most 400 digits on each side of its point"
    )
  })
}

test "mistakes in the offsets" with scenarios {
  twenty = List.filled_by(20, i => "{i}").join(",")
  with_tool(() => {
    for offsets in ["", ",", "1,", ",1", "1,,2", "1,left", "1;2", "1,1e400"] {
      expect run_to("100 30 40", "--offsets={offsets}") == rejected(
        "--offsets has to be numbers with commas between them, such as -3.6,0,3.6, and at most 400 digits on each side of each point"
      )
    }

    for offsets in ["3.6,3.60", "0,1,-0", "-20,5,-2e1"] {
      expect run_to("100 30 40", "--offsets {offsets}")
        == rejected("--offsets: two are equal (is a minus sign missing?)")
    }

    expect run_to("100 30 40", "--offsets {twenty}").stdout.lines().size == 3 + 11 * 20
    expect run_to("100 30 40", "--offsets {twenty},20")
      == rejected("--offsets: takes at most 20 numbers")
    expect run_to("100 30 40", "--offsets 1 --offsets=2") == rejected("--offsets was given twice")
  })
}

test "mistakes in the listed stations, which come before any refusal" with scenarios {
  hundred = List.filled_by(100, i => "{i}.5").join(",")
  with_tool(() => {
    for options in ["--at 28.92", "--at 28.92 --points 5"] {
      expect run_to("40 40 90", options) == rejected("--at needs --interval")
    }

    for at in ["", ",", "1,", ",1", "1,,2", "12+34.5", "1,1e400"] {
      expect run_to("40 40 90", "--interval 20 --at={at}") == rejected(
        "--at has to be numbers with commas between them, such as -3.6,0,3.6, and at most 400 digits on each side of each point"
      )
    }

    expect run_to("100 30 40", "--interval 200 --at {hundred}").stdout.lines().size == 3 + 102
    expect run_to("40 40 90", "--interval 200 --at {hundred},101")
      == rejected("--at: takes at most 100 stations")
    expect run_to("40 40 90", "--interval 20 --at 1 --at=2") == rejected("--at was given twice")
  })
}

test "two listed stations mustn't print the same, with the tolerance's places" with scenarios {
  same = rejected("--at: two stations would print the same")
  with_tool(() => {
    for at in ["28.92,28.9200001", "7,500,7", "-0.0000004,0.0000004", "1.0000005,1.0000014"] {
      expect run_to(each("100 30 40", "40 40 90"), "--interval 20 --at {at}") == same
    }

    expect run_to("100 30 40", "--interval 200 --at 1.0000004,1.0000005").stdout.lines().size == 7
    expect run_to("100 30 40", "--interval 200 --at 28.92,28.9200001", tolerance: "1e-7").stdout
        .lines().size
      == 7
  })
}

test "an end with too few values is named, and not the option after it" with scenarios {
  limits = "--max-curvature 0.02 --tolerance 0.001"
  with_tool(() => {
    expect run_to("100,30,40") == too_short("--end")
    expect run_command("--end 100 30 40 --max-curvature 0.02 --start 0,0,0 --tolerance 0.001")
      == too_short("--start")
    expect run_command("--start 0 0 0 --end 100 30 --tolerance=0.001 --max-curvature 0.02")
      == too_short("--end")
    expect run_command("--start 0,0,0 --end 100,30,40 {limits}") == too_short("--start")
    expect run_command("--start 0 0 0 {limits} --end 100 30 {each("", "-h", "--help", "--")}")
      == too_short("--end")
  })
}

test "an end's negative numbers are values, and a missing option is still needed" with scenarios {
  expected = """
    length 105.823649

      distance           x           y     heading     curvature
      0.000000  -10.000000   -0.500000  -10.000000   3.22708e-03
     52.911825   42.214146   -8.993139  -12.608349  -4.94784e-03
    105.823649   90.000000  -30.500000  -40.000000  -1.31228e-02

    """
  ends = "--start -10 -.5 -1e1 --end 90 -30.5 -40"
  with_tool(() => {
    expect run_command("{ends} --max-curvature 0.02 --tolerance 0.001 --points 3")
      == CommandResult { stdout: expected }
    expect run_command("{each(ends, "--start 0 0 0 --end 100 -30 -40")} --tolerance 0.001")
      == rejected("--max-curvature is needed")
  })
}

test "a space among the offsets is put down to them" with scenarios {
  with_tool(() => {
    expect run_to("100 30 40", each("--offsets 3.6, -3.6", "--offsets=3.6 2")) == rejected(
      "--start and --end take three numbers, --offsets a list with commas and no spaces, and other options one"
    )
  })
}

test "a space among the listed stations is put down to them" with scenarios {
  with_tool(() => {
    expect run_to("100 30 40", "--interval 20 {each("--at 5, 7", "--at=5 7")}") == rejected(
      "--start and --end take three numbers, --at a list with commas and no spaces, and other options one"
    )
    both = each("--offsets 1 --at 5 7", "--offsets=-3.6,3.6 --at 5, 7")
    expect run_to("100 30 40", "--interval 20 {both}") == rejected(
      "--start and --end take three numbers, --at and --offsets a list with commas and no spaces, and other options one"
    )
  })
}

test "after `--`, a word that starts with --offsets is taken for it, but not so for --at"
    with scenarios {
  with_tool(() => {
    expect run_to("100 30 40", "-- --offsets3.6 --attach") == rejected(
      "--start and --end take three numbers, --offsets a list with commas and no spaces, and other options one"
    )
  })
}
