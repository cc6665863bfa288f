// Runs the real main on a simulated machine. Most of the tests that do so are in main_*.tests.
import server/scenarios { CommandResult, run_command }

pub fn with_tool(scene: fn()) { scenarios.run(main, autostart: false, scene) }

pub fn run_to(
  end: Str,
  options: Str = "",
  limit: Str = "0.02",
  tolerance: Str = "0.001",
) -> CommandResult {
  run_command("--start 0 0 0 --end {end} --max-curvature {limit} --tolerance {tolerance} {options}")
}

pub fn refused(reason: Str) -> CommandResult {
  CommandResult { exit_code: 1, stderr: "clothoid: refused: {reason}\n" }
}

pub fn rejected(message: Str) -> CommandResult {
  CommandResult { exit_code: 2, stderr: "clothoid: {message} (see --help)\n" }
}

pub fn too_short(flag: Str) -> CommandResult {
  rejected("{flag} takes three numbers, each after a space: X Y HEADING")
}

pub const both_spacings = "--interval and --points can't be given together"

test "the help lists the staking options" with scenarios {
  option = each("--station S", "--interval D", "--at A,B,...", "--offsets A,B,...")
  with_tool(() => { expect run_command("--help").stdout.contains(option) })
}

test "the help says that --points counts stations, as it does, and not rows" with scenarios {
  with_tool(() => {
    expect run_to("100 30 40", "--points 3 --offsets -3.6,0,3.6").stdout.lines().size == 3 + 9
    expect run_command("--help").stdout
      .contains("the number of evenly spaced stations (11 by default) (2 to 100000)")
  })
}
