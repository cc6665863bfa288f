// clothoid --start X Y HEADING --end X Y HEADING --max-curvature K --tolerance DISTANCE
//   [--points N | --interval D [--at A,B,...]] [--station S] [--offsets A,B,...]
//
// Exits with 1 if the ramp is refused, 2 for a mistake in the command line, and 3 if the table
// can't be written.
import cli
import io
import system
import ./ends { Ends, Pose }
import ./numeral { Number, Numbers }
import ./places { places_for }
import ./ramp
import ./refusal { Limits }
import ./report
import ./request { Request }
import ./row
import ./stations { PointCount, Spacing }
import ./usage

type Curvature = Number where it.exact.sign() >= 0, "can't be negative"
type Tolerance = Number where it.exact.sign() > 0, "has to be above 0"
type TypedStep = Number where stations.is_long_enough(it.exact), "has to be at least 0.000001"

type Offsets = Numbers
  where it.items.size <= 20, "takes at most 20 numbers",
    it.all_differ(), "two are equal (is a minus sign missing?)"

type Listed = Numbers where it.items.size <= 100, "takes at most 100 stations"

// Fits a clothoid between a ramp's two ends, and prints its length and its centerline.
// Headings are in degrees, counterclockwise from the x axis. Use one unit for all distances.
data Options {
  start: (Number, Number, Number),  // where the ramp starts, and its heading there
  end: (Number, Number, Number),  // where the ramp ends, and its heading there
  max_curvature: Curvature,  // one over the smallest radius that's allowed
  tolerance: Tolerance,  // how far the curve may end from the endpoint
  points: PointCount?,  // the number of evenly spaced stations (11 by default)
  station: Number?,  // the station at the ramp's start (0 by default)
  interval: TypedStep?,  // put rows at the ends and at each station that's a multiple of D
  at: Listed?,  // with --interval, put rows at these stations too
  offsets: Offsets?,  // give each station a row at each offset, positive to the right
}
  where points is none or interval is none, "--interval and --points can't be given together",
    at is none or interval is not none, "--at needs --interval",
    stations.print_apart(at?.items else [], places_for(tolerance.exact)),
    "--at: two stations would print the same"

Options is cli.Cli {
  start as "--start X Y HEADING",
  end as "--end X Y HEADING",
  max_curvature as "--max-curvature K",
  tolerance as "--tolerance DISTANCE",
  station as "--station S",
  interval as "--interval D",
  at as "--at A,B,...",
  offsets as "--offsets A,B,..."
}

fn pose(numbers: (Number, Number, Number)) -> Pose {
  (x, y, heading) = numbers
  Pose { x: x.exact, y: y.exact, heading: heading.exact }
}

spec fn is_at(given: Pose, numbers: (Number, Number, Number)) -> Bool {
  given.x == numbers.0.exact and given.y == numbers.1.exact and given.heading == numbers.2.exact
}

fn Options.request(self) -> Request {
  claim is_at(result.ends.start, @start) and is_at(result.ends.end, @end)
  claim result.limits.max_curvature == @max_curvature.exact
  claim result.limits.tolerance == @tolerance.exact
  claim match result.spacing {
    :even(points) => @interval is none and @at is none and points == (@points else 11)
    :round(step, listed) =>
      @points is none and @interval?.exact == step and listed == (@at?.items else [])
  }

  claim if result.spacing is :round(_, listed) {
    stations.are_apart(listed, places_for(result.limits.tolerance))
  }

  claim result.station == @station?.exact and result.offsets == (@offsets?.items else [])

  Request {
    ends: Ends { start: pose(@start), end: pose(@end) },
    limits: Limits { max_curvature: @max_curvature.exact, tolerance: @tolerance.exact },
    spacing: if @interval is some(step) {
      :round(step.exact, @at?.items else [])
    } else {
      :even(@points else 11)
    },
    station: @station?.exact,
    offsets: @offsets?.items else [],
  }
}

// Prints the table, or else why there's none.
fn run(request: Request) -> u8 {
  claim if result == 0 {
    any ramp.design(_) returned accepted {
      accepted.answers(request)
        and io.printed() is some(output)
        and report.is_report_of(output, accepted)
    }
  }

  claim if ramp.design failed _ { result == 1 and io.printed() == "" }
  claim result == 0 or ramp.design failed _ or (result == 3 and io.with_stdout failed _)
  claim before ramp.design(asked) { asked == request }

  accepted = ramp.design(request) catch refused {
    return io.report(1, "clothoid: refused: {system.unquoted_line(refused.reason())}")
  }

  io.with_stdout(add => add(report.text(accepted))) catch e {
    return io.report(3, "clothoid: the output is incomplete: {e}")
  }

  0
}

fn main() -> u8 {
  claim before run(request) {
    any cli.read<Options>(_, _, _, _, _) returned options { request == options.request() }
  }

  // Once the options are read, the exit code and all of the output are those of one `run`.
  claim cli.read<Options> failed _
    or (last run returned code and result == code and usage.report never called)
  claim run.calls.size <= 1

  // No command line makes it start on a table that's too long.
  claim before row.tabulate(_, chosen, offsets, _) { chosen.size * offsets.size <= 100_000 }

  claim never uses report.text except [run]
  claim never uses Stdout except [run, cli.read, usage.report]

  options = cli.read<Options>("clothoid", reject_repeats: true) catch e { return usage.report(e) }
  run(options.request())
}
