// Command lines that are drawn at random, with their options in any order.
import server/scenarios { CommandResult, run_command }
import ./helpers { ends_at, number, numbers }
import ./main { both_spacings, refused, rejected, too_short, with_tool }
import ./ramp
import ./refusal { Limits }
import ./report
import ./request { Request }

// Each option has two values, which lead to different answers.
table Option    | flag: Str         | usual: Str  | other: Str   | is_needed: Bool {
  start         | "--start"         | "0 0 0"     | "1 2 3"      | true
  end           | "--end"           | "100 30 40" | "90 -20 -30" | true
  max_curvature | "--max-curvature" | "0.02"      | "0.004"      | true
  tolerance     | "--tolerance"     | "0.001"     | "1e-8"       | true
  points        | "--points"        | "3"         | "2"          | false
  station       | "--station"       | "1234.5"    | "-7"         | false
  interval      | "--interval"      | "50"        | "33.3"       | false
  at            | "--at"            | "60,7.5"    | "1300"       | false
  offsets       | "--offsets"       | "-3.6,0"    | "2,-150"     | false
}

data Use { option: Option, is_usual: Bool = true, has_equals: Bool = false }

type Uses = List<Use> where it.size <= 6

fn Use.value(self) -> Text {
  if @is_usual { @option.usual } else { @option.other }
}

// An end's three numbers can't be joined to its name.
fn Use.written(self) -> Text {
  separator = if @has_equals and @option is not :start | :end { "=" } else { " " }
  "{@option.flag}{separator}{@value()}"
}

// Returns what the program should do with these values, without reading a command line.
fn answer_for(values: Map<Option, Text>) -> CommandResult {
  if values.has(:points) and values.has(:interval) { return rejected(both_spacings) }
  if values.has(:at) and not values.has(:interval) { return rejected("--at needs --interval") }

  accepted = ramp.design(Request {
    ends: ends_at(values[:start], values[:end]),
    limits: Limits {
      max_curvature: number(values[:max_curvature]),
      tolerance: number(values[:tolerance]),
    },
    spacing: if values.get(:interval) is some(step) {
      :round(number(step), values.get(:at).map(text => numbers(text)) else [])
    } else {
      :even((values.get(:points) else "11").to_int() else panic("not a row count"))
    },
    station: values.get(:station).map(text => number(text)),
    offsets: values.get(:offsets).map(text => numbers(text)) else [],
  }) catch refusal {
    return refused(refusal.reason())
  }

  CommandResult { stdout: report.text(accepted) }
}

// Returns a command line with no mistake in it, which begins with the drawn options.
fn well_formed(drawn: Uses) -> List<Use> {
  var typed = List<Use>()
  for use in drawn + Option.all.filter(option => option.is_needed).map(option => Use { option }) {
    if not typed.any(earlier => earlier.option == use.option) { typed.push(use) }
  }

  clash = if typed.any(use => use.option == :interval) { Option.points } else { Option.at }
  typed.filter(use => use.option != clash)
}

test "in any order, every value that's typed counts, or else a repeated option is named" (
  drawn: Uses,
) with scenarios {
  left_out =
    Option.all.filter(option => option.is_needed and not drawn.any(use => use.option == option))
  typed = drawn + left_out.map(option => Use { option })
  repeated = Option.all.filter(option => typed.count(use => use.option == option) > 1)
  with_tool(() => {
    answer = run_command(typed.map(use => use.written()).join(" "))
    if repeated.is_empty() {
      expect answer == answer_for(Map.of(typed, use => (use.option, use.value())))
    } else {
      expect repeated.map(option => rejected("{option.flag} was given twice")).has(answer)
    }
  })
}

test "wherever an end with too few values is, it's the option that's named" (drawn: Uses)
    with scenarios {
  end = each(Option.start, Option.end)
  with_tool(() => {
    for values in ["", " -.5", " 1,2,3", " 1 -2e1", " -1,2 3", "=1,2,3", "=1 2"] {
      typed = well_formed(drawn)
        .map(use => if use.option == end { "{end.flag}{values}" } else { use.written() })
      expect run_command(typed.join(" ")) == too_short(end.flag)
    }
  })
}

test "in any order, the option that's said to be needed is the one that's missing" (drawn: Uses)
    with scenarios {
  with_tool(() => {
    for missing in Option.all.filter(option => option.is_needed) {
      typed = well_formed(drawn).filter(use => use.option != missing).map(use => use.written())
      expect run_command(typed.join(" ")) == rejected("{missing.flag} is needed")
    }
  })
}
