// Explains a bad command line. cli's own message is used, except for the mistakes that it misreads.
import cli
import system

type Mistake =
  | short_end(name: LogLine)  // It swallows the next option, which cli may blame.
  | stray_word(has_at: Bool, has_offsets: Bool)  // An end is too long, or a list has a space in it.

// Prints what's wrong, and returns the exit code.
pub fn report(error: cli.Error) -> u8 {
  words: List<Text> = Env.args().map(word => "{word}")
  mistake = diagnose(error.reason, words) else return cli.report(error)
  cli.report(cli.invalid("clothoid", mistake.message()))
}

fn Mistake.message(self) -> LogLine {
  match self {
    :short_end(name) => "{name} takes three numbers, each after a space: X Y HEADING"
    :stray_word(has_at, has_offsets) => {
      lists: LogLine = match (has_at, has_offsets) {
        (false, false) => ""
        (false, true) => "--offsets a list with commas and no spaces, "
        (true, false) => "--at a list with commas and no spaces, "
        (true, true) => "--at and --offsets a list with commas and no spaces, "
      }

      "--start and --end take three numbers, {lists}and other options one"
    }
  }
}

// Returns none if cli's message is the one to give.
fn diagnose(reason: cli.StopReason, words: [Text]) -> Mistake? {
  match (reason, first_short_end(words)) {
    (:repeated | :unknown_option, _) => none
    (_, some(name)) => :short_end(name)
    (:no_operands, none) =>
      :stray_word(words.any(word => names_at(word)), words.any(word => names_offsets(word)))
    else => none
  }
}

// Returns the first end that isn't followed by three values, each as a word of its own.
fn first_short_end(words: [Text]) -> LogLine? {
  for i, word in words {
    (name, joined) = word.cut('=')
    if name != "--start" and name != "--end" { continue }

    values = words[i + 1..].first_items(3).count(next => not is_option(next))
    if joined is not none or values < 3 { return system.unquoted_line(name) }
  }

  none
}

// Any other word with a dash, such as -.5, is meant as a value.
fn is_option(word: Str) -> Bool { word.starts_with("--") or word == "-h" }

// A word that starts with --offsets can only be meant as that option, but --at starts other words,
// such as --attach. It only matters after `--`, since cli rejects an unknown option anywhere else.
fn names_at(word: Str) -> Bool { word == "--at" or word.starts_with("--at=") }

fn names_offsets(word: Str) -> Bool { word.starts_with("--offsets") }
