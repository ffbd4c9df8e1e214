// trimcal FILE --from COUNT --to COUNT --budget ERROR
//
// Reads a sensor's calibration constants, trims them and prints the table.
import cli
import io
import system
import ./calibration
import ./curve { Counts }
import ./number
import ./report
import ./trim { Budget }

// Trims a sensor's calibration constants to as few digits as an error budget allows. FILE, or - for
// standard input, has a line NAME = VALUE for each power of the raw count, constant term first.
data Options {
  file: cli.FileOrDash,
  from: Int,     // the lowest raw count
  to: Int,       // the highest raw count
  budget: Text,  // the most that any reading may move, in the reading's own units
} where from <= to, "--from is above --to"

Options is cli.Cli {
  file as "FILE", from as "--from COUNT", to as "--to COUNT", budget as "--budget ERROR"
}

// Each case holds the message for the user.
type Failure = refused(Text) | cannot_start(Text) | output_lost(Text)

fn read_budget(text: Str) -> Budget {
  value = number.read(text) catch flaw {
    fail Failure.cannot_start("--budget \"{text}\" {flaw.description()}")
  }

  Budget.of(value) else fail Failure.cannot_start("--budget \"{text}\" is negative")
}

// Only `run` and --help print anything.
claim never uses Stdout except [run, cli.read, cli.report]

fn run(options: Options) {
  // All that's printed is one report, for the file that was read and the user's range and budget.
  claim if succeeds {
    any report.text(given, _, counts, budget) returned text {
      io.printed() == text.bytes
        and counts.first == options.from
        and counts.last == options.to
        and budget.text == options.budget
        and any io.Reader.read_all(_, _) returned file {
          calibration.are_constants_of(given, file.utf8_lossy().trim_prefix("\u{feff}").lines())
        }
    }
  }

  // What's reported is what trimming those constants gave, for that range and budget.
  claim before report.text(given, trimmed, counts, budget) {
    any trim.trim(numbers, trim_counts, trim_budget, _) returned found {
      identical(found, trimmed)
        and identical(numbers, given.map(constant => constant.number))
        and trim_counts == counts
        and identical(trim_budget, budget)
    }
  }

  // If the constants are refused, so is the run, and there's no table.
  claim if calibration.parse failed _ { fails :refused(_) and io.printed() == [] }

  budget = read_budget(options.budget)
  counts = Counts { first: options.from, last: options.to }
  file = io.reader_or_stdin(options.file.path()).read_all() catch e {
    fail Failure.cannot_start("{e}")
  }

  given = calibration.parse(file) catch refusal { fail Failure.refused(refusal.message()) }
  prove file.utf8_lossy().size <= Size.max_items()  // The first claim reads the file as text.

  trimmed = trim.trim(given.map(constant => constant.number), counts, budget, :exact) catch _ {
    panic("exact arithmetic refuses no curve")
  }

  io.with_stdout(add => add(report.text(given, trimmed, counts, budget))) catch e {
    fail Failure.output_lost("the output is incomplete: {e.text()}")
  }
}

// Prints the message on standard error, with any control characters escaped, and returns the code.
fn report_error(exit_code: u8, message: Str) -> u8 {
  io.report(exit_code, "trimcal: {system.unquoted_line(message)}")
}

fn main() -> u8 {
  // A good command line gets one run, with its own range and budget.
  claim run.calls.size <= 1
  claim after cli.read<Options>(_, _, _, _, _) returned _ { run called }
  claim before run(options) {
    any cli.read<Options>(_, _, _, _, _) returned given {
      options.from == given.from and options.to == given.to and options.budget == given.budget
    }
  }

  // The exit code is never 0 after a refusal.
  claim if run failed _ { result != 0 }

  options = cli.read<Options>("trimcal") catch e { return cli.report(e) }
  run(options) catch failure {
    return match failure {
      :refused(message) => report_error(1, message)
      :cannot_start(message) => report_error(2, message)
      :output_lost(message) => report_error(3, message)
    }
  }

  0
}
