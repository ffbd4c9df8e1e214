// trimcal FILE --from COUNT --to COUNT --budget ERROR [--arithmetic KIND] [--zero-below SIZE]
//
// Reads a sensor's calibration constants, trims them and prints the table.
import cli
import io
import system
import ./band { Band }
import ./calibration { Constant }
import ./curve { Counts }
import ./instrument { Arithmetic }
import ./needed
import ./number { Amount }
import ./report
import ./trim

const max_float_counts = 16_777_216

// Trims a sensor's calibration constants to as few digits as an error budget allows. FILE, or - for
// standard input, has a line NAME = VALUE for each power of the raw count, constant term first.
data Options {
  file: cli.FileOrDash,
  from: Int,  // the lowest raw count
  to: Int,  // the highest raw count
  budget: Text,  // the most that any reading may move, in the reading's own units
  arithmetic: Arithmetic = :exact,  // the instrument's own: exact, float32 or float32-fused
  zero_below: Text = "0",  // set constants smaller than this to 0, where the budget allows
} where from <= to, "--from is above --to"

Options is cli.Cli {
  file as "FILE",
  from as "--from COUNT",
  to as "--to COUNT",
  budget as "--budget ERROR",
  arithmetic as "--arithmetic KIND",
  zero_below as "--zero-below SIZE"
}

// Each case holds the message for the user.
type Failure = refused(Text) | cannot_start(Text) | output_lost(Text) | out_of_reach(Text)

fn read_counts(options: Options) -> Counts {
  if options.arithmetic is not :exact and i128(options.to) - options.from >= max_float_counts {
    fail Failure.cannot_start(
      "--arithmetic {options.arithmetic.label} takes a range of at most {max_float_counts} counts"
    )
  }

  Counts { first: options.from, last: options.to }
}

// Reads the value of an option that can't be negative.
fn read_amount(option: Str, text: Str) -> Amount {
  value = number.read(text) catch flaw {
    fail Failure.cannot_start("{option} \"{text}\" {flaw.description()}")
  }

  Amount.of(value) else fail Failure.cannot_start("{option} \"{text}\" is negative")
}

fn explain(refusal: trim.Refusal, given: [Constant]) -> Failure {
  match refusal {
    :too_large(power) => :refused(given[power].message("is too large for a 32-bit float"))
    :too_small(power) => :refused(given[power].message("matters, but is 0 as a 32-bit float"))
    :overflow(count) => :out_of_reach("even untrimmed, the curve overflows at raw count {count}")
    :over_budget(worst) => {
      amount = match needed.budget(worst.error) {
        some(least) => "of {least.text}"
        none => "above {needed.largest.text()}"
      }

      :out_of_reach("even untrimmed, the curve needs a budget {amount} at raw count {worst.count}")
    }
  }
}

// Only `run` and --help print anything.
claim never uses Stdout except [run, cli.read, cli.report]

fn run(options: Options) {
  // All that's printed is one report, for the file that was read and the user's own options.
  claim if succeeds {
    any report.text(given, _, band) returned text {
      io.printed() == text.bytes
        and band.counts.first == options.from
        and band.counts.last == options.to
        and band.budget.text == options.budget
        and band.arithmetic == options.arithmetic
        and any io.Reader.read_all(_, _) returned file {
          calibration.are_constants_of(given, file.utf8_lossy().trim_prefix("\u{feff}").lines())
        }
    }
  }

  // What's reported is what trimming those constants gave, for those options.
  claim before report.text(given, trimmed, band) {
    any trim.trim(asked, size) returned found {
      identical(found, trimmed)
        and identical(asked, band)
        and identical(band.given, given.map(constant => constant.number))
        and size.text == options.zero_below
    }
  }

  // If the constants are refused, so is the run, and there's no table.
  claim if calibration.parse failed _ { fails :refused(_) and io.printed() == [] }
  claim if trim.trim failed _ { fails and io.printed() == [] }

  counts = read_counts(options)
  budget = read_amount("--budget", options.budget)
  zero_below = read_amount("--zero-below", options.zero_below)
  file = io.reader_or_stdin(options.file.path()).read_all() catch e {
    fail Failure.cannot_start("{e}")
  }

  given = calibration.parse(file) catch refusal { fail Failure.refused(refusal.message()) }
  prove file.utf8_lossy().size <= Size.max_items()  // The first claim reads the file as text.

  values = given.map(constant => constant.number)
  band = Band { given: values, counts, budget, arithmetic: options.arithmetic }
  trimmed = trim.trim(band, zero_below) catch e { fail explain(e, given) }

  io.with_stdout(add => add(report.text(given, trimmed, band))) catch e {
    fail Failure.output_lost("the output is incomplete: {e.text()}")
  }
}

// Prints the message on standard error, with any control characters escaped, and returns the code.
fn report_error(exit_code: u8, message: Str) -> u8 {
  io.report(exit_code, "trimcal: {system.unquoted_line(message)}")
}

fn main() -> u8 {
  // A good command line gets one run, with its own range, budget, arithmetic and size of noise.
  claim run.calls.size <= 1
  claim after cli.read<Options>(_, _, _, _, _) returned _ { run called }
  claim before run(options) {
    any cli.read<Options>(_, _, _, _, _) returned given {
      options.from == given.from
        and options.to == given.to
        and options.budget == given.budget
        and options.arithmetic == given.arithmetic
        and options.zero_below == given.zero_below
    }
  }

  // The exit code is never 0 after a refusal.
  claim if run failed _ { result != 0 }

  options = cli.read<Options>("trimcal") catch e { return cli.report(e) }
  run(options) catch failure {
    return match failure {
      :refused(message) => report_error(1, message)
      :cannot_start(message) => report_error(2, message)
      :output_lost(message) => report_error(3, message)
      :out_of_reach(message) => report_error(4, message)
    }
  }

  0
}
