// Runs the real main, and the real strtod, on a simulated machine. This file tests the command
// line, and has the helpers for the tests in runs/, which cover the rest by subject.
import server/scenarios { CommandResult, run_command, start_command }

const probe = "offset = 5.0012345\ngain = 0.010000123\nbend = 0\ncubic = 3.0001e-15\n"

pub const twelve_bits = "--from 0 --to 4095 --budget 0.05"

pub fn with_tool(scene: fn()) {
  scenarios.run(main, autostart: false, files: [("probe", probe)], scene)
}

// Expects the command to print just this, and to succeed.
pub fn expect_output(command: Str, input: Str, output: Str) {
  with_tool(() => {
    expect run_command(command, input: input) == CommandResult { stdout: output }
  })
}

pub fn failure(exit_code: u8, message: Str) -> CommandResult {
  CommandResult { exit_code, stderr: "trimcal: {message}\n" }
}

pub fn out_of_reach(reason: Str) -> CommandResult {
  failure(4, "even untrimmed, the curve {reason}")
}

test "constants may come from standard input, and counts may be negative" with scenarios {
  with_tool(() => {
    result = run_command("- --from -100 --to -1 --budget 0.5", input: "a = 0\nb = 2.004")
    expect result.stdout.ends_with("Worst error:  0.4 at raw count -100\n")
  })
}

test "a bad command line is refused" with scenarios {
  with_tool(() => {
    expect run_command("probe --from 0 --to 9 --budget 1%")
      == failure(2, `--budget "1%" has a stray '%' at character 2`)
    expect run_command("probe --from 0 --to 9 --budget inf")
      == failure(2, `--budget "inf" isn't finite`)
    expect run_command("probe --from 0 --to 9 --budget -1")
      == failure(2, `--budget "-1" is negative`)
    expect run_command("lost --from 0 --to 9 --budget 1")
      == failure(2, `"lost": no such file or folder`)

    backward = run_command("probe --from 9 --to 0 --budget 1")
    expect backward.exit_code == 2 and backward.stderr.contains("--from is above --to")
    expect run_command("probe --from 0 --to 9").exit_code == 2
    expect run_command("--help").stdout.contains("--budget ERROR")
    expect run_command("--help").stdout.contains("--zero-below SIZE")
  })
}

test "exact is the default, and there are only three kinds" with scenarios {
  wide = "probe --from 0 --to 16777216 --budget 1"
  with_tool(() => {
    result = run_command("{wide} --arithmetic exact")
    expect result.exit_code == 0 and result == run_command(wide)

    for kind in ["float64", "Float32", "float32_fused", "float", ""] {
      refused = run_command("probe {twelve_bits} --arithmetic={kind}")
      expect refused.exit_code == 2 and refused.stdout == ""
    }
  })
}

test "too long a range for floats is refused, ahead of any fault in the file" with scenarios {
  range = each("--from 0 --to 16777216", "--from {Int.min_value()} --to {Int.max_value()}")
  input = each("offset = 856.47657\ngain = 0.78734485\n", "gain = O")
  with_tool(() => {
    expect run_command("- {range} --budget 10 --arithmetic float32", input: input)
      == failure(2, "--arithmetic float32 takes a range of at most 16777216 counts")
  })
}

test "a bad size of noise is refused, ahead of any fault in the file" with scenarios {
  command = "{each("probe", "lost", "-")} {twelve_bits} --zero-below"
  with_tool(() => {
    expect run_command("{command} -1e-12") == failure(2, `--zero-below "-1e-12" is negative`)
    expect run_command("{command} 1e-l2")
      == failure(2, `--zero-below "1e-l2" has a stray 'l' at character 4`)
    expect run_command("{command} nan") == failure(2, `--zero-below "nan" isn't finite`)
    expect run_command("{command} 1e999") == failure(2, `--zero-below "1e999" isn't finite`)
  })
}

test "a reader that goes away ends the tool with 141" with scenarios {
  with_tool(() => {
    process = start_command("probe --from 0 --to 9 --budget 1")
    process.close_output()
    expect process.wait_for_exit(1m) == 141
  })
}
