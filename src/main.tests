// These tests run the real main, and the real strtod, on a simulated machine.
import server/scenarios { CommandResult, run_command, start_command }

const probe = "offset = 5.0012345\ngain = 0.010000123\nbend = 0\ncubic = 3.0001e-15\n"

fn with_tool(scene: fn()) {
  scenarios.run(main, autostart: false, files: [("probe", probe)], scene)
}

fn failure(exit_code: u8, message: Str) -> CommandResult {
  CommandResult { exit_code, stderr: "trimcal: {message}\n" }
}

test "the table has each constant, and the worst error with its place" with scenarios {
  expected = """
    constant  term  given        digits  trimmed  digits
    offset    1     5.0012345         8  5             1
    gain      x     0.010000123       8  0.01          1
    bend      x^2   0                 0  0             0
    cubic     x^3   3.0001e-15        5  3e-15         1

    Digits:       21 given, 3 kept
    Budget:       0.01 at every raw count from 0 to 65535
    Worst error:  0.00932345 at raw count 65535

    """
  with_tool(() => {
    expect run_command("probe --from 0 --to 65535 --budget 0.01")
      == CommandResult { stdout: expected }
  })
}

test "constants may come from standard input, and counts may be negative" with scenarios {
  with_tool(() => {
    result = run_command("- --from -100 --to -1 --budget 0.5", input: "a = 0\nb = 2.004")
    expect result.stdout.ends_with("Worst error:  0.4 at raw count -100\n")
  })
}

test "a bad constant is refused by name, with no table" with scenarios {
  with_tool(() => {
    expect run_command("- --from 0 --to 9 --budget 1", input: "offset = 1\ngain = 0.01O5")
      == failure(1, `line 2: constant gain = "0.01O5" has a stray 'O' at character 5`)
    expect run_command("- --from 0 --to 9 --budget 1", input: "gain = nan")
      == failure(1, `line 1: constant gain = "nan" isn't finite`)
  })
}

test "a bad command line is refused" with scenarios {
  with_tool(() => {
    expect run_command("probe --from 0 --to 9 --budget 1%")
      == failure(2, `--budget "1%" has a stray '%' at character 2`)
    expect run_command("probe --from 0 --to 9 --budget inf")
      == failure(2, `--budget "inf" isn't finite`)
    expect run_command("probe --from 0 --to 9 --budget -1")
      == failure(2, `--budget "-1" is negative`)
    expect run_command("lost --from 0 --to 9 --budget 1")
      == failure(2, `"lost": no such file or folder`)

    backward = run_command("probe --from 9 --to 0 --budget 1")
    expect backward.exit_code == 2 and backward.stderr.contains("--from is above --to")
    expect run_command("probe --from 0 --to 9").exit_code == 2
    expect run_command("--help").stdout.contains("--budget ERROR")
  })
}

test "a reader that goes away ends the tool with 141" with scenarios {
  with_tool(() => {
    process = start_command("probe --from 0 --to 9 --budget 1")
    process.close_output()
    expect process.wait_for_exit(1m) == 141
  })
}
