// Whole runs that accept or refuse a file for its values and its names.
import server/scenarios { CommandResult, run_command, write_file }
import ../main { expect_output, failure, twelve_bits, with_tool }

test "a file from Windows gives a table" with scenarios {
  file = "\u{feff}# From the certificate\r\noffset = 2.5000413\r\ngain = 0.020000031\r\n"
    + "bend = 1.3e-15\r\ncubic = -7.0002e-15\r\n"
  expected = """
    constant  term  given        digits  trimmed  digits
    offset    1     2.5000413         8  2.5           2
    gain      x     0.020000031       8  0.02          1
    bend      x^2   1.3e-15           2  0             0
    cubic     x^3   -7.0002e-15       5  -7e-15        1

    Digits:       23 given, 4 kept
    Budget:       0.005 at every raw count from 0 to 65535
    Worst error:  0.00202218 at raw count 65535

    """
  with_tool(() => {
    write_file("probe.txt", file)
    expect run_command("probe.txt --from 0 --to 65535 --budget 0.005")
      == CommandResult { stdout: expected }
  })
}

test "a bad constant is refused by name, with no table" with scenarios {
  with_tool(() => {
    expect run_command("- --from 0 --to 9 --budget 1", input: "offset = 1\ngain = 0.01O5")
      == failure(1, `line 2: constant gain = "0.01O5" has a stray 'O' at character 5`)
    expect run_command(
      "- --from 0 --to 4095 --budget 0.1",
      input: "offset = -3.25\ngain = 0.01O5\n",
    ) == failure(1, `line 2: constant gain = "0.01O5" has a stray 'O' at character 5`)
    expect run_command("- --from 0 --to 9 --budget 1", input: "gain = nan")
      == failure(1, `line 1: constant gain = "nan" isn't finite`)
  })
}

test "a line that's commented out with anything but # is refused" with scenarios {
  curve = "offset = -12.503184\nspan = 4.1723251e-2\n"
  hint = "and only # starts a comment"
  with_tool(() => {
    expect run_command("- {twelve_bits}", input: "// offset = -12.7\n{curve}")
      == failure(1, `line 1: name "// offset" can't begin with '/', ` + hint)

    write_file(
      "probe.txt",
      "# A probe\noffset = -12.503184\n; serial = 4417\nspan = 4.1723251e-2\n",
    )
    expect run_command("probe.txt {twelve_bits}")
      == failure(1, `line 3: name "; serial" can't begin with ';', ` + hint)

    // This is a full-width #. The value is bad too, but the name comes first.
    expect run_command("- {twelve_bits}", input: "＃ offset = -12.7 (old)\noffset = -12.5\n")
      == failure(1, `line 1: name "＃ offset" can't begin with U+FF03, ` + hint)
  })
}

test "a sign or a point on the wrong side of the = is refused" with scenarios {
  with_tool(() => {
    expect run_command("- {twelve_bits}", input: "offset -= 12.503184\nspan = 4.1723251e-2\n")
      == failure(1, `line 1: name "offset -" can't end with '-'`)
    expect run_command("- {twelve_bits}", input: "gain .=5\n")
      == failure(1, `line 1: name "gain ." can't end with '.'`)
    expect run_command("- {twelve_bits}", input: "offset = 1\ngain .\u{a0}=5\n")
      == failure(1, "line 2: name \"gain .\u{a0}\" can't end with '.'")
  })
}

test "a name with nothing that can be seen is refused as a missing one" with scenarios {
  with_tool(() => {
    expect run_command("- {twelve_bits}", input: "offset = 1\n\u{a0} = 5\n")
      == failure(1, "line 2: expected NAME = VALUE")
  })
}

test "a name may have anything between its first and last characters" with scenarios {
  command = "- --from 0 --to 100 --budget 0"
  input = "Zero offset (kPa) = 1.5\nc[1] = 0.25\nα₂ = 0\n_x^3 = 0\n4th-order = 0\n"
  expect_output(command, input, """
    constant           term  given  digits  trimmed  digits
    Zero offset (kPa)  1     1.5         2  1.5           2
    c[1]               x     0.25        2  0.25          2
    α₂                 x^2   0           0  0             0
    _x^3               x^3   0           0  0             0
    4th-order          x^4   0           0  0             0

    Digits:       4 given, 4 kept
    Budget:       0 at every raw count from 0 to 100
    Worst error:  0 at raw count 0

    """)
}

test "numbered names that skip a power, or run backward, are refused" with scenarios {
  command = "- --from 0 --to 4095 --budget 0.01"
  backward =
    "k[2] (kPa) = -1.552e-6\n\n# From the fit\nk[1] (kPa) = 0.0645419\n" + "k[0] (kPa) = -32.7143\n"
  hint = "so list every power, constant term first, with 0 for a missing one"
  with_tool(() => {
    expect run_command(command, input: "c0 = -12.503\nc1 = 0.0123456\nc3 = 4.7e-10\n")
      == failure(1, "line 3: constant c3 is numbered out of step, {hint}")
    expect run_command(command, input: backward)
      == failure(1, "line 4: constant k[1] (kPa) is numbered out of step, {hint}")
  })
}

test "a name that's given twice is reported ahead of one that's out of step" with scenarios {
  command = "- --from 0 --to 255 --budget 1"
  with_tool(() => {
    expect run_command(command, input: "c0 = 1.5\nc2 = 0.25\nc0 = 3\n")
      == failure(1, `line 3: constant c0 is given twice`)
  })
}

test "numbered names may start anywhere, and start again under another name" with scenarios {
  command = "- --from 0 --to 100 --budget 0"
  input = "offset = 1.5\nc09 = 0.25\nc10 = 0\nd12 = 0\n"
  expect_output(command, input, """
    constant  term  given  digits  trimmed  digits
    offset    1     1.5         2  1.5           2
    c09       x     0.25        2  0.25          2
    c10       x^2   0           0  0             0
    d12       x^3   0           0  0             0

    Digits:       4 given, 4 kept
    Budget:       0 at every raw count from 0 to 100
    Worst error:  0 at raw count 0

    """)
}
