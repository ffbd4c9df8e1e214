// These tests run the real main, and the real strtod, on a simulated machine.
import big { Integer }
import random
import server/scenarios { CommandResult, run_command, start_command, write_file }
import ./drawn
import ./plain { Sensor }

const probe = "offset = 5.0012345\ngain = 0.010000123\nbend = 0\ncubic = 3.0001e-15\n"

fn with_tool(scene: fn()) {
  scenarios.run(main, autostart: false, files: [("probe", probe)], scene)
}

// Expects the command to print just this, and to succeed.
fn expect_output(command: Str, input: Str, output: Str) {
  with_tool(() => {
    expect run_command(command, input: input) == CommandResult { stdout: output }
  })
}

fn failure(exit_code: u8, message: Str) -> CommandResult {
  CommandResult { exit_code, stderr: "trimcal: {message}\n" }
}

test "the table has each constant, and the worst error with its place" with scenarios {
  command = "probe --from 0 --to 65535 --budget 0.01"
  input = ""
  expect_output(command, input, """
    constant  term  given        digits  trimmed  digits
    offset    1     5.0012345         8  5             1
    gain      x     0.010000123       8  0.01          1
    bend      x^2   0                 0  0             0
    cubic     x^3   3.0001e-15        5  3e-15         1

    Digits:       21 given, 3 kept
    Budget:       0.01 at every raw count from 0 to 65535
    Worst error:  0.00932345 at raw count 65535

    """)
}

test "constants may come from standard input, and counts may be negative" with scenarios {
  with_tool(() => {
    result = run_command("- --from -100 --to -1 --budget 0.5", input: "a = 0\nb = 2.004")
    expect result.stdout.ends_with("Worst error:  0.4 at raw count -100\n")
  })
}

test "a constant that saves no digit keeps its own" with scenarios {
  command = "- --from 0 --to 1 --budget 0.5"
  input = "a = 9007199254740993\n"
  expect_output(command, input, """
    constant  term  given             digits  trimmed           digits
    a         1     9007199254740993      16  9007199254740993      16

    Digits:       16 given, 16 kept
    Budget:       0.5 at every raw count from 0 to 1
    Worst error:  0 at raw count 0

    """)
}

test "a constant that saves no digit may still lose keys" with scenarios {
  command = "- --from 0 --to 255 --budget 0"
  input = "offset = 3.0000000000000005e-01\ngain = 0.10000000000000001\n"
  expect_output(command, input, """
    constant  term  given                   digits  trimmed              digits
    offset    1     3.0000000000000005e-01      17  0.30000000000000005      17
    gain      x     0.10000000000000001         17  0.1                       1

    Digits:       34 given, 18 kept
    Budget:       0 at every raw count from 0 to 255
    Worst error:  0 at raw count 0

    """)
}

test "a bad constant is refused by name, with no table" with scenarios {
  with_tool(() => {
    expect run_command("- --from 0 --to 9 --budget 1", input: "offset = 1\ngain = 0.01O5")
      == failure(1, `line 2: constant gain = "0.01O5" has a stray 'O' at character 5`)
    expect run_command("- --from 0 --to 9 --budget 1", input: "gain = nan")
      == failure(1, `line 1: constant gain = "nan" isn't finite`)
  })
}

const twelve_bits = "--from 0 --to 4095 --budget 0.05"

test "a line that's commented out with anything but # is refused" with scenarios {
  curve = "offset = -12.503184\nspan = 4.1723251e-2\n"
  hint = "and only # starts a comment"
  with_tool(() => {
    expect run_command("- {twelve_bits}", input: "// offset = -12.7\n{curve}")
      == failure(1, `line 1: name "// offset" can't begin with '/', ` + hint)

    write_file(
      "probe.txt",
      "# A probe\noffset = -12.503184\n; serial = 4417\nspan = 4.1723251e-2\n",
    )
    expect run_command("probe.txt {twelve_bits}")
      == failure(1, `line 3: name "; serial" can't begin with ';', ` + hint)

    // This is a full-width #. The value is bad too, but the name comes first.
    expect run_command("- {twelve_bits}", input: "＃ offset = -12.7 (old)\noffset = -12.5\n")
      == failure(1, `line 1: name "＃ offset" can't begin with U+FF03, ` + hint)
  })
}

test "a sign or a point on the wrong side of the = is refused" with scenarios {
  with_tool(() => {
    expect run_command("- {twelve_bits}", input: "offset -= 12.503184\nspan = 4.1723251e-2\n")
      == failure(1, `line 1: name "offset -" can't end with '-'`)
    expect run_command("- {twelve_bits}", input: "gain .=5\n")
      == failure(1, `line 1: name "gain ." can't end with '.'`)
    expect run_command("- {twelve_bits}", input: "offset = 1\ngain .\u{a0}=5\n")
      == failure(1, "line 2: name \"gain .\u{a0}\" can't end with '.'")
  })
}

test "a name with nothing that can be seen is refused as a missing one" with scenarios {
  with_tool(() => {
    expect run_command("- {twelve_bits}", input: "offset = 1\n\u{a0} = 5\n")
      == failure(1, "line 2: expected NAME = VALUE")
  })
}

test "a name may have anything between its first and last characters" with scenarios {
  command = "- --from 0 --to 100 --budget 0"
  input = "Zero offset (kPa) = 1.5\nc[1] = 0.25\nα₂ = 0\n_x^3 = 0\n4th-order = 0\n"
  expect_output(command, input, """
    constant           term  given  digits  trimmed  digits
    Zero offset (kPa)  1     1.5         2  1.5           2
    c[1]               x     0.25        2  0.25          2
    α₂                 x^2   0           0  0             0
    _x^3               x^3   0           0  0             0
    4th-order          x^4   0           0  0             0

    Digits:       4 given, 4 kept
    Budget:       0 at every raw count from 0 to 100
    Worst error:  0 at raw count 0

    """)
}

test "numbered names that skip a power, or run backward, are refused" with scenarios {
  command = "- --from 0 --to 4095 --budget 0.01"
  backward =
    "k[2] (kPa) = -1.552e-6\n\n# From the fit\nk[1] (kPa) = 0.0645419\n" + "k[0] (kPa) = -32.7143\n"
  hint = "so list every power, constant term first, with 0 for a missing one"
  with_tool(() => {
    expect run_command(command, input: "c0 = -12.503\nc1 = 0.0123456\nc3 = 4.7e-10\n")
      == failure(1, "line 3: constant c3 is numbered out of step, {hint}")
    expect run_command(command, input: backward)
      == failure(1, "line 4: constant k[1] (kPa) is numbered out of step, {hint}")
  })
}

test "numbered names may start anywhere, and start again under another name" with scenarios {
  command = "- --from 0 --to 100 --budget 0"
  input = "offset = 1.5\nc09 = 0.25\nc10 = 0\nd12 = 0\n"
  expect_output(command, input, """
    constant  term  given  digits  trimmed  digits
    offset    1     1.5         2  1.5           2
    c09       x     0.25        2  0.25          2
    c10       x^2   0           0  0             0
    d12       x^3   0           0  0             0

    Digits:       4 given, 4 kept
    Budget:       0 at every raw count from 0 to 100
    Worst error:  0 at raw count 0

    """)
}

test "a float32 table shows the arithmetic, and what the instrument costs by itself"
    with scenarios {
  command = "- --from 0 --to 255 --budget 0.0001 --arithmetic float32"
  input = "offset = 856.47657\ngain = 0.78734485\n"
  expect_output(command, input, """
    constant  term  given       digits  trimmed    digits
    offset    1     856.47657        8  856.47657       8
    gain      x     0.78734485       8  0.787345        6

    Digits:       16 given, 14 kept
    Budget:       0.0001 at every raw count from 0 to 255
    Worst error:  9.31281e-5 at raw count 237
    Arithmetic:   float32
    Untrimmed:    6.43563e-5 at raw count 247

    """)
}

test "a fused instrument gets a table of its own" with scenarios {
  command = "- --from 0 --to 255 --budget 0.0001 --arithmetic float32-fused"
  input = "offset = 856.47657\ngain = 0.78734485\n"
  expect_output(command, input, """
    constant  term  given       digits  trimmed   digits
    offset    1     856.47657        8  856.4765       7
    gain      x     0.78734485       8  0.787345       6

    Digits:       16 given, 13 kept
    Budget:       0.0001 at every raw count from 0 to 255
    Worst error:  9.75156e-5 at raw count 215
    Arithmetic:   float32-fused
    Untrimmed:    6.28531e-5 at raw count 219

    """)
}

test "a count is rounded too, and a term that doesn't matter may be stored as 0" with scenarios {
  command = "- --from 16777214 --to 16777218 --budget 1 --arithmetic float32"
  input = "zero = 0\ngain = 1.000\nbow = -2.5e-50\n"
  expect_output(command, input, """
    constant  term  given     digits  trimmed  digits
    zero      1     0              0  0             0
    gain      x     1.000          4  1             1
    bow       x^2   -2.5e-50       2  0             0

    Digits:       6 given, 1 kept
    Budget:       1 at every raw count from 16777214 to 16777218
    Worst error:  1 at raw count 16777217
    Arithmetic:   float32
    Untrimmed:    1 at raw count 16777217

    """)
}

test "exact is the default, and there are only three kinds" with scenarios {
  wide = "probe --from 0 --to 16777216 --budget 1"
  with_tool(() => {
    result = run_command("{wide} --arithmetic exact")
    expect result.exit_code == 0 and result == run_command(wide)

    for kind in ["float64", "Float32", "float32_fused", "float", ""] {
      refused = run_command("probe {twelve_bits} --arithmetic={kind}")
      expect refused.exit_code == 2 and refused.stdout == ""
    }
  })
}

test "too long a range for floats is refused, ahead of any fault in the file" with scenarios {
  range = each("--from 0 --to 16777216", "--from {Int.min_value()} --to {Int.max_value()}")
  input = each("offset = 856.47657\ngain = 0.78734485\n", "gain = O")
  with_tool(() => {
    expect run_command("- {range} --budget 10 --arithmetic float32", input: input)
      == failure(2, "--arithmetic float32 takes a range of at most 16777216 counts")
  })
}

test "the first constant that can't be stored is refused, after the file's faults" with scenarios {
  command = "- --from 0 --to 16777215 --budget 0.05 --arithmetic float32"
  lower = "offset = -12.5\nspan = 4.1723e-4\nc2 = 0\nc3 = 0\nc4 = 0\nc5 = 0\nc6 = 0\n"
  with_tool(() => {
    expect run_command(command, input: "{lower}seventh = 3.1e-50\n{each("", "eighth = 1e39")}")
      == failure(1, `line 8: constant seventh = "3.1e-50" matters, but is 0 as a 32-bit float`)
    expect run_command(command, input: "# A probe\na = 1e-50\n\nb = -3.5e38\nc = 1e39")
      == failure(1, `line 4: constant b = "-3.5e38" is too large for a 32-bit float`)
    expect run_command(command, input: "a = 1e39\na = 1")
      == failure(1, "line 2: constant a is given twice")
  })
}

fn out_of_reach(reason: Str) -> CommandResult { failure(4, "even untrimmed, the curve {reason}") }

test "an untrimmed reading that overflows is refused, whatever the budget" with scenarios {
  command = "- --from 0 --to 4095 --budget {each("1e33", "0")} --arithmetic float32"
  with_tool(() => {
    expect run_command(command, input: "offset = 0\ngain = 1e36\n")
      == out_of_reach("overflows at raw count 341")
  })
}

test "a budget that the instrument breaks by itself is refused with the one that it needs"
    with scenarios {
  thermocouple = """
    d0 = 0.0183746501928
    d1 = 2.50917364820e-02
    d2 = 7.84192736501e-08
    d3 = -2.50419283746e-10
    d4 = 8.31628374659e-14
    d5 = -1.22791827364e-17
    d6 = 9.80517263849e-22
    d7 = -4.41283746501e-26
    d8 = 1.05768293741e-30
    d9 = -1.05281736452e-35

    """
  with_tool(() => {
    expect run_command(
      "- --from 0 --to 20644 --budget 0.005 --arithmetic float32",
      input: thermocouple,
    ) == out_of_reach("needs a budget of 0.0114917 at raw count 20542")
    expect run_command(
      "- --from -5 --to 5 --budget 0 --arithmetic float32-fused",
      input: "offset = 0.3\n",
    ) == out_of_reach("needs a budget of 1.1921e-8 at raw count -5")
  })
}

// At the count 2^62, the top two terms cancel in floats, but really leave about 1e363.
test "no budget is named if none would do" with scenarios {
  zeros = List.filled_by(19, power => "c{power} = 0\n").join("")
  count = 1 << 62
  with_tool(() => {
    expect run_command(
      "- --from {count} --to {count} --budget 1 --arithmetic float32",
      input: "{zeros}c19 = -{count}\nc20 = 1.0000000001",
    ) == out_of_reach("needs a budget above 1.79769e308 at raw count {count}")
  })
}

test "noise is 0, even if another constant then keeps more digits" with scenarios {
  command = "- --from 0 --to 4095 --budget 0.05 --zero-below 1e-12"
  input = "offset = -32.7143\ngain = 0.0645419\nsquare = -1.552e-6\ncubic = -4.70e-13\n"
  expect_output(command, input, """
    constant  term  given      digits  trimmed    digits
    offset    1     -32.7143        6  -32.7           3
    gain      x     0.0645419       6  0.06454         4
    square    x^2   -1.552e-6       4  -1.552e-6       4
    cubic     x^3   -4.70e-13       3  0               0

    Digits:       19 given, 11 kept
    Budget:       0.05 at every raw count from 0 to 4095
    Worst error:  0.038794 at raw count 4095

    """)
}

test "a constant that equals the size isn't noise" with scenarios {
  command = "- --from 0 --to 4095 --budget 0.05 --zero-below 47e-14"
  input = "offset = -32.7143\ngain = 0.0645419\nsquare = -1.552e-6\ncubic = -4.70e-13\n"
  expect_output(command, input, """
    constant  term  given      digits  trimmed   digits
    offset    1     -32.7143        6  -32.7          3
    gain      x     0.0645419       6  0.06454        4
    square    x^2   -1.552e-6       4  -1.55e-6       3
    cubic     x^3   -4.70e-13       3  -5e-13         1

    Digits:       19 given, 11 kept
    Budget:       0.05 at every raw count from 0 to 4095
    Worst error:  0.0379975 at raw count 4095

    """)
}

test "noise may be at any power" with scenarios {
  command = "- --from -2048 --to 2047 --budget 0.1 --zero-below 1e-7"
  input = "offset = 3.4e-8\ngain = -0.1940265\nsquare = 1.09e-8\ncubic = -6.11e-12\n"
  expect_output(command, input, """
    constant  term  given       digits  trimmed   digits
    offset    1     3.4e-8           2  0              0
    gain      x     -0.1940265       7  -0.19403       5
    square    x^2   1.09e-8          3  0              0
    cubic     x^3   -6.11e-12        3  0              0

    Digits:       15 given, 5 kept
    Budget:       0.1 at every raw count from -2048 to 2047
    Worst error:  0.0910344 at raw count -2048

    """)
}

test "in floats, the untrimmed error still has the noise keyed in" with scenarios {
  command = "- --from 0 --to 255 --budget 0.001 --arithmetic float32 --zero-below 1e-7"
  input = "offset = 424.30060\ngain = 0.3949696\nsquare = 7.69e-9\n"
  expect_output(command, input, """
    constant  term  given      digits  trimmed  digits
    offset    1     424.30060       8  424.301       6
    gain      x     0.3949696       7  0.39497       5
    square    x^2   7.69e-9         3  0             0

    Digits:       18 given, 11 kept
    Budget:       0.001 at every raw count from 0 to 255
    Worst error:  4.1386e-4 at raw count 20
    Arithmetic:   float32
    Untrimmed:    3.85579e-5 at raw count 254

    """)
}

test "a fused instrument's noise is 0 too" with scenarios {
  command = "- --from 0 --to 255 --budget 0.001 --arithmetic float32-fused --zero-below 0.00000002"
  input = "offset = 212.56039\ngain = 0.6406194\nsquare = 1.20e-8\n"
  expect_output(command, input, """
    constant  term  given      digits  trimmed  digits
    offset    1     212.56039       8  212.561       6
    gain      x     0.6406194       7  0.64062       5
    square    x^2   1.20e-8         3  0             0

    Digits:       18 given, 11 kept
    Budget:       0.001 at every raw count from 0 to 255
    Worst error:  6.28963e-4 at raw count 32
    Arithmetic:   float32-fused
    Untrimmed:    2.15075e-5 at raw count 187

    """)
}

test "the table is no longer than rounding by hand gives" with scenarios {
  command = "- --from 819 --to 4095 --budget 0.001"
  input =
    "offset = 25.1985523\ngain = 0.0310018018\nsquare = -4.06059053e-06\ncubic = -2.50938958e-10\n"
  expect_output(command, input, """
    constant  term  given            digits  trimmed    digits
    offset    1     25.1985523            9  25.2            3
    gain      x     0.0310018018          9  0.031           2
    square    x^2   -4.06059053e-06       9  -4.06e-6        3
    cubic     x^3   -2.50938958e-10       9  -2.51e-10       3

    Digits:       36 given, 11 kept
    Budget:       0.001 at every raw count from 819 to 4095
    Worst error:  3.34597e-4 at raw count 819

    """)
}

test "in floats too, the table is no longer than rounding by hand gives" with scenarios {
  command = "- --from 127 --to 255 --budget 0.001 --arithmetic float32"
  input = "offset = -11.8091456\ngain = 0.118101462\nsquare = -8.64265607e-04\n"
  expect_output(command, input, """
    constant  term  given            digits  trimmed   digits
    offset    1     -11.8091456           9  -11.8          3
    gain      x     0.118101462           9  0.118          3
    square    x^2   -8.64265607e-04       9  -8.64e-4       3

    Digits:       27 given, 9 kept
    Budget:       0.001 at every raw count from 127 to 255
    Worst error:  5.44005e-4 at raw count 190
    Arithmetic:   float32
    Untrimmed:    3.56891e-6 at raw count 235

    """)
}

test "the table is no longer than rounding by hand gives with the noise at 0" with scenarios {
  command = "- --from 511 --to 1023 --budget 0.001 --zero-below 1e-12"
  input = "offset = -66.0929559\ngain = 0.0206805485\nsquare = 2.20126802e-05\ncubic = 1.19e-13\n"
  expect_output(command, input, """
    constant  term  given           digits  trimmed  digits
    offset    1     -66.0929559          9  -66.1         3
    gain      x     0.0206805485         9  0.0207        3
    square    x^2   2.20126802e-05       9  2.2e-5        2
    cubic     x^3   1.19e-13             3  0             0

    Digits:       30 given, 8 kept
    Budget:       0.001 at every raw count from 511 to 1023
    Worst error:  5.42814e-4 at raw count 1023

    """)
}

test "a bad size of noise is refused, ahead of any fault in the file" with scenarios {
  command = "{each("probe", "lost", "-")} {twelve_bits} --zero-below"
  with_tool(() => {
    expect run_command("{command} -1e-12") == failure(2, `--zero-below "-1e-12" is negative`)
    expect run_command("{command} 1e-l2")
      == failure(2, `--zero-below "1e-l2" has a stray 'l' at character 4`)
    expect run_command("{command} nan") == failure(2, `--zero-below "nan" isn't finite`)
    expect run_command("{command} 1e999") == failure(2, `--zero-below "1e999" isn't finite`)
  })
}

test "a bad command line is refused" with scenarios {
  with_tool(() => {
    expect run_command("probe --from 0 --to 9 --budget 1%")
      == failure(2, `--budget "1%" has a stray '%' at character 2`)
    expect run_command("probe --from 0 --to 9 --budget inf")
      == failure(2, `--budget "inf" isn't finite`)
    expect run_command("probe --from 0 --to 9 --budget -1")
      == failure(2, `--budget "-1" is negative`)
    expect run_command("lost --from 0 --to 9 --budget 1")
      == failure(2, `"lost": no such file or folder`)

    backward = run_command("probe --from 9 --to 0 --budget 1")
    expect backward.exit_code == 2 and backward.stderr.contains("--from is above --to")
    expect run_command("probe --from 0 --to 9").exit_code == 2
    expect run_command("--help").stdout.contains("--budget ERROR")
    expect run_command("--help").stdout.contains("--zero-below SIZE")
  })
}

test "a reader that goes away ends the tool with 141" with scenarios {
  with_tool(() => {
    process = start_command("probe --from 0 --to 9 --budget 1")
    process.close_output()
    expect process.wait_for_exit(1m) == 141
  })
}

fn file_of(sensor: Sensor) -> Text {
  var file = "# A drawn sensor\n"
  for power, given in sensor.constants { file.add("c{power} = {given}\n") }
  file
}

fn arguments_of(sensor: Sensor) -> Text {
  var arguments = "- --from {sensor.first} --to {sensor.last} --budget {sensor.budget}"
  if sensor.arithmetic != "exact" { arguments.add(" --arithmetic {sensor.arithmetic}") }
  if sensor.zero_below != "0" { arguments.add(" --zero-below {sensor.zero_below}") }
  arguments
}

// Checks each row of the table, and returns the constants that a user would key in.
fn read_table(rows: [Str], sensor: Sensor) -> List<Text> {
  expect rows[0].words().list() == ["constant", "term", "given", "digits", "trimmed", "digits"]
  expect rows.size == sensor.constants.size + 1
  List.filled_by(sensor.constants.size, power => {
    given = sensor.constants[power]
    cells = rows[power + 1].words().map(cell => "{cell}")
    kept = cells[4]
    expected_term = match power {
      0 => "1"
      1 => "x"
      else => "x^{power}"
    }

    expect cells
      == ["c{power}", expected_term, given, "{plain.digits(given)}", kept, "{plain.digits(kept)}"]
    expect kept.size <= given.size and plain.is_shorter_or_same(kept, given)
    kept
  })
}

// Half a unit of the sixth digit is at most one part in 200,000. The extra part in 2^50 is for
// reading the shown text as a double.
fn is_shown_as(error: Integer, shown: Str) -> Bool {
  distance = plain.exactly(shown).sub(error).abs()
  distance.mul_int(200_000).compare(error.add(error.mul_int(200_000).shr(50))) <= 0
}

fn run_on(sensor: Sensor) -> CommandResult {
  run_command(arguments_of(sensor), input: file_of(sensor))
}

// Checks the error that a line shows, and returns what the line should have after its label.
fn worst_text(line: Str, sensor: Sensor, keyed_in: [Text]) -> Text {
  (error, count) = sensor.worst(keyed_in)
  shown = line["Worst error:  ".size..].cut(' ').0
  expect is_shown_as(error, shown) and plain.value(shown) <= plain.value(sensor.budget)
  "{shown} at raw count {count}"
}

fn expect_table(sensor: Sensor) {
  result = run_on(sensor)
  expect result.exit_code == 0 and result.stderr == ""
  (rows, some(summary)) = result.stdout.cut_text("\n\n") else panic("there's no summary")

  keyed_in = read_table(rows.lines(), sensor)
  expect sensor.keeps_budget(keyed_in) and sensor.keeps_terms(keyed_in)
  expect sensor.missed_cuts(keyed_in) == []
  expect sensor.shorter_by_hand(keyed_in) == []

  digits_given = sensor.constants.sum(text => plain.digits(text))
  digits_kept = keyed_in.sum(text => plain.digits(text))
  var expected = """
    Digits:       {digits_given} given, {digits_kept} kept
    Budget:       {sensor.budget} at every raw count from {sensor.first} to {sensor.last}
    Worst error:  {worst_text(summary.lines()[2], sensor, keyed_in)}

    """
  if sensor.arithmetic != "exact" {
    expected.add("Arithmetic:   {sensor.arithmetic}\n")
    expected.add("Untrimmed:    {worst_text(summary.lines()[4], sensor, sensor.constants)}\n")
  }

  expect summary == expected
}

test "what's printed keeps every rule" (seed: u64) with scenarios {
  var rng = random.new(seed)
  sensor = drawn.sensor(edit rng)
  with_tool(() => expect_table(sensor))
}

test "in floats, there's a table or the first refusal, and a needed budget works" (seed: u64)
    with scenarios {
  var rng = random.new(seed)
  sensor = drawn.float_sensor(edit rng)
  with_tool(() => {
    refusal = sensor.refusal() else return expect_table(sensor)
    result = run_on(sensor)
    match refusal {
      :unstorable(power) => {
        expect result.exit_code == 1 and result.stdout == ""
        expect result.stderr.starts_with("trimcal: line {power + 2}: constant c{power} = ")
      }
      :overflow(count) => expect result == out_of_reach("overflows at raw count {count}")
      :over_budget(_, count) => {
        budget = (result.stderr.cut_text("a budget of ").1 else panic("no budget")).cut(' ').0
        expect result == out_of_reach("needs a budget of {budget} at raw count {count}")
        expect plain.digits(budget) <= 6
        expect_table(Sensor { ..sensor, budget })
      }
    }
  })
}

test "a size of noise changes no refusal, and its table keeps every rule" (seed: u64)
    with scenarios {
  var rng = random.new(seed)
  sensor = drawn.sensor_with_size(edit rng)
  with_tool(() => {
    without = run_on(Sensor { ..sensor, zero_below: "0" })
    if without.exit_code == 0 { return expect_table(sensor) }

    expect run_on(sensor) == without
    if without.stderr.cut_text("a budget of ").1 is some(rest) {
      expect_table(Sensor { ..sensor, budget: rest.cut(' ').0 })
    }
  })
}

test "a size that no constant is below changes nothing" (seed: u64) with scenarios {
  var rng = random.new(seed)
  sensor = if rng.chance(0.5) { drawn.sensor(edit rng) } else { drawn.float_sensor(edit rng) }
  least = sensor.constants.min_by(text => plain.value(text).abs()) else panic("there's a constant")
  with_tool(() => {
    expect run_on(Sensor { ..sensor, zero_below: least.trim_prefix("-") }) == run_on(sensor)
  })
}

test "noise is kept only if no table could do without it" (seed: u64) with scenarios {
  var rng = random.new(seed)
  sensor = drawn.noisy_sensor(edit rng)
  with_tool(() => {
    expect_table(sensor)
    result = run_on(sensor)
    expect sensor.missed_zeros(read_table(result.stdout.cut_text("\n\n").0.lines(), sensor)) == []
  })
}

test "a slip in any constant is refused by name, with no table" (seed: u64) with scenarios {
  var rng = random.new(seed), sensor = drawn.sensor(edit rng)
  power = rng.below(sensor.constants.size)
  slip = ["O", "l", ",", "#", "=", "x", "f", "\u{a0}", "−", "..", "ee"][rng.below(11)]
  sensor.constants[power].insert(rng.below(sensor.constants[power].size + 1), slip)
  with_tool(() => {
    result = run_command(arguments_of(sensor), input: file_of(sensor))
    expect result.exit_code == 1 and result.stdout == ""
    expect result.stderr.starts_with("trimcal: line {power + 2}: constant c{power} = ")
    expect result.stderr.contains(" has a stray ")
  })
}
