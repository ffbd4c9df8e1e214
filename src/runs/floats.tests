// Whole runs for an instrument that works in 32-bit floats.
import server/scenarios { run_command }
import ../main { expect_output, failure, out_of_reach, with_tool }

test "a float32 table shows the arithmetic, and what the instrument costs by itself"
    with scenarios {
  command = "- --from 0 --to 255 --budget 0.0001 --arithmetic float32"
  input = "offset = 856.47657\ngain = 0.78734485\n"
  expect_output(command, input, """
    constant  term  given       digits  trimmed    digits
    offset    1     856.47657        8  856.47657       8
    gain      x     0.78734485       8  0.787345        6

    Digits:       16 given, 14 kept
    Budget:       0.0001 at every raw count from 0 to 255
    Worst error:  9.31281e-5 at raw count 237
    Arithmetic:   float32
    Untrimmed:    6.43563e-5 at raw count 247

    """)
}

test "a fused instrument gets a table of its own" with scenarios {
  command = "- --from 0 --to 255 --budget 0.0001 --arithmetic float32-fused"
  input = "offset = 856.47657\ngain = 0.78734485\n"
  expect_output(command, input, """
    constant  term  given       digits  trimmed   digits
    offset    1     856.47657        8  856.4765       7
    gain      x     0.78734485       8  0.787345       6

    Digits:       16 given, 13 kept
    Budget:       0.0001 at every raw count from 0 to 255
    Worst error:  9.75156e-5 at raw count 215
    Arithmetic:   float32-fused
    Untrimmed:    6.28531e-5 at raw count 219

    """)
}

test "a count is rounded too, and a term that doesn't matter may be stored as 0" with scenarios {
  command = "- --from 16777214 --to 16777218 --budget 1 --arithmetic float32"
  input = "zero = 0\ngain = 1.000\nbow = -2.5e-50\n"
  expect_output(command, input, """
    constant  term  given     digits  trimmed  digits
    zero      1     0              0  0             0
    gain      x     1.000          4  1             1
    bow       x^2   -2.5e-50       2  0             0

    Digits:       6 given, 1 kept
    Budget:       1 at every raw count from 16777214 to 16777218
    Worst error:  1 at raw count 16777217
    Arithmetic:   float32
    Untrimmed:    1 at raw count 16777217

    """)
}

test "in floats too, the table is no longer than rounding by hand gives" with scenarios {
  command = "- --from 127 --to 255 --budget 0.001 --arithmetic float32"
  input = "offset = -11.8091456\ngain = 0.118101462\nsquare = -8.64265607e-04\n"
  expect_output(command, input, """
    constant  term  given            digits  trimmed   digits
    offset    1     -11.8091456           9  -11.8          3
    gain      x     0.118101462           9  0.118          3
    square    x^2   -8.64265607e-04       9  -8.64e-4       3

    Digits:       27 given, 9 kept
    Budget:       0.001 at every raw count from 127 to 255
    Worst error:  5.44005e-4 at raw count 190
    Arithmetic:   float32
    Untrimmed:    3.56891e-6 at raw count 235

    """)
}

test "the first constant that can't be stored is refused, after the file's faults" with scenarios {
  command = "- --from 0 --to 16777215 --budget 0.05 --arithmetic float32"
  lower = "offset = -12.5\nspan = 4.1723e-4\nc2 = 0\nc3 = 0\nc4 = 0\nc5 = 0\nc6 = 0\n"
  with_tool(() => {
    expect run_command(command, input: "{lower}seventh = 3.1e-50\n{each("", "eighth = 1e39")}")
      == failure(1, `line 8: constant seventh = "3.1e-50" matters, but is 0 as a 32-bit float`)
    expect run_command(command, input: "# A probe\na = 1e-50\n\nb = -3.5e38\nc = 1e39")
      == failure(1, `line 4: constant b = "-3.5e38" is too large for a 32-bit float`)
    expect run_command(command, input: "a = 1e39\na = 1")
      == failure(1, "line 2: constant a is given twice")
  })
}

test "a constant that's too large for a float is refused on its own line" with scenarios {
  command = "- --from 0 --to 255 --budget 1 --arithmetic float32"
  with_tool(() => {
    expect run_command(command, input: "# A probe\noffset = 1.5\n\ngain = -3.5e38\n")
      == failure(1, `line 4: constant gain = "-3.5e38" is too large for a 32-bit float`)
  })
}

test "an untrimmed reading that overflows is refused, whatever the budget" with scenarios {
  command = "- --from 0 --to 4095 --budget {each("1e33", "0")} --arithmetic float32"
  with_tool(() => {
    expect run_command(command, input: "offset = 0\ngain = 1e36\n")
      == out_of_reach("overflows at raw count 341")
  })
}

test "a budget that the instrument breaks by itself is refused with the one that it needs"
    with scenarios {
  thermocouple = """
    d0 = 0.0183746501928
    d1 = 2.50917364820e-02
    d2 = 7.84192736501e-08
    d3 = -2.50419283746e-10
    d4 = 8.31628374659e-14
    d5 = -1.22791827364e-17
    d6 = 9.80517263849e-22
    d7 = -4.41283746501e-26
    d8 = 1.05768293741e-30
    d9 = -1.05281736452e-35

    """
  with_tool(() => {
    expect run_command(
      "- --from 0 --to 20644 --budget 0.005 --arithmetic float32",
      input: thermocouple,
    ) == out_of_reach("needs a budget of 0.0114917 at raw count 20542")
    expect run_command(
      "- --from -5 --to 5 --budget 0 --arithmetic float32-fused",
      input: "offset = 0.3\n",
    ) == out_of_reach("needs a budget of 1.1921e-8 at raw count -5")
  })
}

// At the count 2^62, the top two terms cancel in floats, but really leave about 1e363.
test "no budget is named if none would do" with scenarios {
  zeros = List.filled_by(19, power => "c{power} = 0\n").join("")
  count = 1 << 62
  with_tool(() => {
    expect run_command(
      "- --from {count} --to {count} --budget 1 --arithmetic float32",
      input: "{zeros}c19 = -{count}\nc20 = 1.0000000001",
    ) == out_of_reach("needs a budget above 1.79769e308 at raw count {count}")
  })
}
