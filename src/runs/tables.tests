// Whole runs that print a table in exact arithmetic.
import server/scenarios
import ../main { expect_output }

test "the table has each constant, and the worst error with its place" with scenarios {
  command = "probe --from 0 --to 65535 --budget 0.01"
  input = ""
  expect_output(command, input, """
    constant  term  given        digits  trimmed  digits
    offset    1     5.0012345         8  5             1
    gain      x     0.010000123       8  0.01          1
    bend      x^2   0                 0  0             0
    cubic     x^3   3.0001e-15        5  3e-15         1

    Digits:       21 given, 3 kept
    Budget:       0.01 at every raw count from 0 to 65535
    Worst error:  0.00932345 at raw count 65535

    """)
}

test "the range may have 32 bits" with scenarios {
  command = "- --from -2147483648 --to 2147483647 --budget 0.002"
  input = "offset = -12.4996\nspan = 2.30004e-7\nsquare = -2.00019e-18\n"
  expect_output(command, input, """
    constant  term  given         digits  trimmed     digits
    offset    1     -12.4996           6  -12.5            3
    span      x     2.30004e-7         6  2.30004e-7       6
    square    x^2   -2.00019e-18       6  -2e-18           1

    Digits:       18 given, 10 kept
    Budget:       0.002 at every raw count from -2147483648 to 2147483647
    Worst error:  4.7622e-4 at raw count -2147483648

    """)
}

test "an error gets more digits if six would put it above the budget" with scenarios {
  command = "- --from 0 --to 9 --budget 0.12345669"
  input = "offset = 1.12345666\n"
  expect_output(command, input, """
    constant  term  given       digits  trimmed  digits
    offset    1     1.12345666       9  1             1

    Digits:       9 given, 1 kept
    Budget:       0.12345669 at every raw count from 0 to 9
    Worst error:  0.12345666 at raw count 0

    """)
}

test "no constant takes more keys than it was given" with scenarios {
  command = "- --from 0 --to 1000000000 --budget 4e9"
  input = "offset = 123e9\ngain = 99\n"
  expect_output(command, input, """
    constant  term  given  digits  trimmed  digits
    offset    1     123e9       3  12e10         2
    gain      x     99          2  99            2

    Digits:       5 given, 4 kept
    Budget:       4e9 at every raw count from 0 to 1000000000
    Worst error:  3e9 at raw count 0

    """)
}

test "a constant that saves no digit keeps its own" with scenarios {
  command = "- --from 0 --to 1 --budget 0.5"
  input = "a = 9007199254740993\n"
  expect_output(command, input, """
    constant  term  given             digits  trimmed           digits
    a         1     9007199254740993      16  9007199254740993      16

    Digits:       16 given, 16 kept
    Budget:       0.5 at every raw count from 0 to 1
    Worst error:  0 at raw count 0

    """)
}

test "a constant that saves no digit may still lose keys" with scenarios {
  command = "- --from 0 --to 255 --budget 0"
  input = "offset = 3.0000000000000005e-01\ngain = 0.10000000000000001\n"
  expect_output(command, input, """
    constant  term  given                   digits  trimmed              digits
    offset    1     3.0000000000000005e-01      17  0.30000000000000005      17
    gain      x     0.10000000000000001         17  0.1                       1

    Digits:       34 given, 18 kept
    Budget:       0 at every raw count from 0 to 255
    Worst error:  0 at raw count 0

    """)
}

test "the table is no longer than rounding by hand gives" with scenarios {
  command = "- --from 819 --to 4095 --budget 0.001"
  input =
    "offset = 25.1985523\ngain = 0.0310018018\nsquare = -4.06059053e-06\ncubic = -2.50938958e-10\n"
  expect_output(command, input, """
    constant  term  given            digits  trimmed    digits
    offset    1     25.1985523            9  25.2            3
    gain      x     0.0310018018          9  0.031           2
    square    x^2   -4.06059053e-06       9  -4.06e-6        3
    cubic     x^3   -2.50938958e-10       9  -2.51e-10       3

    Digits:       36 given, 11 kept
    Budget:       0.001 at every raw count from 819 to 4095
    Worst error:  3.34597e-4 at raw count 819

    """)
}
