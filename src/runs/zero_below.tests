// Whole runs with --zero-below.
import server/scenarios
import ../main { expect_output }

test "noise is 0, even if another constant then keeps more digits" with scenarios {
  command = "- --from 0 --to 4095 --budget 0.05 --zero-below 1e-12"
  input = "offset = -32.7143\ngain = 0.0645419\nsquare = -1.552e-6\ncubic = -4.70e-13\n"
  expect_output(command, input, """
    constant  term  given      digits  trimmed    digits
    offset    1     -32.7143        6  -32.7           3
    gain      x     0.0645419       6  0.06454         4
    square    x^2   -1.552e-6       4  -1.552e-6       4
    cubic     x^3   -4.70e-13       3  0               0

    Digits:       19 given, 11 kept
    Budget:       0.05 at every raw count from 0 to 4095
    Worst error:  0.038794 at raw count 4095

    """)
}

test "a constant that equals the size isn't noise" with scenarios {
  command = "- --from 0 --to 4095 --budget 0.05 --zero-below 47e-14"
  input = "offset = -32.7143\ngain = 0.0645419\nsquare = -1.552e-6\ncubic = -4.70e-13\n"
  expect_output(command, input, """
    constant  term  given      digits  trimmed   digits
    offset    1     -32.7143        6  -32.7          3
    gain      x     0.0645419       6  0.06454        4
    square    x^2   -1.552e-6       4  -1.55e-6       3
    cubic     x^3   -4.70e-13       3  -5e-13         1

    Digits:       19 given, 11 kept
    Budget:       0.05 at every raw count from 0 to 4095
    Worst error:  0.0379975 at raw count 4095

    """)
}

test "noise may be at any power" with scenarios {
  command = "- --from -2048 --to 2047 --budget 0.1 --zero-below 1e-7"
  input = "offset = 3.4e-8\ngain = -0.1940265\nsquare = 1.09e-8\ncubic = -6.11e-12\n"
  expect_output(command, input, """
    constant  term  given       digits  trimmed   digits
    offset    1     3.4e-8           2  0              0
    gain      x     -0.1940265       7  -0.19403       5
    square    x^2   1.09e-8          3  0              0
    cubic     x^3   -6.11e-12        3  0              0

    Digits:       15 given, 5 kept
    Budget:       0.1 at every raw count from -2048 to 2047
    Worst error:  0.0910344 at raw count -2048

    """)
}

test "if the noise can't all be 0, its smallest terms are" with scenarios {
  command = "- --from 0 --to 100 --budget 0.1 --zero-below 0.001"
  input = "offset = 7\ngain = 9e-4\nsquare = 3e-6\ncubic = 6e-8\n"
  expect_output(command, input, """
    constant  term  given  digits  trimmed  digits
    offset    1     7           1  7             1
    gain      x     9e-4        1  9e-4          1
    square    x^2   3e-6        1  0             0
    cubic     x^3   6e-8        1  0             0

    Digits:       4 given, 2 kept
    Budget:       0.1 at every raw count from 0 to 100
    Worst error:  0.09 at raw count 100

    """)
}

test "in floats, the untrimmed error still has the noise keyed in" with scenarios {
  command = "- --from 0 --to 255 --budget 0.001 --arithmetic float32 --zero-below 1e-7"
  input = "offset = 424.30060\ngain = 0.3949696\nsquare = 7.69e-9\n"
  expect_output(command, input, """
    constant  term  given      digits  trimmed  digits
    offset    1     424.30060       8  424.301       6
    gain      x     0.3949696       7  0.39497       5
    square    x^2   7.69e-9         3  0             0

    Digits:       18 given, 11 kept
    Budget:       0.001 at every raw count from 0 to 255
    Worst error:  4.1386e-4 at raw count 20
    Arithmetic:   float32
    Untrimmed:    3.85579e-5 at raw count 254

    """)
}

test "a fused instrument's noise is 0 too" with scenarios {
  command = "- --from 0 --to 255 --budget 0.001 --arithmetic float32-fused --zero-below 0.00000002"
  input = "offset = 212.56039\ngain = 0.6406194\nsquare = 1.20e-8\n"
  expect_output(command, input, """
    constant  term  given      digits  trimmed  digits
    offset    1     212.56039       8  212.561       6
    gain      x     0.6406194       7  0.64062       5
    square    x^2   1.20e-8         3  0             0

    Digits:       18 given, 11 kept
    Budget:       0.001 at every raw count from 0 to 255
    Worst error:  6.28963e-4 at raw count 32
    Arithmetic:   float32-fused
    Untrimmed:    2.15075e-5 at raw count 187

    """)
}

test "the table is no longer than rounding by hand gives with the noise at 0" with scenarios {
  command = "- --from 511 --to 1023 --budget 0.001 --zero-below 1e-12"
  input = "offset = -66.0929559\ngain = 0.0206805485\nsquare = 2.20126802e-05\ncubic = 1.19e-13\n"
  expect_output(command, input, """
    constant  term  given           digits  trimmed  digits
    offset    1     -66.0929559          9  -66.1         3
    gain      x     0.0206805485         9  0.0207        3
    square    x^2   2.20126802e-05       9  2.2e-5        2
    cubic     x^3   1.19e-13             3  0             0

    Digits:       30 given, 8 kept
    Budget:       0.001 at every raw count from 511 to 1023
    Worst error:  5.42814e-4 at raw count 1023

    """)
}
