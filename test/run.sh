#!/bin/sh
# Tests the output and exit codes of the built program, $PROGRAM. It runs in an empty folder.
set -eu

# Runs a command, saves what it prints in the files out and err, and checks its exit code.
expect_exit() {
  expected_code=$1
  shift
  code=0
  "$@" > out 2> err || code=$?
  if [ "$code" != "$expected_code" ]; then
    echo "$*: expected exit code $expected_code, but got $code: $(cat err)"
    exit 1
  fi
}

expect_text() {
  grep -qF -- "$2" "$1" || { echo "expected '$2' in $1, but got: $(cat "$1")"; exit 1; }
}

printf 'offset = 1.23456\ngain = 0.500001\n' > probe
expect_exit 0 "$PROGRAM" probe --from 0 --to 1000 --budget 0.01
expect_text out 'offset    1     1.23456        6  1.24          3'
expect_text out 'Worst error:  0.00544 at raw count 0'

# A 32-bit converter. The worst error is the one that a scan of all 2^32 counts finds.
cat > wide <<END
offset = -12.50318472650193
span = 2.328306436538696e-07
square = -1.836402957183746e-18
cubic = 3.176373552203626e-28
END
expect_exit 0 timeout 10 "$PROGRAM" wide --from -2147483648 --to 2147483647 --budget 0.001
expect_text out 'Worst error:  9.89058e-4 at raw count -1866447106'

# The longest range that floats allow. slow/floats.py checks these answers at every count.
in_floats() {
  expect_exit 0 timeout 30 "$PROGRAM" "$1" --from 0 --to 16777215 --budget 0.05 --arithmetic "$2"
}

pressure=$(dirname "$0")/../sensors/pressure.txt
in_floats "$pressure" float32
expect_text out 'Worst error:  0.0389083 at raw count 12981173'
expect_text out 'Untrimmed:    7.19451e-4 at raw count 16524302'
in_floats "$pressure" float32-fused
expect_text out 'Worst error:  0.0389083 at raw count 12981173'
expect_text out 'Untrimmed:    4.87563e-4 at raw count 16652995'

# Here every count ties, so each has to be worked out exactly.
printf 'offset = 0\ngain = 1.000\n' > straight
in_floats straight float32
expect_text out 'Worst error:  0 at raw count 0'

# Either term of noise fits the budget, but not both. Rounding -12.53 up makes room for the two, and
# no rounding of -12.503 or of the span does.
expect_zeros() {
  printf 'offset = %s\nspan = 4.1723251e-4\nsquare = 1.2e-16\ncubic = 7.3e-24\n' "$2" > noisy
  expect_exit 0 timeout 30 "$PROGRAM" noisy --from 0 --to 16777215 --budget 0.05 \
    --arithmetic "$3" --zero-below 1e-12
  [ "$(awk '$5 == "0"' out | wc -l)" -eq "$1" ] || { echo "expected $1 zeros: $(cat out)"; exit 1; }
}

for kind in exact float32 float32-fused; do
  expect_zeros 2 -12.53 "$kind"
  expect_zeros 1 -12.503 "$kind"
done

# These budgets are close to what the floats cost by themselves, so hundreds of tables come within a
# hair of making room for the noise.
expect_prompt_table() {
  budget=$1
  shift
  for value; do echo "c$((power += 1)) = $value"; done > close
  expect_exit 0 timeout 30 "$PROGRAM" close --from -8388608 --to 8388607 --budget "$budget" \
    --arithmetic float32 --zero-below 1e-12
}

power=0
expect_prompt_table 9e-7 9.806634312661119 1.2260191809601298e-09 1.631716962638317e-20 \
  -8.241616538564973e-28 1.0536008800129825e-34 -3.2914744369861305e-41
expect_text out '99 given, 14 kept'
expect_prompt_table 1e-7 1.0000106474708657 -4.540659612791099e-15 2.4340230641228288e-21 \
  4.599153447911681e-28 1.972344125753378e-35 5.840337005647688e-42
expect_text out '98 given, 12 kept'

printf 'offset = 1.23456\ngain = 0.5O0001\n' > slip
expect_exit 1 "$PROGRAM" slip --from 0 --to 1000 --budget 0.01
expect_text err 'constant gain'
test ! -s out

expect_exit 2 "$PROGRAM" missing --from 0 --to 1000 --budget 0.01
expect_text err 'no such file or folder'

expect_exit 0 "$PROGRAM" --help
expect_text out usage
