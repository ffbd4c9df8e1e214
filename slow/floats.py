#!/usr/bin/env python3
# Trims each sensor in sensors/ for both kinds of float, with the built program, $PROGRAM. Checks
# both printed errors by working out every count in whole numbers, which takes a few minutes.
import math
import os
import re
import subprocess
from fractions import Fraction
from itertools import product
from multiprocessing import Pool
from pathlib import Path

# Every constant of the samples is a whole number of 2^-200.
UNIT_BITS = 200


def units(text):
    amount = Fraction(float(text)) * (1 << UNIT_BITS)
    assert amount.denominator == 1
    return amount.numerator


def to_float32(amount):
    dropped = max(amount.bit_length() - 24, UNIT_BITS - 149)
    is_odd = amount >> dropped & 1
    rounded = (amount + (1 << dropped - 1) - 1 + is_odd) >> dropped << dropped
    assert rounded.bit_length() <= UNIT_BITS + 128
    return rounded


def worst_error(given, keyed_in, counts, kind):
    """Returns the worst error, and the lowest count that has it."""
    constants = [(units(old), to_float32(units(new))) for old, new in zip(given, keyed_in)]

    def error(count):
        x = to_float32(count << UNIT_BITS) >> UNIT_BITS
        exact, reading = constants[-1]
        for constant, stored in constants[-2::-1]:
            exact = exact * count + constant
            times_x = to_float32(reading * x) if kind == "float32" else reading * x
            reading = to_float32(times_x + stored)
        return abs(reading - exact)

    count = max(counts, key=error)
    return error(count), count


def check(sensor, kind):
    *options, budget = re.search(r"^# Try (.*)", sensor.read_text(), re.M)[1].split()
    command = [os.environ["PROGRAM"], sensor, "--arithmetic", kind, *options]
    first_try = subprocess.run([*command, budget], capture_output=True, text=True)
    if first_try.returncode == 4:
        budget = re.search(r"needs a budget of (\S+)", first_try.stderr)[1]

    output = subprocess.check_output([*command, budget], text=True)
    rows = [line.split() for line in output.split("\n\n")[0].splitlines()[1:]]
    given, kept = [row[2] for row in rows], [row[4] for row in rows]
    counts = range(int(options[1]), int(options[3]) + 1)
    for label, keyed_in in [("Worst error", kept), ("Untrimmed", given)]:
        shown, shown_count = re.search(label + r": +(\S+) at raw count (\S+)", output).groups()
        error, count = worst_error(given, keyed_in, counts, kind)
        assert error <= units(budget) and int(shown_count) == count, output
        assert math.isclose(error, units(shown), rel_tol=5.0001e-6), output


if __name__ == "__main__":
    sensors = sorted((Path(__file__).resolve().parent.parent / "sensors").glob("*.txt"))
    assert sensors
    with Pool() as pool:
        pool.starmap(check, product(sensors, ["float32", "float32-fused"]), chunksize=1)
