#!/usr/bin/env python3
# Trims each sensor in sensors/ with the built program, and checks the table that it prints. The
# check takes the printed decimals as exact fractions, so it shares no arithmetic with the program.
import math
import os
import re
import subprocess
from fractions import Fraction
from pathlib import Path

# A longer range than this is sampled, to keep the script quick.
MAX_COUNTS = 1 << 17


def check(sensor):
    text = sensor.read_text()
    options = re.search(r"^# Try (.*)", text, re.M)[1].split()
    first, last, budget = int(options[1]), int(options[3]), Fraction(options[5])
    given = re.findall(r"^(\w+) *= (.*)", text, re.M)

    output = subprocess.check_output([os.environ["PROGRAM"], sensor, *options], text=True)
    rows = [line.split() for line in output.split("\n\n")[0].splitlines()[1:]]
    assert [(row[0], row[2]) for row in rows] == given, output
    assert all(len(row[4]) < len(row[2]) for row in rows), output
    worst, worst_count = re.search(r"Worst error: +(\S+) at raw count (\S+)", output).groups()

    changes = [Fraction(row[4]) - Fraction(row[2]) for row in rows]
    scale = math.lcm(*(change.denominator for change in changes))
    whole_changes = [int(change * scale) for change in changes]

    def error(count):
        return abs(sum(change * count**power for power, change in enumerate(whole_changes)))

    step = (last - first) // MAX_COUNTS + 1
    largest = max(error(count) for count in [*range(first, last, step), last, int(worst_count)])
    assert Fraction(largest, scale) <= budget, output
    assert math.isclose(largest, error(int(worst_count)), rel_tol=1e-9), output
    assert math.isclose(largest / scale, float(worst), rel_tol=1e-5), output


sensors = sorted((Path(__file__).resolve().parent.parent / "sensors").glob("*.txt"))
assert sensors
for sensor in sensors:
    check(sensor)
