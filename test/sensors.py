#!/usr/bin/env python3
# Trims each sensor in sensors/, and drawn ones on converters of 8 to 62 bits, with the built
# program. Checks each table that it prints in exact fractions, and so shares no arithmetic with it.
import math
import os
import random
import re
import subprocess
from bisect import bisect_left
from decimal import ROUND_DOWN, ROUND_UP, Context, Decimal
from fractions import Fraction
from functools import cache
from pathlib import Path

# A range up to this long is also scanned, as a check on `turning_points`.
MAX_SCANNED_COUNTS = 1 << 16

# No run may take longer than this, however wide its range is.
MAX_SECONDS = 10


def as_double(text):
    return Fraction(float(text))


def turning_points(curve, degree, first, last):
    """Returns counts between which the polynomial only rises or only falls."""
    points = {first, last}
    if degree > 1 and first < last:

        @cache
        def step(count):
            return curve(count + 1) - curve(count)

        ends = turning_points(step, degree - 1, first, last - 1)
        points.update(ends)
        for low, high in zip(ends, ends[1:]):
            start = step(low)
            turn = bisect_left(range(low, high), True, key=lambda count: step(count) * start <= 0)
            points.add(low + turn)

    return sorted(points)


def worst_error(given, keyed_in, first, last, meaning, scan=False):
    """Returns the worst error over the whole range, and the lowest count that has it."""
    changes = [meaning(new) - meaning(old) for old, new in zip(given, keyed_in)]
    scale = math.lcm(*(change.denominator for change in changes))
    whole_changes = [int(change * scale) for change in changes]

    def shift(count):
        return sum(change * count**power for power, change in enumerate(whole_changes))

    def peak(counts):
        return max(counts, key=lambda count: abs(shift(count)))

    count = peak(turning_points(shift, len(changes) - 1, first, last))
    if scan and last - first < MAX_SCANNED_COUNTS:
        assert count == peak(range(first, last + 1))
    return Fraction(abs(shift(count)), scale), count


def shorter_roundings(given, kept):
    """Lists the roundings of `given` that have fewer digits than `kept`."""
    digits = len(Decimal(kept).normalize().as_tuple().digits) if Decimal(kept) else 0
    return ["0"][:digits] + [
        str(Context(prec=length, rounding=way).create_decimal(given))
        for length in range(1, digits)
        for way in [ROUND_DOWN, ROUND_UP]
    ]


def check(text, meaning):
    options = re.search(r"^# Try (.*)", text, re.M)[1].split()
    first, last, budget = int(options[1]), int(options[3]), meaning(options[5])
    constants = re.findall(r"^(\w+) *= (.*)", text, re.M)
    given = [value for _, value in constants]

    command = [os.environ["PROGRAM"], "-", *options]
    output = subprocess.check_output(command, input=text, text=True, timeout=MAX_SECONDS)
    rows = [line.split() for line in output.split("\n\n")[0].splitlines()[1:]]
    assert [(row[0], row[2]) for row in rows] == constants, output
    assert f" {options[5]} at every raw count from {first} to {last}\n" in output, output
    kept = [row[4] for row in rows]

    shown, shown_count = re.search(r"Worst error: +(\S+) at raw count (\S+)", output).groups()
    error, count = worst_error(given, kept, first, last, meaning, scan=True)
    assert error <= budget, output
    assert int(shown_count) == count, output
    assert math.isclose(error, float(shown), rel_tol=5.0001e-6), output

    for power, constant in enumerate(given):
        matters = abs(meaning(constant)) * max(abs(first), abs(last)) ** power > budget
        assert float(kept[power]) != 0 or not matters, output
        assert len(kept[power]) <= len(constant), output
        for shorter in shorter_roundings(constant, kept[power]):
            if float(shorter) != 0 or not matters:
                changed = [*kept[:power], shorter, *kept[power + 1 :]]
                assert worst_error(given, changed, first, last, meaning)[0] > budget, output

    return rows


def drawn_sensor(rng, bits):
    first = rng.choice([0, -(1 << bits - 1)])
    budget = f"{rng.randint(1, 99)}e-{rng.randint(2, 8)}"
    text = f"# Try --from {first} --to {first + (1 << bits) - 1} --budget {budget}\n"
    for power in range(rng.randint(2, 7)):
        term = rng.uniform(-1, 1) * 10.0 ** rng.choice([3, 3, 1, -2, -5, -8])
        text += f"c{power} = {term / 2 ** (bits * power):.{rng.randint(8, 16)}e}\n"
    return text


def cancelling_sensor(rng, bits):
    """Draws a curve whose terms nearly cancel, so that its error has several peaks."""
    width = 1 << bits - 1
    first = rng.choice([0, -width // 2, width, -2 * width])
    curve = [Fraction(1000)]
    for _ in range(rng.randint(1, 7)):
        root = first + rng.randrange(width)
        curve = [(lower - root * same) / width for lower, same in zip([0, *curve], [*curve, 0])]

    text = f"# Try --from {first} --to {first + width} --budget 1e-{rng.randint(1, 6)}\n"
    return text + "".join(f"c{power} = {float(value):.14e}\n" for power, value in enumerate(curve))


def noisy_sensor(rng, size, bits):
    """Draws a curve whose upper half is noise. Any two of those terms are above the budget."""
    terms = [rng.uniform(-100, 100) for _ in range(size // 2)]
    terms += [rng.uniform(0.006, 0.0099) for _ in range(size // 2)]
    last = (1 << bits) - 1
    curve = [term / last**power for power, term in enumerate(terms)]
    text = f"# Try --from 0 --to {last} --budget 0.01 --zero-below {2 * curve[size // 2]}\n"
    return text + "".join(f"c{power} = {value:.14e}\n" for power, value in enumerate(curve))


# The samples keep the rules even if each text is taken as the decimal that it spells.
sensors = sorted((Path(__file__).resolve().parent.parent / "sensors").glob("*.txt"))
assert sensors
for sensor in sensors:
    rows = check(sensor.read_text(), Fraction)
    assert all(len(row[4]) < len(row[2]) for row in rows), rows

rng = random.Random(1)
for bits in [16] * 20 + [18] * 20 + [20] * 10 + [24] * 2:
    check(drawn_sensor(rng, bits), as_double)

for bits in [28, 32, 32, 48, 62] * 4:
    check(drawn_sensor(rng, bits), as_double)
    check(cancelling_sensor(rng, bits), as_double)

# With 40 constants, the search for roundings that make up for the zeros has to give up in time.
for size, bits in [(4, 12), (6, 24), (8, 32), (10, 62), (20, 12), (40, 8)]:
    rows = check(noisy_sensor(rng, size, bits), as_double)
    assert any(row[4] == "0" for row in rows[size // 2 :]), rows
