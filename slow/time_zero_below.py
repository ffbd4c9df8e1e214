#!/usr/bin/env python3
# Times the built program, $PROGRAM, on lines whose noise is about the size of a float's rounding,
# on a 24-bit converter. Each budget is at or just above the one that's said to be needed, which is
# where --zero-below has the most tables to try.
import os
import random
import re
import subprocess

MAX_SECONDS = 30
FURTHEST = 1 << 23


def run(curve, *options):
    text = "".join(f"c{power} = {value}\n" for power, value in enumerate(curve))
    command = [os.environ["PROGRAM"], "-", "--from", f"{-FURTHEST}", "--to", f"{FURTHEST - 1}"]
    return subprocess.run(
        [*command, *options], input=text, text=True, capture_output=True, timeout=MAX_SECONDS
    )


rng = random.Random(1)
for _ in range(40):
    offset = rng.choice([-1, 1]) * 10 ** rng.uniform(0, 3)
    rounding = abs(offset) * 4e-8
    terms = [offset, offset * rng.choice([1, 1e-3, 1e-3, 3e-8]) * rng.uniform(-1, 1)]
    terms += [rounding * rng.uniform(-1.5, 1.5) for _ in range(4)]
    curve = [term / FURTHEST**power for power, term in enumerate(terms)]
    kind = ["--arithmetic", rng.choice(["float32", "float32-fused"])]

    refusal = run(curve, *kind, "--budget", f"{rounding / 2}").stderr
    needed = float(re.search(r"needs a budget of (\S+)", refusal)[1])
    budget = needed * rng.choice([1, 1.02, 1.07, 1.2])
    result = run(curve, *kind, "--budget", f"{budget}", "--zero-below", "1e-12")
    assert result.returncode == 0, result
