#!/usr/bin/env python3
"""Runs the built program on random masks that are sharp or extreme. Each has to get a report.

Run it as `PROGRAM=tmp/main slow/never_panics.py`. It takes a minute or two."""
import random
import sys
from pathlib import Path

sys.path.append(str(Path(__file__).resolve().parent.parent / "test"))
from program import run


def sharp_case(rng):
    """Bands that are too close for the limit, so that only the longest filters are rounded."""
    max_taps = rng.randint(256, 1300)
    edge, gap = rng.uniform(2000, 20000), rng.uniform(0.2, 0.8) * 48000 / max_taps
    room = 10 ** rng.uniform(-2, 0.3)
    limits = [f"{-room} {room}", f"none {-rng.uniform(50, 120)}"]
    rng.shuffle(limits)
    return f"band a 0 {edge} {limits[0]}\nband b {edge + gap} 24000 {limits[1]}", max_taps


def extreme_case(rng):
    """Limits from all over their range, which double precision often can't resolve."""
    count = rng.randint(2, 4)
    edges = sorted(rng.uniform(0, 24000) for _ in range(2 * count))
    bands = []
    for i in range(count):
        floor = rng.choice([0, rng.uniform(-200, 190)])
        limits = f"{floor} {floor + 10 ** rng.uniform(-13, 1)}"
        if i > 0 and rng.random() < 0.6:
            limits = f"none {rng.uniform(-200, 200)}"
        bands.append(f"band b{i} {edges[2 * i]} {edges[2 * i + rng.randint(0, 1)]} {limits}")
    return "\n".join(bands), rng.choice([1, 2, rng.randint(3, 255), rng.randint(256, 280)])


for seed in range(40):
    rng = random.Random(seed)
    bands, max_taps = (extreme_case if seed % 2 else sharp_case)(rng)
    bits = rng.choice([2, 8, 16, 24, 53])
    # --unity is refused if a stopband covers 0 Hz.
    unity = rng.random() < 0.4 and " none " not in bands.split("\n")[0]
    result = run(f"rate 48000\n{bands}", bits, max_taps, unity)
    assert result.passed() or result.failed(), (seed, result)
