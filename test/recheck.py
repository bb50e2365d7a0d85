#!/usr/bin/env python3
"""Runs the built program, and judges the integers that it prints by a separate calculation."""
import cmath
import math
import os
import re
import subprocess

RATE = 2000
STEPS = 10007
NULL_GAIN = -300  # An exact null is measured as rounding noise, somewhere below this many decibels.
LOWPASS = [(0, 300, -0.1, 0.1), (500, 1000, None, -60)]
SHARP = [(0, 300, -0.05, 0.05), (327, 1000, None, -80)]
DEEP = [(0, 200, -0.001, 0.001), (500, 1000, None, -200)]
LOUD_HIGHPASS = [(0, 400, None, 20), (500, 1000, 59, 61)]
NOTCH = [(0, 400, -1, 1), (500, 500, None, -50), (600, 1000, -1, 1)]
STAIRCASE = [(0, 1000, None, 0), (0, 100, None, -50), (100, 200, None, -20), (300, 600, -1, 0)]


def gain(taps, frequency):
    delay = cmath.exp(-2j * math.pi * frequency / RATE)
    response = 0
    for tap in taps:
        response = response * delay + tap
    return 20 * math.log10(abs(response)) if response else -math.inf


def margin(taps, start, end, floor, ceiling):
    gains = [gain(taps, start + (end - start) * i / STEPS) for i in range(STEPS + 1)]
    return min(ceiling - max(gains), math.inf if floor is None else min(gains) - floor)


def check(bands, bits, max_taps=255, passes=True):
    mask = f"rate {RATE}\n"
    for number, band in enumerate(bands):
        mask += f"band b{number} {' '.join(map(str, band)).lower()}\n"
    command = [os.environ["PROGRAM"], "-", "--bits", str(bits), "--max-taps", str(max_taps)]
    run = subprocess.run(command, input=mask, capture_output=True, text=True)
    assert run.returncode == (0 if passes else 1), run

    verdict, margins, _, coefficients = run.stdout.split("\n\n")
    heading, numbers = coefficients.split("\n", 1)
    integers = [int(word) for word in numbers.split()]
    assert integers == integers[::-1] and len(integers) <= max_taps, run
    assert all(-(2 ** (bits - 1)) <= integer < 2 ** (bits - 1) for integer in integers), run

    scale = 2.0 ** int(re.search(r"2\^(-?\d+)", heading)[1])
    measured = [margin([integer * scale for integer in integers], *band) for band in bands]
    printed = [float(row.split()[5]) for row in margins.splitlines()[2:]]
    assert len(printed) == len(measured), run
    for (*_, ceiling), shown, found in zip(bands, printed, measured):
        both_null = ceiling - min(shown, found) < NULL_GAIN
        assert abs(shown - found) < 0.01 or both_null, (measured, run)
    assert verdict.startswith("PASS") == (min(measured) >= 0) == passes, (measured, run)


check(LOWPASS, bits=12)
check(LOWPASS, bits=16, max_taps=20, passes=False)
check(LOWPASS, bits=5, max_taps=60, passes=False)
check(SHARP, bits=24)
check(DEEP, bits=53)
check(LOUD_HIGHPASS, bits=10)
check(NOTCH, bits=8)
check(STAIRCASE, bits=16)
