#!/usr/bin/env python3
"""Runs the built program, and judges the integers that it prints by a separate calculation."""
import cmath
import math
import re

import program

RATE = 2000
OTHER_STEPS = 10007  # It's prime, so this grid shares only a band's edges with the program's.
PLACE = 1e-4  # the last printed place of a gain or a margin
NULL_GAIN = -300  # An exact null is measured as rounding noise, somewhere below this many decibels.
LOWPASS = [(0, 300, -0.1, 0.1), (500, 1000, None, -60)]
SHARP = [(0, 300, -0.05, 0.05), (327, 1000, None, -80)]
DEEP = [(0, 200, -0.001, 0.001), (500, 1000, None, -200)]
LONG_AND_DEEP = [
    (0, 77, None, -120),
    (229, 325, 5, 7),
    (410, 422, None, -140),
    (795, 853, 5.75, 6.25),
    (902, 1000, None, -200),
]
TOO_DEEP_FOR_8_BITS = [(0, 250, -3, 3), (333, 1000, None, -80)]
FAR_STOPBAND = [(0, 125, -0.05, 0.05), (11000 / 24, 13000 / 24, None, -80)]
NARROW_TILT = [(3500 / 24, 4000 / 24, "-6.1:-9.1", "-5.9:-8.9")]
WIDE_TILT = [(7000 / 24, 11500 / 24, "-4:-1", "-2:1")]
LOUD_HIGHPASS = [(0, 400, None, 20), (500, 1000, 59, 61)]
NOTCH = [(0, 400, -1, 1), (500, 500, None, -50), (600, 1000, -1, 1)]
LOOSE = [(0, 300, -1, 200), (600, 1000, None, -40)]
STAIRCASE = [(0, 1000, None, 0), (0, 100, None, -50), (100, 200, None, -20), (300, 600, -1, 0)]
SKIRT = [(0, 200, -1, 0), (200, 280, "-1:-30", 0), (230, 1000, None, "0:-120")]
PINK = [(10, 830, "-0.25:-19.5:log", "0.25:-19:log")]
DEEP_RISE = [(0.01, 300, None, "-150:0:log"), (350, 1000, "-1:-4", "1:-1:log")]


def amplitude(taps, frequency):
    delay = cmath.exp(-2j * math.pi * frequency / RATE)
    response = 0
    for tap in taps:
        response = response * delay + tap
    return abs(response)


def decibels(ratio):
    return 20 * math.log10(ratio) if ratio > 0 else -math.inf


def gain_range(taps, frequency):
    """The least and most that double precision could make of the gain. They're about 1e-10 dB
    apart at -60 dB, and the difference only reaches a printed place below -180 dB."""
    noise = 2e-15 * sum(map(abs, taps))
    found = amplitude(taps, frequency)
    return decibels(found - noise) - 1e-12, decibels(found + noise) + 1e-12


def limit_at(band, limit, frequency):
    if not isinstance(limit, str):
        return limit
    first, second, *log = limit.split(":")
    start, end, at = (math.log(hertz) if log else hertz for hertz in (*band[:2], frequency))
    return float(first) + (float(second) - float(first)) * (at - start) / (end - start)


def margin_range(band, frequency, least_gain, most_gain):
    floor, ceiling = (limit_at(band, limit, frequency) for limit in band[2:])
    if floor is None:
        return ceiling - most_gain, ceiling - least_gain
    least = min(ceiling - most_gain, least_gain - floor)
    return least, min(ceiling - least_gain, most_gain - floor)


def grid(band, steps):
    start, end, _, _ = band
    return [start + (end - start) * i / steps for i in range(steps + 1)]


def even_grid(band, taps):
    start, end, _, _ = band
    return grid(band, max(1024, math.ceil((end - start) / RATE * 256 * len(taps))))


def ratio_grid(band, steps):
    """The frequencies that a log slope adds between the band's edges."""
    start, end, *limits = band
    if not any(str(limit).endswith(":log") for limit in limits):
        return []
    return [start * (end / start) ** (i / steps) for i in range(1, steps)]


def is_rounded_down(shown, least, most):
    return least - PLACE <= float(shown) <= most


def check_nearer_limit(band, frequency, gain, shown):
    floor, ceiling = (limit_at(band, limit, frequency) for limit in band[2:])
    nearer = floor if floor is not None and gain - floor < ceiling - gain else ceiling
    assert abs(float(shown) - nearer) <= PLACE / 2 + 1e-12, (shown, nearer)


def check_band(taps, band, row, tightest):
    """Holds a band's rows to their last printed place, on the grid that README.md describes."""
    *limits, margin, outcome = row
    assert limits == [str(word).lower() for word in band], row

    frequencies = sorted(even_grid(band, taps) + ratio_grid(band, 1024))
    gains = [gain_range(taps, frequency) for frequency in frequencies]
    least, most = zip(*(margin_range(band, at, *gain) for at, gain in zip(frequencies, gains)))
    assert is_rounded_down(margin, min(least), min(most)), (row, min(least), min(most))
    assert outcome == ("ok" if min(least) >= 0 else "FAIL"), row

    assert 1 <= len(tightest) <= 3 and tightest[0][-1] == margin, tightest
    assert tightest == sorted(tightest, key=lambda reading: float(reading[-1])), tightest
    places = []
    for frequency, gain, *limit, room in tightest:
        # Steps of equal ratio can be finer than the printed frequency.
        near = [i for i, at in enumerate(frequencies) if abs(at - float(frequency)) <= 0.005 + 1e-9]
        assert near, frequency
        at = min(near, key=lambda i: least[i])
        if limit:
            check_nearer_limit(band, frequencies[at], gains[at][0], limit[0])
        assert gains[at][0] - PLACE / 2 <= float(gain) <= gains[at][1] + PLACE / 2, gain
        assert is_rounded_down(room, least[at], most[at]), (room, least[at], most[at])
        assert least[at] <= min(most[max(at - 1, 0) : at + 2]), f"{frequency} isn't at a dip"
        places.append(at)

    assert len(set(places)) == len(places), tightest
    cutoff = least[places[-1]] if len(places) == 3 else math.inf
    padded = [math.inf, *least, math.inf]
    for at, room in enumerate(most):
        is_deeper_dip = room < min(padded[at], padded[at + 2], cutoff)
        assert at in places or not is_deeper_dip, f"the dip at {frequencies[at]} is left out"


def check_between_points(taps, band, row):
    """A peak can fall between the grid's points, so another grid only has to agree roughly."""
    *_, margin, outcome = row
    frequencies = grid(band, OTHER_STEPS) + ratio_grid(band, OTHER_STEPS)
    gains = [decibels(amplitude(taps, frequency)) for frequency in frequencies]
    found = min(margin_range(band, at, gain, gain)[0] for at, gain in zip(frequencies, gains))
    both_null = limit_at(band, band[3], band[0]) - min(float(margin), found) < NULL_GAIN
    assert abs(float(margin) - found) < 0.01 or both_null, (row, found)
    assert (outcome == "ok") == (found >= 0), (row, found)


def check_warning(taps, bands, unity, stderr):
    """Holds a pass to its one line about the hold, or to none, on a grid as dense as a band's."""
    ceilings = [limit_at(band, band[3], edge) for band in bands for edge in band[:2]]
    hold = max(ceilings + ([0] if unity else [])) + 6
    edges = sorted({0, RATE / 2, *(edge for band in bands for edge in band[:2])})
    readings = [
        (decibels(amplitude(taps, frequency)), frequency)
        for start, end in zip(edges, edges[1:])
        if not any(band[0] <= start and end <= band[1] for band in bands)
        for frequency in even_grid((start, end, None, None), taps)
    ]
    gain = max(readings, default=[-math.inf])[0]
    if gain <= hold + 0.1:
        assert stderr == "", stderr
        return

    # The program rounds a half upward.
    frequency = min(at for other, at in readings if other > gain - 1e-10) + 1e-9
    expected = f"the gain is {gain:.1f} dB at {frequency:.2f} Hz, where no band applies."
    assert stderr == f"maskfit: warning: {expected} The hold is {hold:.1f} dB.\n", (stderr, expected)


def rows_of(table):
    return [line.split() for line in table.splitlines()[2:]]


def check(bands, bits, max_taps=255, passes=True, unity=False):
    names = [f"b{number}" for number in range(len(bands))]
    mask = f"rate {RATE}\n"
    for name, band in zip(names, bands):
        mask += f"band {name} {' '.join(map(str, band)).lower()}\n"
    run = program.run(mask, bits, max_taps, unity)
    assert run.exit_code == (0 if passes else 1), run

    verdict, margins, tightest, coefficients = run.stdout.split("\n\n")
    heading, numbers = coefficients.split("\n", 1)
    integers = [int(word) for word in numbers.split()]
    assert integers == integers[::-1] and len(integers) <= max_taps, run
    assert any(integers), run
    assert all(-(2 ** (bits - 1)) <= integer < 2 ** (bits - 1) for integer in integers), run
    outcome = "PASS: the mask is met" if passes else "FAIL: the mask is not met"
    assert verdict == f"{outcome} by {len(integers)} taps of {bits} bits", run

    exponent = int(re.search(r"2\^(-?\d+)", heading)[1])
    assert not unity or (exponent <= 0 and sum(integers) == 1 << -exponent), run
    scale = 2.0**exponent
    taps = [integer * scale for integer in integers]
    rows, readings = rows_of(margins), rows_of(tightest)
    assert [row[0] for row in rows] == names, run
    assert {reading[0] for reading in readings} == set(names), run
    has_slope = any(isinstance(limit, str) for band in bands for limit in band)
    assert all(len(reading) == (5 if has_slope else 4) for reading in readings), run
    assert all(row[-1] == "ok" for row in rows) == passes, run
    for band, (name, *row) in zip(bands, rows):
        check_band(taps, band, row, [reading[1:] for reading in readings if reading[0] == name])
        check_between_points(taps, band, row)
    if passes:
        check_warning(taps, bands, unity, run.stderr)
    else:
        assert "warning" not in run.stderr, run


check(LOWPASS, bits=12)
check(LOWPASS, bits=16, max_taps=20, passes=False)
check(LOWPASS, bits=5, max_taps=60, passes=False)
check(TOO_DEEP_FOR_8_BITS, bits=8, passes=False)
check(SHARP, bits=24)
check(DEEP, bits=53)
check(LONG_AND_DEEP, bits=53)
check(LOUD_HIGHPASS, bits=10)
check(NOTCH, bits=8)
check(LOOSE, bits=16)
check(STAIRCASE, bits=16)
check(SKIRT, bits=12)
check(SKIRT, bits=16, max_taps=20, passes=False)
check(PINK, bits=24)
check(DEEP_RISE, bits=32)
check(LOWPASS, bits=12, unity=True)
check(LOWPASS, bits=16, max_taps=20, passes=False, unity=True)
check(LOWPASS, bits=5, max_taps=60, passes=False, unity=True)
check(SHARP, bits=24, unity=True)
check(DEEP, bits=53, unity=True)
check(NOTCH, bits=8, unity=True)
check(PINK, bits=24, unity=True)
check(LOUD_HIGHPASS, bits=16, unity=True)
check(LOUD_HIGHPASS, bits=8, max_taps=40, passes=False, unity=True)
check(FAR_STOPBAND, bits=6, unity=True)
check(NARROW_TILT, bits=6, max_taps=4)
check(WIDE_TILT, bits=5, max_taps=5, unity=True)
