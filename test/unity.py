#!/usr/bin/env python3
"""Runs the built program with --unity, on one mask in every word that it fits."""
from program import LOWPASS, run

for bits in range(12, 54):
    result = run(LOWPASS, bits, unity=True)
    taps = result.coefficients()
    assert result.passed() and len(taps) <= 36, result
    assert f"by 2^-{sum(taps).bit_length() - 1})" in result.stdout, result
    assert sum(taps) == 1 << (sum(taps).bit_length() - 1), result

    # It takes almost no time, so this bound suits any build.
    assert result.seconds < 3, result
