#!/usr/bin/env python3
"""Runs the built program on a mask that passes over the hold, with no --max-taps to force it."""
from program import run

mask = "rate 48000\nband pass 0 3000 -0.05 0.05\nband stop 11000 13000 none -80"
result = run(mask, bits=6, unity=True)
assert result.passed(), result
assert result.stderr.startswith("maskfit: warning: the gain is 6.8 dB at "), result
